import test_tabs { css }
import server/scenarios { wait }
import ./account { joined }
import ./items
import ./main { play }

with scenarios, test_tabs

test "an open item carries over at its owner's midnight, with its age" {
  play(() => {
    // A scene starts at 09:00 UTC, which is 18:00 in Tokyo.
    ann = joined("Ann")
    ann.send(Server.account.set_zone("Asia/Tokyo"))
    _ = ann.send(Server.items.plan("API"))
    wait(5h + 59m)
    tab = ann.open_tab("/")
    expect tab.is_visible("Monday, March 1, 2027") and tab.texts(css(".age")) == ["New today"]

    wait(2m)
    _ = ann.send(Server.items.plan("Docs"))
    wait(3s)
    expect tab.is_visible("Tuesday, March 2, 2027")
    expect tab.texts(css(".age")) == ["1 day old", "New today"]
  })
}

test "on Monday a member sees what they finished on Friday, but not on Thursday" {
  play(() => {
    (ann, bo) = (joined("Ann"), joined("Bo"))
    wait(72h)
    ann.send(Server.items.end(ann.send(Server.items.plan("Thursday's")), :finished))
    wait(24h)
    ann.send(Server.items.end(ann.send(Server.items.plan("Friday's")), :finished))
    bo.send(Server.items.end(bo.send(Server.items.plan("Bo's")), :finished))
    wait(72h)
    tab = ann.open_tab("/")
    expect tab.texts(css(".ended-items .title")) == ["Friday's"]
    expect tab.is_visible("You finished it 3 days ago")
  })
}
