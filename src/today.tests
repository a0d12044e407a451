import test_tabs { css }
import server/scenarios { wait }
import ./account { joined }
import ./items
import ./main { play }

with scenarios, test_tabs

test "an open item carries over at its owner's midnight, with its age" {
  play(() => {
    // A scene starts at 09:00 UTC, which is 18:00 in Tokyo.
    ann = joined("Ann")
    ann.send(Server.account.set_zone("Asia/Tokyo"))
    _ = ann.send(Server.items.plan("API"))
    wait(5h + 59m)
    tab = ann.open_tab("/")
    expect tab.is_visible("Monday, March 1, 2027") and tab.texts(css(".age")) == ["New today"]

    wait(2m)
    _ = ann.send(Server.items.plan("Docs"))
    wait(3s)
    expect tab.is_visible("Tuesday, March 2, 2027")
    expect tab.texts(css(".age")) == ["1 day old", "New today"]
  })
}
