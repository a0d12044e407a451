import test_tabs { css }
import server/scenarios { wait }
import ./account
import ./helpers { joined, planned }
import ./items
import ./main { play }
import ./waits

with scenarios, test_tabs

test "an open item carries over at its owner's midnight, with its age" {
  play(() => {
    // A scene starts at 09:00 UTC, which is 18:00 in Tokyo.
    ann = joined("Ann")
    ann.send(Server.account.set_zone("Asia/Tokyo"))
    _ = ann.send(Server.items.plan("API"))
    wait(5h + 59m)
    tab = ann.open_tab("/")
    expect tab.is_visible("Monday, March 1, 2027") and tab.texts(css(".age")) == ["New today"]

    wait(2m)
    _ = ann.send(Server.items.plan("Docs"))
    wait(3s)
    expect tab.is_visible("Tuesday, March 2, 2027")
    expect tab.texts(css(".age")) == ["1 day old", "New today"]
  })
}

test "on Monday a member sees what they finished on Friday, but not on Thursday" {
  play(() => {
    (ann, bo) = (joined("Ann"), joined("Bo"))
    wait(72h)
    ann.send(Server.items.end(ann.send(Server.items.plan("Thursday's")), :finished))
    wait(24h)
    ann.send(Server.items.end(ann.send(Server.items.plan("Friday's")), :finished))
    bo.send(Server.items.end(bo.send(Server.items.plan("Bo's")), :finished))
    wait(72h)
    tab = ann.open_tab("/")
    expect tab.texts(css(".ended-items .title")) == ["Friday's"]
    expect tab.is_visible("You finished it 3 days ago")
  })
}

test "a new member's day says what to do" {
  play(() => {
    tab = joined("Ann").open_tab("/")
    expect tab.is_visible("Nobody is waiting on you")
      and tab.has_text(css(".empty"), "Nothing is open")
  })
}

test "the list is ordered by colleagues held up, and not by waits or by age" {
  play(() => {
    (ann, bo, cy, di) = (joined("Ann"), joined("Bo"), joined("Cy"), joined("Di"))
    _ = planned(ann, "Expenses")
    wait(24h)
    (_, keys, api) = (planned(ann, "Lunch"), planned(ann, "Keys"), planned(ann, "API"))
    for number in 1..=5 { _ = planned(bo, "Server {number}", [keys]) }

    app = planned(bo, "App", [api])
    launch = planned(di, "Launch", [app, planned(cy, "Docs", [app])])
    ann.send(Server.waits.add(api, launch))

    tab = ann.open_tab("/")
    expect tab.texts(css(".open-items .title")) == ["API", "Keys", "Expenses", "Lunch"]
    expect tab.texts(css(".holds-up")) == ["Holds up 3 colleagues", "Holds up 1 colleague"]
    expect tab.is_visible("3 colleagues are waiting on you")
    expect tab.texts(css(".waiters .title")) == ["Bo", "Cy", "Di"]
  })
}

test "a member sees each chain that leads to them, until a link in it is finished" {
  play(() => {
    (ann, bo, cy) = (joined("Ann"), joined("Bo"), joined("Cy"))
    app = planned(bo, "App", [planned(ann, "API")])
    wait(3h)
    _ = planned(cy, "Docs", [app])
    wait(2h + 1m)
    tab = ann.open_tab("/")
    expect tab.texts(css(".chain small")) == ["Directly, for 5 hours", "Down a chain, for 2 hours"]
    wait(1h)
    expect tab.texts(css(".chain small")) == ["Directly, for 6 hours", "Down a chain, for 3 hours"]
    expect tab.texts(css(".chain li"))
      == ["App", "waits for API", "Docs", "waits for Bo: App", "waits for API"]

    bo.send(Server.items.end(app, :finished))
    wait(3s)
    expect tab.is_visible("Nobody is waiting on you") and tab.count(css(".holds-up")) == 0
  })
}

test "only a phone has a line at the top that names those who are waiting" {
  set_time_limit(2m)
  play(() => {
    (ann, bo, cy) = (joined("Ann"), joined("Bo"), joined("Cy"))
    _ = planned(cy, "Docs", [planned(bo, "App", [planned(ann, "API")])])
    tab = ann.open_tab("/")
    tab.resize(390, 844)
    expect tab.is_visible("Waiting on you: Bo and Cy")
    tab.resize(1280, 700)
    expect not tab.is_visible("Waiting on you: Bo and Cy")
    expect tab.is_visible("2 colleagues are waiting on you")
  })
}

test "a colleague who needs two of a member's items is listed once, with both chains" {
  play(() => {
    (ann, bo) = (joined("Ann"), joined("Bo"))
    _ = planned(bo, "App", [planned(ann, "API"), planned(ann, "Keys")])
    tab = ann.open_tab("/")
    expect tab.is_visible("1 colleague is waiting on you")
    expect tab.texts(css(".chain li")) == ["App", "waits for API", "App", "waits for Keys"]
  })
}

test "an item that was finished before a move west wasn't finished tomorrow" {
  play(() => {
    ann = joined("Ann")
    ann.send(Server.items.end(planned(ann, "API"), :finished))
    ann.send(Server.account.set_zone("Pacific/Honolulu"))
    expect ann.open_tab("/").texts(css(".ended-items small")) == ["You finished it today"]
  })
}
