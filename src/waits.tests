import tasks
import test_tabs { css }
import server/scenarios { TestClient, wait }
import ./helpers { joined, planned, signed_in }
import ./items { Outcome }
import ./main { play, play_without_page }
import ./today

with scenarios

// The titles of all that someone's items are waiting for.
fn awaited_by(member: TestClient) -> List<Text> {
  member.send(Server.today.mine()).open.flat_map(item => item.needs.map(card => "{card.title}"))
}

test "ending an item clears every wait on it and no other, and reopening brings none back" {
  play(() => {
    (ann, bo, cy) = (joined("Ann"), joined("Bo"), joined("Cy"))
    (api, keys) = (planned(ann, "API"), planned(ann, "Keys"))
    _ = (planned(bo, "App", [api, keys]), planned(cy, "Docs", [api]))
    ann.send(Server.items.end(api, each(:finished, :dropped)))
    expect awaited_by(bo) == ["Keys"] and awaited_by(cy).is_empty()
    ann.send(Server.items.reopen(api))
    expect awaited_by(bo) == ["Keys"] and awaited_by(cy).is_empty()
  })
}

// With one waiter a run is shorter, so more orders are tried.
test "no wait is left, however ending an item and adding waits are interleaved" {
  (waiter_count, outcome) = (each(1, 2), each(Outcome.finished, Outcome.dropped))
  play_without_page(() => {
    team = [signed_in("admin")] + List.filled_by(waiter_count, i => joined("waiter{i}"))
    ids = team.map(member => planned(member, "Work"))
    replies = simulate(only: [], () => tasks.map_index(team.size, i => {
      if i == 0 { return team[i].post_call(Server.items.end(ids[0], outcome)) }
      team[i].post_call(Server.waits.add(ids[i], ids[0]))
    }))

    expect replies[0].status() == 200
    for i in 1..team.size {
      was_accepted = replies[i].status() == 200
      expect was_accepted or replies[i].contains("Admin has already {outcome.name}")

      // Either way they're told, by the refusal or by the news.
      day = team[i].send(Server.today.mine())
      expect day.open[0].needs.is_empty() and day.news.size == (if was_accepted { 1 } else { 0 })
    }
  })
}

test "a crash can't finish an item and leave its waits, or clear them and leave it open" {
  play(() => {
    (ann, bo) = (joined("Ann"), joined("Bo"))
    api = planned(ann, "API")
    _ = planned(bo, "App", [api])
    reply = simulate(() => ann.post_call(Server.items.end(api, :finished)))
    still_open = ann.send(Server.today.mine()).open.size
    expect awaited_by(bo).size == still_open
    expect bo.send(Server.today.mine()).news.size == 1 - still_open
    if reply.end is :status(200) { expect still_open == 0 }
  })
}

test "a wait that makes no sense is refused, with the reason" {
  play(() => {
    (ann, bo) = (joined("Ann"), joined("Bo"))
    (api, keys, app) = (planned(ann, "API"), planned(ann, "Keys"), planned(bo, "App"))
    expect ann.send(Server.waits.add(api, keys)) fails e
      and e.message == "An item can only wait for a colleague's."
    expect ann.send(Server.waits.add(api, "made-up")) fails e
      and e.message == "There's no such item."

    ann.send(Server.items.end(keys, :dropped))
    expect ann.send(Server.waits.add(keys, app)) fails e
      and e.message == "That item has already been dropped."
    expect bo.send(Server.waits.add(app, keys)) fails e
      and e.message == "Ann has already dropped “Keys”, so there's nothing to wait for."
  })
}

test "only the one who is waiting can add a wait or take it off, and twice is the same as once" {
  play(() => {
    (ann, bo) = (joined("Ann", :lead), joined("Bo"))
    api = planned(ann, "API")
    app = planned(bo, "App", [api, api])
    expect ann.send(Server.waits.add(app, planned(ann, "Keys"))) fails e and e.kind is :forbidden
    expect ann.send(Server.waits.remove(app, api)) fails e and e.kind is :forbidden
    expect awaited_by(bo) == ["API"]

    for _ in 0..2 { bo.send(Server.waits.remove(app, api)) }
    expect awaited_by(bo).is_empty()
  })
}

// ## Through the page

test "a member finds a colleague's item, waits for it, and stops waiting" with test_tabs {
  play(() => {
    (ann, bo, cy) = (joined("Ann"), joined("Bo"), joined("Cy"))
    _ = (planned(cy, "API docs"), planned(ann, "API"), planned(bo, "App", [planned(ann, "Keys")]))
    ann.send(Server.items.end(planned(ann, "Old API"), :finished))
    tab = bo.open_tab("/")
    tab.click("Add a wait to App")
    expect tab.texts(css(".choice .title")) == ["API", "API docs"]
    tab.type("Find a colleague's item", "api cy")
    tab.click(css(".choice"))
    expect tab.texts(css(".need p")) == ["Waiting for Cy: API docs", "Waiting for Ann: Keys"]
    tab.click("Stop App waiting for Keys")
    expect tab.texts(css(".need p")) == ["Waiting for Cy: API docs"]
  })
}

test "the list to choose a wait from says when it's empty, and how many it leaves out"
    with test_tabs {
  play(() => {
    (ann, bo) = (joined("Ann"), joined("Bo"))
    _ = planned(ann, "API")
    tab = ann.open_tab("/")
    tab.click("Add a wait to API")
    expect tab.is_visible(
      "Your colleagues have no other open items. Ask them to add the one that you need."
    )

    tab.click("Cancel")
    for n in 1..=53 { _ = planned(bo, "Job {n}") }
    wait(3s)
    tab.click("Add a wait to API")
    expect tab.count(css(".choice")) == 50 and tab.is_visible("Type to search the other 3.")
    tab.type("Find a colleague's item", "bo 53")
    expect tab.texts(css(".choice .title")) == ["Job 53"]
    expect not tab.screen().contains("Type to search")
  })
}

test "someone whose wait is overtaken by the finish is told that it's done" with test_tabs {
  play(() => {
    (ann, bo) = (joined("Ann"), joined("Bo"))
    (api, _) = (planned(ann, "API"), planned(bo, "App"))
    tab = bo.open_tab("/")
    tab.click("Add a wait to App")
    tab.set_network(:late_request(2s))
    tab.click(css(".choice"))
    ann.send(Server.items.end(api, :finished))
    wait(5s)
    expect tab.is_visible("Ann has already finished “API”, so there's nothing to wait for.")
    expect tab.count(css(".need")) == 0
  })
}

test "finishing asks first if someone is waiting, and then their screen says so" with test_tabs {
  play(() => {
    (ann, bo) = (joined("Ann"), joined("Bo"))
    _ = (planned(bo, "App", [planned(ann, "API")]), planned(bo, "Slides"))
    (anns, bos) = (ann.open_tab("/"), bo.open_tab("/"))
    anns.click("Finish API")
    anns.click("Cancel")
    expect awaited_by(bo) == ["API"]

    anns.click("Finish API")
    anns.click("Finish it")
    wait(5m + 5s)
    expect bos.texts(css(".strip p")) == ["Ann finished “API” 5 minutes ago"]
    bos.click("Dismiss the news of API")
    expect bos.count(css(".strip")) == 0
  })
}

test "a member hears that an item was dropped and then reopened, and waits again" with test_tabs {
  play(() => {
    (ann, bo) = (joined("Ann"), joined("Bo"))
    api = planned(ann, "API")
    app = planned(bo, "App", [api])
    ann.send(Server.items.end(api, :dropped))
    expect ann.send(Server.waits.dismiss_notice(app, api)) fails e and e.kind is :forbidden
    tab = bo.open_tab("/")
    expect tab.has_text(css(".ending"), "Ann dropped “API”")

    ann.send(Server.items.reopen(api))
    wait(3s)
    tab.click("Wait again for API")
    expect tab.texts(css(".strip p")) == ["Waiting for Ann: API"]
  })
}

test "an item that's still waiting can be finished, after a question" with test_tabs {
  play(() => {
    bo = joined("Bo")
    _ = planned(bo, "App", [planned(joined("Ann"), "API")])
    tab = bo.open_tab("/")
    tab.click("Finish App")
    expect tab.has_text(css("dialog"), "It's still waiting for a colleague")
    tab.click("Finish it")
    expect tab.texts(css(".finished .title")) == ["App"]
  })
}

test "dropping an item that someone is waiting for asks first too" with test_tabs {
  play(() => {
    (ann, bo) = (joined("Ann"), joined("Bo"))
    _ = planned(bo, "App", [planned(ann, "API")])
    tab = ann.open_tab("/")
    tab.click("More for API")
    tab.click("Drop")
    expect awaited_by(bo) == ["API"]
    tab.click("Drop it")
    expect awaited_by(bo).is_empty()
  })
}
