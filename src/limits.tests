// How many open items and waits one person can have.
import tasks
import test_tabs { css }
import server/scenarios { TestClient, wait }
import ./helpers { joined, joined_with_id, offers_seen_by, planned, reword }
import ./items { Title }
import ./main { play, play_without_page }
import ./offers
import ./today
import ./waits

with scenarios

const too_many_items = "You can have at most 100 open items. Finish or drop some first."
const too_many_waits = "Your items can have at most 200 waits in all. Take some off first."

fn planned_many(owner: TestClient, count: Int, needs: [Text] = []) -> List<Text> {
  List.filled_by(count, n => planned(owner, "Job {n}", needs))
}

test "of two tabs that plan a 100th item, one keeps its typing, and reopening waits for room"
    with test_tabs {
  play(() => {
    ann = joined("Ann")
    ann.send(Server.items.end(planned(ann, "Keys"), :finished))
    ids = planned_many(ann, 99)
    tabs = [ann.open_tab("/"), ann.open_tab("/")]
    for i, tab in tabs {
      tab.type("What do you plan to do?", "Tab {i}")
      tab.set_network(:late_request(2s), only: "items/plan")
      tab.click("Add")
    }

    wait(5s)
    open = ann.send(Server.today.mine()).open
    expect open.size == 100
    loser = if open.any(item => item.card.title == "Tab 0") { 1 } else { 0 }
    expect tabs[loser].is_visible(too_many_items)
    expect tabs[loser].value("What do you plan to do?") == "Tab {loser}"

    winner = tabs[1 - loser]
    winner.click("Reopen Keys")
    expect winner.screen().contains(too_many_items)
    ann.send(Server.items.end(ids[0], :dropped))
    winner.click("Reopen Keys")
    expect winner.texts(css(".ended-items .title")) == ["Job 0"]
  })
}

test "a 201st wait is refused until one goes, and a colleague's waits don't count" with test_tabs {
  play(() => {
    (ann, bo) = (joined("Ann"), joined("Bo"))
    bos = planned_many(bo, 20)
    (anns, last, _) = (planned_many(ann, 10, bos), planned(ann, "Last"), planned(bo, "Keys"))
    tab = ann.open_tab("/")
    tab.click("Add a wait to Last")
    tab.type("Find a colleague's item", "keys")
    tab.click(css(".choice"))
    expect tab.is_visible(too_many_waits) and tab.count(css(".need")) == 200

    _ = planned(bo, "Launch", anns + [last])
    ann.send(Server.waits.remove(anns[0], bos[0]))
    tab.click(css(".choice"))
    expect tab.is_visible("Stop Last waiting for Keys") and tab.count(css(".need")) == 200
  })
}

test "however plans and reopenings race for the last place, exactly one gets it" {
  set_time_limit(2m)
  play_without_page(() => {
    ann = joined("Ann")
    ended = planned_many(ann, 2)
    for id in ended { ann.send(Server.items.end(id, :finished)) }

    open = planned_many(ann, 99)
    replies = simulate(only: [], () => tasks.map_index(4, i => {
      if i < 2 { return ann.post_call(Server.items.reopen(ended[i])) }
      ann.post_call(Server.items.plan("API"))
    }))

    expect replies.count(reply => reply.status() == 200) == 1
    expect replies.count(reply => reply.contains(too_many_items)) == 3
    ann.send(Server.items.reopen(open[0]))  // It's open already, so it takes no room.
    expect ann.send(Server.today.mine()).open.size == 100
  })
}

test "however waits race for the last place, exactly one gets it" {
  set_time_limit(2m)
  play_without_page(() => {
    (ann, bo) = (joined("Ann"), joined("Bo"))
    (bos, keys) = (planned_many(bo, 20), planned(bo, "Keys"))
    anns = planned_many(ann, 10, bos)
    ann.send(Server.waits.remove(anns[0], bos[0]))
    replies = simulate(only: [], () => tasks.map_index(3, i => {
      ann.post_call(Server.waits.add(anns[i], keys))
    }))

    expect replies.count(reply => reply.status() == 200) == 1
    expect replies.count(reply => reply.contains(too_many_waits)) == 2
    ann.send(Server.waits.add(anns[1], bos[1]))  // It's there already, so it takes no room.
    expect ann.send(Server.today.mine()).open.sum(item => item.needs.size) == 200
  })
}

test "of two offers that are accepted for the last place, one goes through and the other stands" {
  set_time_limit(2m)
  play_without_page(() => {
    (ann, (cy, cy_id)) = (joined("Ann"), joined_with_id("Cy"))
    (offered, _) = (planned_many(ann, 2), planned_many(cy, 99))
    for id in offered { ann.send(Server.offers.make(id, cy_id)) }

    replies = simulate(only: [], () => tasks.map_index(2, n => {
      cy.post_call(Server.offers.accept(offered[n], Title.of("Job {n}") else panic("it's short")))
    }))

    expect replies.count(reply => reply.status() == 200) == 1
    refused = replies.find_where(reply => reply.contains(too_many_items)) else panic("neither was")
    expect offers_seen_by(ann) == ["Ann's Job {refused} to Cy"]
    expect cy.send(Server.today.mine()).open.size == 100
  })
}

test "someone with a full list is told of a rewording first, and can still decline" with test_tabs {
  play(() => {
    (ann, (cy, cy_id)) = (joined("Ann"), joined_with_id("Cy"))
    (api, _) = (planned(ann, "API"), planned_many(cy, 100))
    ann.send(Server.offers.make(api, cy_id))
    reword(ann, api, "API", "Docs")
    expect cy.send(Server.offers.accept(api, "API")) fails e
      and e.message == "It's been reworded to “Docs”. Accept again if you still want it."
    expect cy.send(Server.offers.accept(api, "Docs")) fails e and e.message == too_many_items
    tab = ann.open_tab("/")
    expect tab.texts(css(".offer p, .answer p")) == ["Offered to Cy"]

    cy.send(Server.offers.decline(api, "Docs"))
    wait(2m + 5s)
    expect tab.texts(css(".offer p, .answer p")) == ["Cy declined “Docs” 2 minutes ago"]
  })
}

test "an item's own waits count against whoever accepts it, and the waits for it don't" {
  play(() => {
    (ann, bo, (di, di_id)) = (joined("Ann"), joined("Bo"), joined_with_id("Di"))
    bos = planned_many(bo, 20)
    (api, dis) = (planned(ann, "API", bos[..2]), planned_many(di, 10, bos))
    _ = planned_many(bo, 5, [api])
    di.send(Server.waits.remove(dis[0], bos[0]))
    ann.send(Server.offers.make(api, di_id))
    expect di.send(Server.offers.accept(api, "API")) fails e and e.message.contains("200 waits")
    expect offers_seen_by(ann) == ["Ann's API to Di"]

    di.send(Server.waits.remove(dis[0], bos[1]))
    di.send(Server.offers.accept(api, "API"))
    expect di.send(Server.today.mine()).open.sum(item => item.needs.size) == 200
  })
}
