// What happens when an offer is accepted.
import calls
import tasks
import test_tabs { css }
import server/scenarios { TestClient, move_clock, wait }
import ./helpers {
  hand_over, joined, joined_with_id, offers_seen_by, planned, restart, reword, signed_in,
}
import ./items
import ./main { play, play_without_page }
import ./offers
import ./people
import ./today
import ./waits

with scenarios

fn titles_of(member: TestClient) -> List<Text> {
  member.send(Server.today.mine()).open.map(item => "{item.card.title}")
}

test "an item is its new owner's in every way, with its age, its waits and their wordings"
    with test_tabs {
  is_restarted = each(false, true)
  play(() => {
    (ann, bo, (cy, cy_id), di) = (joined("Ann"), joined("Bo"), joined_with_id("Cy"), joined("Di"))
    keys = planned(di, "Keys")
    api = planned(ann, "API", [keys])
    _ = planned(bo, "Screens", [api])
    reword(di, keys, "Keys", "Certs")
    move_clock(72h)
    ann.send(Server.offers.make(api, cy_id))
    expect cy.send(Server.items.end(api, :finished)) fails e and e.kind is :forbidden
    expect bo.send(Server.today.mine()).open[0].needs[0].owner == "Ann"

    cy.send(Server.offers.accept(api, "API"))
    if is_restarted { restart() }
    wait(2m)
    (anns, bos, cys) = (ann.open_tab("/"), bo.open_tab("/"), cy.open_tab("/"))
    expect cys.texts(css(".open-items :is(.title, .badge, .strip p)")) == [
      "API",
      "Holds up 1 colleague",
      "Stale, 3 days old",
      "Waiting for Di: Certs",
      "Reworded. It was “Keys”.",
    ]
    expect di.open_tab("/").texts(css(".waiters :is(.title, small)"))
      == ["Cy", "Directly, for 3 days", "Bo", "Down a chain, for 3 days"]

    expect anns.texts(css(".answer p, .item")) == ["Cy accepted “API” 2 minutes ago"]
    for outcome in items.Outcome.all {
      expect ann.send(Server.items.end(api, outcome)) fails e and e.kind is :forbidden
    }

    expect reword(ann, api, "API", "Lunch") fails e and e.kind is :forbidden
    expect bos.texts(css(".strip p"))
      == ["Waiting for Cy: API", "“API” passed from Ann to Cy 2 minutes ago"]

    cy.send(Server.items.end(api, :finished))
    if is_restarted { restart() }
    wait(1m + 5s)
    expect bos.texts(css(".strip p"))
      == ["“API” passed from Ann to Cy 3 minutes ago", "Cy finished “API” 1 minute ago"]
  })
}

test "a wait that comes to join one person's items stays, and can't be added again" with test_tabs {
  play(() => {
    (ann, bo, cy, lee) = (joined("Ann"), joined("Bo"), joined("Cy"), joined("Lee", :lead))
    api = planned(ann, "API")
    screens = planned(bo, "Screens", [api])
    _ = planned(cy, "Docs", [screens])
    hand_over(ann, api, bo)

    (tab, lees) = (bo.open_tab("/"), lee.open_tab("/waits"))
    expect tab.texts(css(".holds-up")) == ["Holds up 1 colleague", "Holds up 1 colleague"]
    expect tab.texts(css(".waiters .title")) == ["Cy"]
    expect tab.texts(css(".strip p")) == ["Waiting for Bo: API"]
    expect ann.open_tab("/").is_visible("Nobody is waiting on you")
    expect cy.send(Server.today.mine()).handovers.is_empty()
    expect lees.count(css(".arrow.ordinary")) == 2 and lees.count(css(".circles")) == 0
    expect lees.texts(css(".stats dd")) == ["3", "1", "0", "0"]

    tab.click("Stop Screens waiting for API")
    expect bo.send(Server.waits.add(screens, api)) fails e
      and e.message == "An item can only wait for a colleague's."
  })
}

test "one person's items can be in a deadlock, and finishing one still asks first" with test_tabs {
  play(() => {
    (ann, lee) = (joined("Ann"), joined("Lee", :lead))
    budget = planned(lee, "Budget")
    quote = planned(ann, "Quote", [budget])
    lee.send(Server.waits.add(budget, quote))
    hand_over(ann, quote, lee)
    tab = lee.open_tab("/waits")
    expect tab.texts(css(".circles :is(.kind, .title)"))
      == ["Deadlock", "Lee's own items wait for each other."]

    tab.visit("/")
    tab.click("Stop Budget waiting for Quote")
    for (title, warning) in [("Budget", "clears every wait"), ("Quote", "another of your items")] {
      tab.click("Finish {title}")
      expect tab.has_text(css("dialog"), warning)
      tab.click("Cancel")
    }
  })
}

test "a waiter is shown each handover until they dismiss it, and that news goes with their item"
    with test_tabs {
  play(() => {
    (ann, bo, cy, di) = (joined("Ann"), joined("Bo"), joined("Cy"), joined("Di"))
    api = planned(ann, "API")
    app = planned(bo, "App", [api])
    hand_over(ann, api, cy)
    hand_over(cy, api, ann)
    expect ann.send(Server.waits.dismiss_handover(app, api, 0)) fails e and e.kind is :forbidden
    tab = bo.open_tab("/")
    expect tab.texts(css(".handover b")) == ["Ann", "Cy", "Cy", "Ann"]
    tab.click("Dismiss the handover of API to Cy for App")
    expect tab.texts(css(".handover b")) == ["Cy", "Ann"] and tab.count(css(".need")) == 1

    hand_over(bo, app, di)
    expect di.open_tab("/").texts(css(".handover b")) == ["Cy", "Ann"]
  })
}

test "the news doesn't say that an item's new owner reopened it, or let them wait for their own"
    with test_tabs {
  play(() => {
    (ann, bo, cy) = (joined("Ann"), joined("Bo"), joined("Cy"))
    api = planned(ann, "API")
    app = planned(bo, "App", [api])
    ann.send(Server.items.end(api, :finished))
    ann.send(Server.items.reopen(api))
    hand_over(ann, api, cy)
    expect bo.open_tab("/").texts(css(".strip p"))
      == ["“API” is open again, and Cy has it. Wait again"]
    hand_over(bo, app, cy)
    expect cy.open_tab("/").texts(css(".item .strip p"))
      == ["“API” is open again, on your own list."]
  })
}

type Rival = finish | withdraw | disable | offer_to_bo

test "whatever races with an acceptance, the item has one owner, and its waiter isn't lost" {
  set_time_limit(2m)
  rival = each(Rival.all)
  play_without_page(() => {
    (ann, (bo, bo_id), (cy, cy_id)) = (joined("Ann"), joined_with_id("Bo"), joined_with_id("Cy"))
    (api, admin) = (planned(ann, "API"), signed_in("admin"))
    _ = planned(bo, "App", [api])
    ann.send(Server.offers.make(api, cy_id))
    (accepting, other) = simulate(
      only: [],
      () => tasks.all(
        () => cy.post_call(Server.offers.accept(api, "API")),
        () => match rival {
          :finish => ann.post_call(Server.items.end(api, :finished))
          :withdraw => ann.post_call(Server.offers.withdraw(api, cy_id))
          :disable => admin.post_call(Server.people.set_disabled(cy_id, true))
          :offer_to_bo => ann.post_call(Server.offers.make(api, bo_id))
        },
      ),
    )

    (is_accepted, day) = (accepting.status() == 200, bo.send(Server.today.mine()))
    expect accepting.status() < 500 and other.status() < 500
    expect (other.status() == 200) == (rival is :disable or not is_accepted)
    expect titles_of(ann).size == (if is_accepted or rival is :finish { 0 } else { 1 })
    expect offers_seen_by(bo).size
      == (if rival is :offer_to_bo and not is_accepted { 1 } else { 0 })

    waiting_for = day.open[0].needs.map(card => copy card.owner)
    told = day.news.map(it => (copy it.owner, it.ending?.outcome, it.ending?.is_by_disabling))
    match (rival, is_accepted) {
      (:finish, false) => expect waiting_for == [] and told == [("Ann", :finished, false)]
      (:disable, true) => expect waiting_for == [] and told == [("Cy", :dropped, true)]
      (_, true) => expect waiting_for == ["Cy"] and told == [] and titles_of(cy) == ["API"]
      (_, false) => expect waiting_for == ["Ann"] and told == []
    }
  })
}

test "a crash leaves an item with its offer, or else handed over" {
  play(() => {
    (ann, (cy, cy_id)) = (joined("Ann"), joined_with_id("Cy"))
    api = planned(ann, "API")
    ann.send(Server.offers.make(api, cy_id))
    reply = simulate(() => cy.post_call(Server.offers.accept(api, "API")))
    kept = titles_of(ann).size
    expect titles_of(cy).size == 1 - kept and offers_seen_by(ann).size == kept
    if reply.end is :status(200) { expect kept == 0 }
  })
}
