import calls
import test_tabs { BrowserTab, css }
import server/scenarios { wait }
import ./away
import ./helpers {
  email_of, id_of, invitation_from, joined, joined_with_id, march, offers_seen_by, planned, reword,
  signed_in,
}
import ./items { Title }
import ./main { play }
import ./people
import ./today

with scenarios

test "a new offer replaces the last, and only the one that was shown is withdrawn" {
  play(() => {
    (ann, (bo, bo_id), (cy, cy_id)) =
      (joined("Ann"), joined_with_id("Bo"), joined_with_id("Cy", :lead))
    api = planned(ann, "API")
    for to_id in [bo_id, cy_id] { ann.send(Server.offers.make(api, to_id)) }

    expect ann.send(Server.offers.withdraw(api, bo_id)) fails e
      and e.message == "That offer no longer stands."
    for other in [bo, cy] {
      expect other.send(Server.offers.withdraw(api, cy_id)) fails e and e.kind is :forbidden
      expect other.send(Server.offers.make(api, bo_id)) fails e and e.kind is :forbidden
    }

    expect offers_seen_by(bo) == ["Ann's API to Cy"]
    ann.send(Server.offers.withdraw(api, cy_id))
    expect offers_seen_by(bo).is_empty()
  })
}

test "only an open item is offered, and only to a colleague who has joined and isn't disabled" {
  play(() => {
    ((ann, ann_id), (_, bo_id), (_, cy_id)) =
      (joined_with_id("Ann"), joined_with_id("Bo"), joined_with_id("Cy"))
    (api, admin) = (planned(ann, "API"), signed_in("admin"))
    admin.send(Server.people.invite("Sam", email_of("Sam"), :member))
    admin.send(Server.people.set_disabled(cy_id, true))
    expect ann.send(Server.offers.choices()).map(it => copy it.name) == ["Admin", "Ann", "Bo"]
    for to_id in [ann_id, cy_id, id_of(admin, "Sam"), "made-up"] {
      expect ann.send(Server.offers.make(api, to_id)) fails e and e.kind is :invalid
    }

    ann.send(Server.items.end(api, :finished))
    expect ann.send(Server.offers.make(api, bo_id)) fails e
      and e.message == "That item has already been finished."
  })
}

test "an offer ends for good with its item, its owner or its colleague, and no other does" {
  ending = each("finished", "dropped", "Ann", "Cy")
  play(() => {
    (ann, bo, (_, cy_id), (_, di_id)) =
      (joined("Ann"), joined("Bo"), joined_with_id("Cy"), joined_with_id("Di"))
    (api, admin) = (planned(ann, "API"), signed_in("admin"))
    ann.send(Server.offers.make(api, cy_id))
    bo.send(Server.offers.make(planned(bo, "App"), di_id))
    if items.Outcome.from_name(ending) is some(outcome) {
      ann.send(Server.items.end(api, outcome))
    } else {
      for is_disabled in [true, false] {
        admin.send(Server.people.set_disabled(id_of(admin, ending), is_disabled))
      }
    }

    if ending != "Cy" { signed_in("Ann").send(Server.items.reopen(api)) }
    expect offers_seen_by(bo) == ["Bo's App to Di"]
    expect signed_in("Ann").send(Server.today.mine()).open[0].card.id == api
  })
}

// ## Through the page

test "a member offers an item, which the team sees, and withdraws it" with test_tabs {
  play(() => {
    (ann, bo, cy) = (joined("Ann"), joined("Bo"), joined("Cy"))
    _ = planned(ann, "API")
    bo.send(Server.away.set(march(1), march(12)))
    (tab, team) = (ann.open_tab("/"), cy.open_tab("/team"))
    tab.click("More for API")
    tab.click("Offer to a colleague")
    expect tab.texts(css(".choice")) == ["Admin", "Bo Away through 12 March", "Cy"]
    tab.type("Find a colleague", "cy")
    tab.click(css(".choice"))
    wait(3s)
    expect tab.texts(css(".offer p")) == ["Offered to Cy"] and tab.count(css("dialog")) == 0
    expect team.texts(css("article[aria-label=Ann] .offer")) == ["Offered to Cy"]

    tab.click("Withdraw the offer of API")
    wait(3s)
    expect tab.count(css(".offer")) == 0 and team.count(css(".offer")) == 0
  })
}

test "the list of colleagues says when nobody has joined, and which offer it would replace"
    with test_tabs {
  play(() => {
    admin = signed_in("admin")
    _ = (planned(admin, "API"), invitation_from(admin, "Sam"))
    tab = admin.open_tab("/")
    for button in ["More for API", "Offer to a colleague"] { tab.click(button) }
    expect tab.is_visible("Nobody else has joined yet.")

    tab.click("Cancel")
    _ = (joined("Bo"), joined("Cy"))
    wait(3s)
    for button in ["More for API", "Offer to a colleague"] { tab.click(button) }
    tab.click(css(".choice", showing: "Bo"))
    wait(3s)
    for button in ["More for API", "Offer to a colleague"] { tab.click(button) }
    expect tab.is_visible("Nothing changes until they accept. This replaces the offer to Bo.")
    tab.click("Cancel")
    expect tab.texts(css(".offer p")) == ["Offered to Bo"] and tab.count(css("dialog")) == 0
  })
}

test "someone who sets time away is shown the items that hold colleagues up, ready to offer"
    with test_tabs {
  play(() => {
    (kenji, ann) = (joined("Kenji"), joined("Ann"))
    _ = (planned(kenji, "Expenses"), planned(ann, "App", [planned(kenji, "API")]))
    tab = kenji.open_tab("/")
    expect tab.count(css(".ready-to-offer")) == 0
    tab.click("Set time away")
    tab.type("First day", "2027-03-08")
    tab.type("Last day", "2027-03-12")
    tab.click("Save time away")
    expect tab.texts(css(".ready-to-offer .title")) == ["API"]

    tab.click("Offer API")
    tab.click(css(".choice", showing: "Ann"))
    expect tab.texts(css(".ready-to-offer small")) == ["Holds up 1 colleague, offered to Ann"]
  })
}

test "only the latest offer is answered, in the wording that the item has" with test_tabs {
  play(() => {
    (ann, (bo, bo_id), (cy, cy_id)) = (joined("Ann"), joined_with_id("Bo"), joined_with_id("Cy"))
    api = planned(ann, "API")
    for to_id in [bo_id, cy_id] { ann.send(Server.offers.make(api, to_id)) }

    for call in [Server.offers.accept(api, "API"), Server.offers.decline(api, "API")] {
      expect bo.send(call) fails e and e.message == "That offer no longer stands."
    }

    (anns, cys) = (ann.open_tab("/"), cy.open_tab("/"))
    cys.set_network(:late_request(2s), only: "offers/accept")
    cys.click("Accept API")
    reword(ann, api, "API", "Lunch")
    wait(5s)
    expect cys.screen().contains("It's been reworded to “Lunch”.")
    expect cys.texts(css(".incoming .title")) == ["Lunch"]

    cys.click("Decline Lunch")
    wait(2m + 5s)
    expect anns.texts(css(".answer p")) == ["Cy declined “Lunch” 2 minutes ago"]
    expect anns.texts(css(".open-items .title")) == ["Lunch"] and anns.count(css(".offer")) == 0
    expect cys.count(css(".incoming, .answer, .item")) == 0

    anns.click("Dismiss Cy's answer about Lunch")
    expect anns.count(css(".answer")) == 0
  })
}

test "a colleague is shown an offer's age, its waits and whom it holds up, and accepts it once"
    with test_tabs {
  play(() => {
    (ann, bo, (cy, cy_id), di) = (joined("Ann"), joined("Bo"), joined_with_id("Cy"), joined("Di"))
    api = planned(ann, "API", [planned(di, "Keys")])
    _ = planned(di, "Docs", [planned(bo, "Screens", [api])])
    wait(48h)
    ann.send(Server.offers.make(api, cy_id))
    tab = cy.open_tab("/")
    expect tab.texts(css(".incoming :is(.title, .from, .age, .note)"))
      == ["API", "From Ann", "2 days old", "Holds up Bo and Di", "Waiting for Di: Keys"]
    expect bo.open_tab("/").count(css(".incoming")) == 0

    tab.set_network(:lost_reply(1))
    tab.click("Accept API")
    wait(1m)
    expect tab.texts(css(".open-items .title")) == ["API"] and tab.count(css(".incoming")) == 0
    expect not tab.screen().contains("no longer stands")
    expect ann.send(Server.today.mine()).answers.size == 1
  })
}

test "someone whose withdrawal is overtaken by the acceptance is told so" with test_tabs {
  play(() => {
    (ann, (cy, cy_id)) = (joined("Ann"), joined_with_id("Cy"))
    api = planned(ann, "API")
    ann.send(Server.offers.make(api, cy_id))
    tab = ann.open_tab("/")
    tab.set_network(:late_request(2s), only: "offers/withdraw")
    tab.click("Withdraw the offer of API")
    cy.send(Server.offers.accept(api, "API"))
    wait(5s)
    expect tab.screen().contains("“API” is already Cy's.")
    expect tab.has_text(css(".answer"), "Cy accepted “API”") and tab.count(css(".item")) == 0
  })
}

// ## Answering from a screen that's behind

// Cy declines "Rewrite the API" after it has got this wording. Returns Ann's tab and his.
fn decline_from_behind(wording: Title, is_offered_again: Bool) -> (BrowserTab, BrowserTab) {
  (ann, (cy, cy_id)) = (joined("Ann"), joined_with_id("Cy"))
  api = planned(ann, "Rewrite the API")
  ann.send(Server.offers.make(api, cy_id))
  (anns, cys) = (ann.open_tab("/"), cy.open_tab("/"))
  cys.set_network(:offline)
  if is_offered_again { ann.send(Server.offers.withdraw(api, cy_id)) }
  reword(ann, api, "Rewrite the API", wording)
  if is_offered_again { ann.send(Server.offers.make(api, cy_id)) }

  cys.click("Decline Rewrite the API")
  cys.set_network(:ok)
  wait(10s)
  (anns, cys)
}

test "a wording that the colleague hasn't seen isn't declined" with test_tabs {
  is_offered_again = each(true, false)
  play(() => {
    (anns, cys) = decline_from_behind("Review the API", is_offered_again)
    expect anns.count(css(".answer")) == 0 and anns.texts(css(".offer p")) == ["Offered to Cy"]
    expect cys.is_visible(
      "It's been reworded to “Review the API”. Decline again if you still don't want it."
    )

    cys.click("Decline Review the API")
    wait(3s)
    expect anns.has_text(css(".answer"), "Cy declined “Review the API”")
  })
}

test "an offer that's made again in the same wording is declined" with test_tabs {
  play(() => {
    (anns, _) = decline_from_behind("Rewrite the API", is_offered_again: true)
    expect anns.has_text(css(".answer"), "Cy declined “Rewrite the API”")
    expect anns.count(css(".offer")) == 0
  })
}
