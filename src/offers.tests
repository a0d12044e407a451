import test_tabs { css }
import server/scenarios { TestClient, wait }
import ./account { email_of, joined, signed_in }
import ./away { march }
import ./items { planned }
import ./main { play }
import ./people { id_of, invited }
import ./team
import ./today

with scenarios

// Every offer that this person can see on Team, such as "Ann's API to Cy".
pub fn offers_seen_by(member: TestClient) -> List<Text> {
  member.send(Server.team.everyone()).flat_map(teammate => teammate.open.filter_map(item => {
    item.card.offer.map(offer => "{teammate.name}'s {item.card.title} to {offer.to}")
  }))
}

test "a new offer replaces the last, and only the one that was shown is withdrawn" {
  play(() => {
    (ann, (bo, bo_id), (cy, cy_id)) = (joined("Ann"), invited("Bo"), invited("Cy", :lead))
    api = planned(ann, "API")
    for to_id in [bo_id, cy_id] { ann.send(Server.offers.make(api, to_id)) }

    expect ann.send(Server.offers.withdraw(api, bo_id)) fails e
      and e.message == "That offer no longer stands."
    for other in [bo, cy] {
      expect other.send(Server.offers.withdraw(api, cy_id)) fails e and e.kind is :forbidden
      expect other.send(Server.offers.make(api, bo_id)) fails e and e.kind is :forbidden
    }

    expect offers_seen_by(bo) == ["Ann's API to Cy"]
    ann.send(Server.offers.withdraw(api, cy_id))
    expect offers_seen_by(bo).is_empty()
  })
}

test "only an open item is offered, and only to a colleague who has joined and isn't disabled" {
  play(() => {
    ((ann, ann_id), (_, bo_id), (_, cy_id)) = (invited("Ann"), invited("Bo"), invited("Cy"))
    (api, admin) = (planned(ann, "API"), signed_in("admin"))
    admin.send(Server.people.invite("Sam", email_of("Sam"), :member))
    admin.send(Server.people.set_disabled(cy_id, true))
    expect ann.send(Server.offers.choices()).map(it => copy it.name) == ["Admin", "Ann", "Bo"]
    for to_id in [ann_id, cy_id, id_of(admin, "Sam"), "made-up"] {
      expect ann.send(Server.offers.make(api, to_id)) fails e and e.kind is :invalid
    }

    ann.send(Server.items.end(api, :finished))
    expect ann.send(Server.offers.make(api, bo_id)) fails e
      and e.message == "That item has already been finished."
  })
}

test "an offer ends for good with its item, its owner or its colleague, and no other does" {
  ending = each("finished", "dropped", "Ann", "Cy")
  play(() => {
    (ann, (bo, _), (_, cy_id), (_, di_id)) =
      (joined("Ann"), invited("Bo"), invited("Cy"), invited("Di"))
    (api, admin) = (planned(ann, "API"), signed_in("admin"))
    ann.send(Server.offers.make(api, cy_id))
    bo.send(Server.offers.make(planned(bo, "App"), di_id))
    if items.Outcome.from_name(ending) is some(outcome) {
      ann.send(Server.items.end(api, outcome))
    } else {
      for is_disabled in [true, false] {
        admin.send(Server.people.set_disabled(id_of(admin, ending), is_disabled))
      }
    }

    if ending != "Cy" { signed_in("Ann").send(Server.items.reopen(api)) }
    expect offers_seen_by(bo) == ["Bo's App to Di"]
    expect signed_in("Ann").send(Server.today.mine()).open[0].card.id == api
  })
}

// ## Through the page

test "a member offers an item, which the team sees, and withdraws it" with test_tabs {
  play(() => {
    (ann, bo, cy) = (joined("Ann"), joined("Bo"), joined("Cy"))
    _ = planned(ann, "API")
    bo.send(Server.away.set(march(1), march(12)))
    (tab, team) = (ann.open_tab("/"), cy.open_tab("/team"))
    tab.click("More for API")
    tab.click("Offer to a colleague")
    expect tab.texts(css(".choice")) == ["Admin", "Bo Away through 12 March", "Cy"]
    tab.type("Find a colleague", "cy")
    tab.click(css(".choice"))
    wait(3s)
    expect tab.texts(css(".offer p")) == ["Offered to Cy"] and tab.count(css("dialog")) == 0
    expect team.texts(css("article[aria-label=Ann] .offer")) == ["Offered to Cy"]

    tab.click("Withdraw the offer of API")
    wait(3s)
    expect tab.count(css(".offer")) == 0 and team.count(css(".offer")) == 0
  })
}

test "someone who sets time away is shown the items that hold colleagues up, ready to offer"
    with test_tabs {
  play(() => {
    (kenji, ann) = (joined("Kenji"), joined("Ann"))
    _ = (planned(kenji, "Expenses"), planned(ann, "App", [planned(kenji, "API")]))
    tab = kenji.open_tab("/")
    expect tab.count(css(".ready-to-offer")) == 0
    tab.click("Set time away")
    tab.type("First day", "2027-03-08")
    tab.type("Last day", "2027-03-12")
    tab.click("Save time away")
    expect tab.texts(css(".ready-to-offer .title")) == ["API"]

    tab.click("Offer API")
    tab.click(css(".choice", showing: "Ann"))
    expect tab.texts(css(".ready-to-offer small")) == ["Holds up 1 colleague, offered to Ann"]
  })
}
