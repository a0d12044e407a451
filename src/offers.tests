import server/scenarios { TestClient }
import ./account { email_of, joined, signed_in }
import ./items { planned }
import ./main { play }
import ./people { id_of, invited }
import ./team
import ./today

with scenarios

// Every offer that this person can see on Team, such as "Ann's API to Cy".
pub fn offers_seen_by(member: TestClient) -> List<Text> {
  member.send(Server.team.everyone()).flat_map(teammate => teammate.open.filter_map(item => {
    item.card.offer.map(offer => "{teammate.name}'s {item.card.title} to {offer.to}")
  }))
}

test "a new offer replaces the last, and only the one that was shown is withdrawn" {
  play(() => {
    (ann, (bo, bo_id), (cy, cy_id)) = (joined("Ann"), invited("Bo"), invited("Cy", :lead))
    api = planned(ann, "API")
    for to_id in [bo_id, cy_id] { ann.send(Server.offers.make(api, to_id)) }

    expect ann.send(Server.offers.withdraw(api, bo_id)) fails e
      and e.message == "That offer no longer stands."
    for other in [bo, cy] {
      expect other.send(Server.offers.withdraw(api, cy_id)) fails e and e.kind is :forbidden
      expect other.send(Server.offers.make(api, bo_id)) fails e and e.kind is :forbidden
    }

    expect offers_seen_by(bo) == ["Ann's API to Cy"]
    ann.send(Server.offers.withdraw(api, cy_id))
    expect offers_seen_by(bo).is_empty()
  })
}

test "only an open item is offered, and only to a colleague who has joined and isn't disabled" {
  play(() => {
    ((ann, ann_id), (_, bo_id), (_, cy_id)) = (invited("Ann"), invited("Bo"), invited("Cy"))
    (api, admin) = (planned(ann, "API"), signed_in("admin"))
    admin.send(Server.people.invite("Sam", email_of("Sam"), :member))
    admin.send(Server.people.set_disabled(cy_id, true))
    expect ann.send(Server.offers.choices()).map(it => copy it.name) == ["Admin", "Ann", "Bo"]
    for to_id in [ann_id, cy_id, id_of(admin, "Sam"), "made-up"] {
      expect ann.send(Server.offers.make(api, to_id)) fails e and e.kind is :invalid
    }

    ann.send(Server.items.end(api, :finished))
    expect ann.send(Server.offers.make(api, bo_id)) fails e
      and e.message == "That item has already been finished."
  })
}

test "an offer ends for good with its item, its owner or its colleague, and no other does" {
  ending = each("finished", "dropped", "Ann", "Cy")
  play(() => {
    (ann, (bo, _), (_, cy_id), (_, di_id)) =
      (joined("Ann"), invited("Bo"), invited("Cy"), invited("Di"))
    (api, admin) = (planned(ann, "API"), signed_in("admin"))
    ann.send(Server.offers.make(api, cy_id))
    bo.send(Server.offers.make(planned(bo, "App"), di_id))
    if items.Outcome.from_name(ending) is some(outcome) {
      ann.send(Server.items.end(api, outcome))
    } else {
      for is_disabled in [true, false] {
        admin.send(Server.people.set_disabled(id_of(admin, ending), is_disabled))
      }
    }

    if ending != "Cy" { signed_in("Ann").send(Server.items.reopen(api)) }
    expect offers_seen_by(bo) == ["Bo's App to Di"]
    expect signed_in("Ann").send(Server.today.mine()).open[0].card.id == api
  })
}
