// What happens when an offer is accepted.
import tasks
import server/scenarios { TestClient }
import ./account { joined, signed_in }
import ./items { planned }
import ./main { play, play_without_page }
import ./offers { offers_seen_by }
import ./people { invited }
import ./today
import ./waits

with scenarios

fn titles_of(member: TestClient) -> List<Text> {
  member.send(Server.today.mine()).open.map(item => "{item.card.title}")
}

type Rival = finish | withdraw | disable | offer_to_bo

test "whatever races with an acceptance, the item has one owner, and its waiter isn't lost" {
  set_time_limit(2m)
  rival = each(Rival.all)
  play_without_page(() => {
    (ann, (bo, bo_id), (cy, cy_id)) = (joined("Ann"), invited("Bo"), invited("Cy"))
    (api, admin) = (planned(ann, "API"), signed_in("admin"))
    _ = planned(bo, "App", [api])
    ann.send(Server.offers.make(api, cy_id))
    (accepting, other) = simulate(
      only: [],
      () => tasks.all(
        () => cy.post_call(Server.offers.accept(api, "API")),
        () => match rival {
          :finish => ann.post_call(Server.items.end(api, :finished))
          :withdraw => ann.post_call(Server.offers.withdraw(api, cy_id))
          :disable => admin.post_call(Server.people.set_disabled(cy_id, true))
          :offer_to_bo => ann.post_call(Server.offers.make(api, bo_id))
        },
      ),
    )

    (is_accepted, day) = (accepting.status() == 200, bo.send(Server.today.mine()))
    expect accepting.status() < 500 and other.status() < 500
    expect (other.status() == 200) == (rival is :disable or not is_accepted)
    expect titles_of(ann).size == (if is_accepted or rival is :finish { 0 } else { 1 })
    expect offers_seen_by(bo).size
      == (if rival is :offer_to_bo and not is_accepted { 1 } else { 0 })

    waiting_for = day.open[0].needs.map(card => copy card.owner)
    told = day.news.map(it => (copy it.owner, it.ending?.outcome, it.ending?.is_by_disabling))
    match (rival, is_accepted) {
      (:finish, false) => expect waiting_for == [] and told == [("Ann", :finished, false)]
      (:disable, true) => expect waiting_for == [] and told == [("Cy", :dropped, true)]
      (_, true) => expect waiting_for == ["Cy"] and told == [] and titles_of(cy) == ["API"]
      (_, false) => expect waiting_for == ["Ann"] and told == []
    }
  })
}

test "a crash leaves an item with its offer, or else handed over" {
  play(() => {
    (ann, (cy, cy_id)) = (joined("Ann"), invited("Cy"))
    api = planned(ann, "API")
    ann.send(Server.offers.make(api, cy_id))
    reply = simulate(() => cy.post_call(Server.offers.accept(api, "API")))
    kept = titles_of(ann).size
    expect titles_of(cy).size == 1 - kept and offers_seen_by(ann).size == kept
    if reply.end is :status(200) { expect kept == 0 }
  })
}
