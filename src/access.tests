import calls { Edit }
import server/access_test { Customer }
import server/scenarios { TestClient, anonymous, move_clock, wait }
import server/two_worlds
import ./check_ins { Notes }
import ./helpers { id_of, joined, joined_with_id, planned, signed_in }
import ./journal
import ./main { play }
import ./offers
import ./people
import ./team
import ./today
import ./waits

// This fails if a user can see or change what's another's, or use what's only for leads. It finds
// each export by itself, so only what the team is meant to share is listed.
test "each route keeps users apart" with scenarios {
  set_time_limit(5m)
  access_test.run(play, set_up_users, [
    :shared("/_calls/reset/*"),
    :shared("/_calls/account/find_zones"),
    // The team shares its items and check-ins, and any open item can be waited for.
    :shared("/_calls/journal/day"),
    :shared("/_calls/team/everyone"),
    :shared("/_calls/waits/choices"),
    :shared_input("/_calls/waits/*", "needed_id"),
    // Any colleague can be offered an item.
    :shared("/_calls/offers/choices"),
    :shared_input("/_calls/offers/*", "to_id"),
  ])
}

// two_worlds can't find an offer to answer by itself.
fn answer_offers(owner: TestClient, colleague: TestClient) {
  colleague_id = id_of(signed_in("admin"), colleague.send(Server.account.me()).name)
  (api, docs) = (planned(owner, "API"), planned(owner, "Docs"))
  for id in [api, docs] { owner.send(Server.offers.make(id, colleague_id)) }

  colleague.send(Server.offers.accept(api, "API"))
  colleague.send(Server.offers.decline(docs, "Docs"))
}

// The test above lets a `:shared` route send anything. This one plays a scene twice, changing only
// a secret, and fails if any route then sends an outsider something different.
test "only a lead can tell what a member's email address is" with scenarios {
  set_time_limit(5m)
  two_worlds.run(play, worlds => {
    (admin, bo) = (signed_in("admin"), joined("bo"))
    _ = worlds.secretly_either(
      owner: admin,
      outsiders: [bo, anonymous()],
      () => admin.post_call(Server.people.invite("Ann", "ann@example.com", :member)),
      () => admin.post_call(Server.people.invite("Ann", "amy@example.com", :member)),
    )

    answer_offers(admin, bo)
    promoting = Server.people.set_role(id_of(admin, "bo"), :lead, :member)
    expect bo.send(promoting) fails e and e.kind is :forbidden
  })
}

test "a colleague can't tell whether a check-in has a note for the lead" with scenarios {
  set_time_limit(5m)
  two_worlds.run(play, worlds => {
    (ann, bo) = (joined("ann"), joined("bo"))
    _ = worlds.secretly_either(
      owner: ann,
      outsiders: [bo, anonymous()],
      () => ann.post_call(Server.check_ins.post(Notes { for_team: "Fine", for_lead: "Not fine" })),
      () => ann.post_call(Server.check_ins.post(Notes { for_team: "Fine", for_lead: "" })),
    )

    answer_offers(ann, bo)
  })
}

// Team still shows Monday's check-in on Tuesday, and after that only the Journal does.
test "a colleague can't tell that a note for the lead was added, changed or removed, then or later"
    with scenarios {
  set_time_limit(5m)
  (was, now, later) =
    each(("", "Not fine", 0h), ("Not fine", "Worse than ever", 24h), ("Not fine", "", 72h))
  two_worlds.run(play, worlds => {
    (ann, bo) = (joined("ann"), joined("bo"))
    helpers.check_in(ann, "Fine", was)
    posted = ann.send(Server.today.mine()).check_in else panic("she has checked in")
    wait(1m)
    change = Edit.of(posted.notes, Notes { for_team: "Fine", for_lead: now })
    _ = worlds.secretly(
      owner: ann,
      outsiders: [bo, anonymous()],
      () => ann.post_call(Server.check_ins.amend(posted.date, change)),
    )

    move_clock(later)
    for reader in [ann, bo] {
      expect reader.send(Server.journal.day(posted.date)).entries.size == 1
    }

    answer_offers(ann, bo)
  })
}

test "what the team shares is refused to a visitor, and to someone who has left" with scenarios {
  play(() => {
    (leaver, leaver_id) = joined_with_id("ann")
    signed_in("admin").send(Server.people.set_disabled(leaver_id, true))
    for outsider in [anonymous(), leaver] {
      expect outsider.send(Server.team.everyone()) fails e and e.kind is :signed_out
      expect outsider.send(Server.journal.day(none)) fails e and e.kind is :signed_out
      expect outsider.send(Server.offers.choices()) fails e and e.kind is :signed_out
      expect outsider.send(Server.waits.choices()) fails e and e.kind is :signed_out
    }
  })
}

// List what a lower role may use after `except`, so that a route that's added later is refused too.
const only_for_admins = """
  /_calls/people/* except /_calls/people/list /_calls/people/invite /_calls/people/withdraw
  /_calls/people/set_disabled
  """

// This is called for each of two users, on one server. If the test can't make an export work, it
// prints a line to add here, and a release waits for that.
fn set_up_users(name: Str) -> Customer {
  (user, signed_out, admin) = (joined(name), joined("old-{name}"), signed_in("admin"))
  expect signed_out.post("/_calls/sign_out", "").status() == 204
  (lead, (leaver, leaver_id)) = (joined("lead-{name}", :lead), joined_with_id("left-{name}", :lead))
  user.send(Server.account.set_zone("Europe/Berlin"))
  built = planned(user, "{name} builds it", [planned(lead, "Design it")])
  (user_id, admin_id) = (id_of(admin, name), id_of(admin, "admin"))
  (given, refused) = (planned(admin, "Ship it"), planned(admin, "Sell it"))
  for id in [given, refused] { admin.send(Server.offers.make(id, user_id)) }

  user.send(Server.offers.accept(given, "Ship it"))
  user.send(Server.offers.decline(refused, "Sell it"))
  user.send(Server.offers.make(built, admin_id))
  user.send(Server.offers.withdraw(built, admin_id))
  user.send(Server.offers.make(built, admin_id))
  admin.send(Server.people.invite("new-{name}", "new-{name}@example.com", :member))

  // The test sends these again, so each leaves its person with the role that it says was shown.
  for role in Role.all {
    admin.send(
      Server.people.set_role(joined_with_id("kept-{role.name}-{name}", role).1, role, role)
    )
  }

  notes = Notes { for_team: "{name} is here", for_lead: "{name} is tired" }
  user.send(Server.check_ins.post(notes))
  _ = user.send(Server.check_ins.amend(user.send(Server.today.mine()).date, Edit.of(notes, notes)))
  Customer {
    people: [user],
    staff: [copy admin, copy lead],  // They may see every user's data.
    staff_only: ["/_calls/people/*", "/_calls/overview/*"],
    refused: [(signed_out, "/_calls/account/me"), (lead, only_for_admins)],
    leavers: [(leaver, admin.new_call(Server.people.set_disabled(leaver_id, true)))],
  }
}
