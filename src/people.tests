import tasks
import test_tabs { css, open_tab }
import server/scenarios { checkpoint }
import ./helpers {
  email_of, id_of, invitation_from, is_accepted, joined, joined_with_id, mailed_code, planned,
  signed_in,
}
import ./main { play, play_without_page }
import ./people
import ./team
import ./today
import ./waits

test "an admin invites someone as a lead, demotes them, and disables them"
    with scenarios, test_tabs {
  play(() => {
    (office, since) = (signed_in("admin").open_tab("/"), checkpoint())
    office.click("People")
    office.type("Their name", "ann")
    office.type("Their email", "ann@example.com")
    office.type("Their role", "lead")
    office.click("Invite")
    expect is_accepted(mailed_code("ann", since))

    ann = signed_in("ann")
    expect ann.send(Server.people.list()).size == 2
    office.click("Change ann@example.com")
    office.click("Make member")
    office.click("Demote them")
    expect ann.send(Server.people.list()) fails e and e.kind is :forbidden
    office.click("Change ann@example.com")
    office.click("Disable")
    office.click("Disable them")
    expect ann.send(Server.people.list()) fails e and e.kind is :signed_out
  })
}

test "a lead withdraws an invitation, and disables and enables a member" with scenarios, test_tabs {
  play(() => {
    lee = joined("Lee", :lead)
    (code, _) = (invitation_from(lee, "Sam"), planned(joined("Ann"), "API"))
    office = lee.open_tab("/people")
    for button in ["Change sam@example.com", "Withdraw the invitation"] { office.click(button) }
    expect office.texts(css(".accounts bdi")) == ["Admin", "Lee", "Ann"] and not is_accepted(code)

    for button in ["Change ann@example.com", "Disable", "Disable them"] { office.click(button) }
    expect office.texts(css(".accounts li:has(.badge) :is(bdi, .badge)")) == ["Ann", "Disabled"]
    for button in ["Change ann@example.com", "Enable"] { office.click(button) }
    expect office.count(css(".accounts .badge")) == 0

    anns = signed_in("Ann").open_tab("/")
    expect anns.count(css(".open-items li")) == 0
    expect anns.texts(css(".ended-items :is(.title, small)"))
      == ["API", "Dropped because your account was disabled today"]
  })
}

test "a lead can't give a role, or change their equals or an admin" with scenarios {
  play(() => {
    (ann, _) = (joined("ann", :lead), joined("bo", :lead))
    inviting = Server.people.invite("cy", "cy@example.com", :lead)
    expect ann.send(inviting) fails e and e.kind is :forbidden
    for person in ann.send(Server.people.list()) {
      expect ann.send(Server.people.set_disabled(person.id, true)) fails e and e.kind is :forbidden
    }
  })
}

test "a lead can't promote a member, and enabling one who never left drops nothing" with scenarios {
  play(() => {
    (lee, (ann, ann_id)) = (joined("Lee", :lead), joined_with_id("Ann"))
    _ = planned(ann, "API")
    expect lee.send(Server.people.set_role(ann_id, :lead, :member)) fails e and e.kind is :forbidden
    lee.send(Server.people.set_disabled(ann_id, false))
    expect ann.send(Server.today.mine()).open.size == 1
  })
}

test "an admin can disable another, even the first, but not themselves" with scenarios {
  play(() => {
    ((ann, ann_id), first) = (joined_with_id("ann", :admin), signed_in("admin"))
    ann.send(Server.people.set_disabled(id_of(ann, "admin"), true))
    expect first.send(Server.people.list()) fails e and e.kind is :signed_out
    expect ann.send(Server.people.set_disabled(ann_id, true)) fails e and e.kind is :forbidden
  })
}

test "when someone leaves, their open items are dropped and their waiters are told" with scenarios {
  play(() => {
    ((ann, ann_id), bo, admin) = (joined_with_id("Ann"), joined("Bo"), signed_in("admin"))
    ann.send(Server.items.end(planned(ann, "Keys"), :finished))
    _ = planned(bo, "App", [planned(ann, "API", [planned(bo, "Spec")])])
    admin.send(Server.people.set_disabled(ann_id, true))

    day = bo.send(Server.today.mine())
    expect day.open.size == 2
      and day.open.all(item => item.needs.is_empty())
      and day.waiters.is_empty()
    expect day.news.size == 1 and day.news[0].ending?.outcome == :dropped
    expect not bo.send(Server.team.everyone()).any(teammate => teammate.id == ann_id)

    admin.send(Server.people.set_disabled(ann_id, false))
    ended = signed_in("Ann").send(Server.today.mine()).ended
    expect ended.map(item => "{item.title} {item.outcome.name}") == ["API dropped", "Keys finished"]
    expect bo.send(Server.team.everyone()).any(teammate => teammate.id == ann_id)
  })
}

test "an item that's planned just as its owner is disabled isn't left open" with scenarios {
  play_without_page(() => {
    ((ann, ann_id), admin) = (joined_with_id("Ann"), signed_in("admin"))
    (disabling, planning) = simulate(
      only: [],
      () => tasks.all(
        () => admin.post_call(Server.people.set_disabled(ann_id, true)),
        () => ann.post_call(Server.items.plan("API")),
      ),
    )

    expect disabling.status() == 200 and planning.status() is 200 | 401
    expect admin.send(Server.waits.choices()).is_empty()
  })
}

test "whoever waits for an item just as its owner is disabled is told, and isn't left waiting"
    with scenarios {
  play_without_page(() => {
    ((ann, ann_id), admin) = (joined_with_id("Ann"), signed_in("admin"))
    (api, app) = (planned(ann, "API"), planned(admin, "App"))
    (disabling, waiting) = simulate(
      only: [],
      () => tasks.all(
        () => admin.post_call(Server.people.set_disabled(ann_id, true)),
        () => admin.post_call(Server.waits.add(app, api)),
      ),
    )

    was_accepted = waiting.status() == 200
    expect disabling.status() == 200
      and (was_accepted or waiting.contains("was dropped because Ann"))
    day = admin.send(Server.today.mine())
    expect day.open[0].needs.is_empty() and day.news.size == (if was_accepted { 1 } else { 0 })
  })
}

test "someone who has joined can't be renamed by a new invitation, or withdrawn" with scenarios {
  play(() => {
    ((ann, ann_id), admin) = (joined_with_id("Ann"), signed_in("admin"))
    expect admin.send(Server.people.invite("Impostor", email_of("Ann"), :member)) fails _
    expect admin.send(Server.people.withdraw(ann_id)) fails _
    expect ann.send(Server.account.me()).name == "Ann"
  })
}

test "an invitee who is disabled can't be invited again, and can be withdrawn" with scenarios {
  play(() => {
    (admin, inviting) = (signed_in("admin"), Server.people.invite("Ann", email_of("Ann"), :member))
    for _ in 0..2 { admin.send(inviting) }
    id = id_of(admin, "Ann")
    admin.send(Server.people.set_disabled(id, true))
    expect admin.send(inviting) fails e and e.code == "taken"

    admin.send(Server.people.set_disabled(id, each(false, true)))
    admin.send(Server.people.withdraw(id))
    expect admin.send(Server.team.everyone()).map(teammate => copy teammate.name) == ["Admin"]
  })
}
