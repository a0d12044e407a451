// What becomes of an invitation when its sender is disabled or demoted.
import tasks
import test_tabs { css }
import server/scenarios { TestClient }
import ./helpers {
  email_of, id_of, invitation_from, is_accepted, joined, joined_with_id, signed_in,
}
import ./main { play, play_without_page }
import ./people
import ./team

with scenarios

// The names on People, which Team has to agree with.
fn enabled_names(admin: TestClient) -> List<Text> {
  enabled = admin.send(Server.people.list()).filter(person => not person.is_disabled)
  names = enabled.map(person => copy person.name).sorted()
  expect admin.send(Server.team.everyone()).map(teammate => copy teammate.name).sorted() == names
  names
}

test "disabling or demoting a lead withdraws their invitations, after saying so" with test_tabs {
  (choice, answer) = each(("Disable", "Disable them"), ("Make member", "Demote them"))
  play(() => {
    (max, lee, admin) = (joined("Max", :lead), joined("Lee", :lead), signed_in("admin"))
    (sams, tias, _) =
      (invitation_from(max, "Sam"), invitation_from(max, "Tia"), invitation_from(max, "Uma"))
    expect is_accepted(tias)
    umas = invitation_from(lee, "Uma")

    tab = admin.open_tab("/people")
    for button in ["Cancel", answer] {
      expect enabled_names(admin).has("Sam")
      tab.click("Change max@example.com")
      tab.click(choice)
      expect tab.has_text(css("dialog"), "invitations that haven't been accepted will be withdrawn")
      tab.click(button)
    }

    expect not is_accepted(sams)
    expect not enabled_names(admin).has("Sam") and not tab.has_text(css(".accounts"), "Sam")
    expect signed_in("Tia").send(Server.account.me()).name == "Tia" and is_accepted(umas)
    expect is_accepted(invitation_from(lee, "Sam"))
  })
}

test "a disabled lead can't come back under a second address" {
  play(() => {
    (max, max_id) = joined_with_id("Max", :lead)
    code = invitation_from(max, "Maxwell")
    signed_in("admin").send(Server.people.set_disabled(max_id, true))
    expect not is_accepted(code)
  })
}

// With no new role, they're disabled.
test "any loss of rights, and no other change, withdraws just the invitations that were theirs" {
  was = each(Role.lead, Role.admin)
  becomes: Role? = each(none, some(Role.member), some(Role.lead), some(Role.admin))
  is_loss = becomes is none | some(:member) or (was is :admin and becomes is some(:lead))
  play_without_page(() => {
    ((max, max_id), admin) = (joined_with_id("Max", was), signed_in("admin"))
    expect is_accepted(invitation_from(max, "Accepted"))
    _ = (
      invitation_from(max, "Handed over"),
      invitation_from(admin, "Taken over"),
      invitation_from(max, "Shut out"),
    )
    admin.send(Server.people.set_disabled(id_of(admin, "Shut out"), true))
    others = [invitation_from(admin, "Handed over"), invitation_from(admin, "Unrelated")]
    highest: Role = if was is :admin { :admin } else { :member }
    own = [
      invitation_from(max, "Taken over"),
      invitation_from(max, "Pending", highest),
      invitation_from(max, "Promoted"),
    ]
    admin.send(Server.people.set_role(id_of(admin, "Promoted"), :lead, :member))

    match becomes {
      some(role) => admin.send(Server.people.set_role(max_id, role, was))
      none => admin.send(Server.people.set_disabled(max_id, true))
    }

    // Giving their rights back restores nothing.
    admin.send(Server.people.set_disabled(max_id, false))
    admin.send(Server.people.set_role(max_id, :admin, becomes else was))

    staying: List<Text> = ["Accepted", "Admin", "Handed over", "Max", "Unrelated"]
    spared: List<Text> = if is_loss { [] } else { ["Pending", "Promoted", "Taken over"] }
    expect enabled_names(admin) == (staying + spared).sorted()
    expect admin.send(Server.people.list()).any(person => person.name == "Shut out") != is_loss
    for code in own { expect is_accepted(code) != is_loss }
    for code in others { expect is_accepted(code) }
  })
}

test "an invitation that's sent just as its sender loses their rights doesn't outlast them" {
  is_disabled = each(false, true)
  play_without_page(() => {
    ((max, max_id), admin) = (joined_with_id("Max", :lead), signed_in("admin"))
    loss = if is_disabled {
      Server.people.set_disabled(max_id, true)
    } else {
      Server.people.set_role(max_id, :member, :lead)
    }

    (losing, inviting) = simulate(
      only: [],
      () => tasks.all(
        () => admin.post_call(loss),
        () => max.post_call(Server.people.invite("Sam", email_of("Sam"), :member)),
      ),
    )

    expect losing.status() == 200
    expect inviting.status() == 200 or inviting.status() == (if is_disabled { 401 } else { 403 })
    expect not enabled_names(admin).has("Sam")
  })
}

test "someone who accepts just as their sender is disabled has either joined or gone" {
  play_without_page(() => {
    ((max, max_id), admin) = (joined_with_id("Max", :lead), signed_in("admin"))
    code = invitation_from(max, "Sam")
    (disabling, has_joined) = simulate(
      only: [],
      () => tasks.all(
        () => admin.post_call(Server.people.set_disabled(max_id, true)),
        () => is_accepted(code),
      ),
    )

    expect disabling.status() == 200 and enabled_names(admin).has("Sam") == has_joined
  })
}
