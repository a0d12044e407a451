// Nobody is demoted unless an admin was asked, and agreed, while seeing the role that they had.
import tasks
import test_tabs { BrowserTab, css }
import server/scenarios { checkpoint, wait }
import ./helpers {
  check_in, email_of, invitation_from, is_accepted, joined, joined_with_id, mailed_code, signed_in,
}
import ./main { play, play_without_page }
import ./people
import ./roles { Role }

with scenarios

fn role_of(name: Str) -> Role? {
  signed_in("admin").send(Server.people.list()).first_where(it => it.name == name)?.role
}

// ## Inviting someone again

const already_a_lead =
  "Sam is already invited as a lead. Choose that role to send it again, or change it in the list."

test "a lead's invitation isn't sent again as a member's, and the form keeps what was typed"
    with test_tabs {
  play(() => {
    admin = signed_in("admin")
    _ = invitation_from(admin, "Sam", :lead)
    check_in(joined("Ann"), "Fine", "Dentist")

    (tab, since) = (admin.open_tab("/people"), checkpoint())
    tab.type("Their name", "Sam")
    tab.type("Their email", email_of("Sam"))
    tab.click("Invite")
    wait(1m)
    expect role_of("Sam") == Role.lead
    expect since.outgoing_calls("MAIL {email_of("Sam")}").is_empty()
    expect tab.is_visible(already_a_lead)
    expect tab.value("Their name") == "Sam" and tab.value("Their email") == email_of("Sam")

    tab.type("Their role", "lead")
    tab.click("Invite")
    expect is_accepted(mailed_code("Sam", since)) and role_of("Sam") == Role.lead
    expect signed_in("Sam").open_tab("/team").texts(css(".for-lead .note")) == ["Dentist"]
  })
}

test "an invitation that's refused leaves the first link working, and a higher role is given" {
  play_without_page(() => {
    admin = signed_in("admin")
    umas = invitation_from(admin, "Uma", :admin)
    expect admin.send(Server.people.invite("Uma Roy", email_of("Uma"), :lead)) fails e
      and e.message.starts_with("Uma is already invited as an admin. ")
    expect is_accepted(umas) and role_of("Uma") == Role.admin

    _ = invitation_from(admin, "Vic", :member)
    expect is_accepted(invitation_from(admin, "Vic", :lead)) and role_of("Vic") == Role.lead
  })
}

test "a lead can't demote an invitee by inviting them either" {
  role = each(Role.lead, Role.admin)
  play_without_page(() => {
    (code, lee) = (invitation_from(signed_in("admin"), "Sam", role), joined("Lee", :lead))
    expect lee.send(Server.people.invite("Sam", email_of("Sam"), :member)) fails e
      and e.kind is :forbidden
    expect is_accepted(code) and role_of("Sam") == role
  })
}

// ## Changing a role

fn choose(tab: BrowserTab, name: Str, role: Role) {
  tab.click("Change {email_of(name)}")
  tab.click("Make {role.name}")
}

test "a promotion from a screen that's behind doesn't demote an admin" with test_tabs {
  play(() => {
    (ada, max, tab) = (joined("Ada", :admin), joined("Max"), signed_in("admin").open_tab("/people"))
    tab.set_network(:offline)
    choose(ada.open_tab("/people"), "Max", :admin)
    _ = invitation_from(max, "Tia")
    choose(tab, "Max", :lead)
    tab.set_network(:ok)
    wait(10s)
    expect role_of("Max") == Role.admin and role_of("Tia") == Role.member
    expect tab.is_visible("Max is now an admin. Choose again if you still want to change that.")

    choose(tab, "Max", :lead)
    tab.click("Demote them")
    expect role_of("Max") == Role.lead and role_of("Tia") is none
  })
}

test "a demotion is refused if their role changes while the question is open" with test_tabs {
  play(() => {
    (ada, _) = (joined("Ada", :admin), joined("Lee", :lead))
    tab = signed_in("admin").open_tab("/people")
    choose(tab, "Lee", :member)
    choose(ada.open_tab("/people"), "Lee", :admin)
    wait(3s)
    expect tab.has_text(css(".accounts"), "lee@example.com, admin")
    tab.click("Demote them")
    expect role_of("Lee") == Role.admin
    expect tab.is_visible("Lee is now an admin. Choose again if you still want to change that.")
  })
}

// Returns whether there was a question.
fn agree_if_asked(tab: BrowserTab) -> Bool {
  is_asked = tab.is_visible("Demote them")
  if is_asked { tab.click("Demote them") }
  is_asked
}

// Ada gives Max his `real` role before the choice is made, or else before it reaches the server.
test "a role only changes from the one that was shown, and only goes down after a question"
    with test_tabs {
  set_time_limit(2m)
  (shown, real, chosen) = (each(Role.all), each(Role.all), each(Role.all))
  is_stalled = each(true, false)
  if chosen == shown { return }
  play(() => {
    (adas, _) = (joined("Ada", :admin).open_tab("/people"), joined("Max", shown))
    tab = signed_in("admin").open_tab("/people")
    if is_stalled {
      tab.set_network(:offline)
    } else {
      tab.set_network(:late_request(5s), only: "set_role")
      choose(tab, "Max", chosen)
    }

    if real != shown { choose(adas, "Max", real) }
    _ = agree_if_asked(adas)
    wait(3s)
    if is_stalled { choose(tab, "Max", chosen) }
    is_asked = agree_if_asked(tab)
    if is_stalled { tab.set_network(:ok) }
    wait(10s)

    expect is_asked == (chosen.rank() < shown.rank())
    expect role_of("Max") == (if real == shown { chosen } else { real })
    refusal: Text = "Max is now {real.with_article()}. Choose again"
    expect tab.screen().contains(refusal) == (real != shown)
  })
}

test "of two admins who change someone's role at once, one is refused" {
  play_without_page(() => {
    ((_, max_id), ada, admin) = (joined_with_id("Max"), joined("Ada", :admin), signed_in("admin"))
    (as_admin, as_lead) = simulate(
      only: [],
      () => tasks.all(
        () => ada.post_call(Server.people.set_role(max_id, :admin, :member)),
        () => admin.post_call(Server.people.set_role(max_id, :lead, :member)),
      ),
    )

    expect (as_admin.status(), as_lead.status(), role_of("Max")) is (200, 400, some(:admin))
      | (400, 200, some(:lead))
  })
}
