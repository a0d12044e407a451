// What becomes of an invitation when its sender is disabled or demoted.
import test_tabs { css }
import server/scenarios { TestClient, anonymous, checkpoint }
import ./account { email_of, joined, mailed_code, signed_in }
import ./main { play }
import ./people { invited }
import ./reset
import ./roles { Role }
import ./team

with scenarios

// Returns the code in the invitation's link.
fn sent_by(sender: TestClient, name: Str, role: Role = :member) -> Text {
  since = checkpoint()
  sender.send(Server.people.invite(name, email_of(name), role))
  mailed_code(name, since)
}

fn is_accepted(code: Str) -> Bool {
  anonymous().post_call(Server.reset.set_password(code, "a-password")).status() == 200
}

// The names on People, which Team has to agree with.
fn enabled_names(admin: TestClient) -> List<Text> {
  enabled = admin.send(Server.people.list()).filter(person => not person.is_disabled)
  names = enabled.map(person => copy person.name).sorted()
  expect admin.send(Server.team.everyone()).map(teammate => copy teammate.name).sorted() == names
  names
}

test "disabling or demoting a lead withdraws their invitations, after saying so" with test_tabs {
  (choice, answer) = each(("Disable", "Disable them"), ("Make member", "Demote them"))
  play(() => {
    (max, lee, admin) = (joined("Max", :lead), joined("Lee", :lead), signed_in("admin"))
    (sams, tias, _) = (sent_by(max, "Sam"), sent_by(max, "Tia"), sent_by(max, "Uma"))
    expect is_accepted(tias)
    umas = sent_by(lee, "Uma")

    tab = admin.open_tab("/people")
    for button in ["Cancel", answer] {
      expect enabled_names(admin).has("Sam")
      tab.click("Change max@example.com")
      tab.click(choice)
      expect tab.has_text(css("dialog"), "invitations that haven't been accepted will be withdrawn")
      tab.click(button)
    }

    expect not is_accepted(sams)
    expect not enabled_names(admin).has("Sam") and not tab.has_text(css(".accounts"), "Sam")
    expect signed_in("Tia").send(Server.account.me()).name == "Tia" and is_accepted(umas)
    expect is_accepted(sent_by(lee, "Sam"))
  })
}

test "a disabled lead can't come back under a second address" {
  play(() => {
    (max, max_id) = invited("Max", :lead)
    code = sent_by(max, "Maxwell")
    signed_in("admin").send(Server.people.set_disabled(max_id, true))
    expect not is_accepted(code)
  })
}
