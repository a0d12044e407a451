// Scenes get their users from `joined` and `signed_in`, and from people.tests.
import test_tabs { BrowserTab, open_blank_tab, open_tab }
import server/scenarios { Checkpoint, TestClient, anonymous, as_user, becomes_true, last_as_reply }
import ./main { play }
import ./people { invited }
import ./roles { Role }

// Returns someone who has accepted an invitation and signed in.
pub fn joined(name: Str, role: Role = :member) -> TestClient { invited(name, role).0 }

pub fn email_of(name: Str) -> Text { "{name.lower_ascii().replace(" ", ".")}@example.com" }

// Returns the code in the newest mail to them, which starts with a link that ends in it.
pub fn mailed_code(name: Str, since: Checkpoint) -> Text {
  to_them: Text = "MAIL {email_of(name)}"
  expect becomes_true(20s, () => not since.outgoing_calls(to_them).is_empty())
  line = copy last_as_reply(since.outgoing_calls(to_them)).body.lines()[0]
  Text(line.cut('#').1 else line)
}

// The settings in `play` add an admin, who is `signed_in("admin")`.
pub fn signed_in(name: Str) -> TestClient {
  signing_in = Server.account.sign_in(email_of(name), "a-password")
  as_user(name).with_login(anonymous().post_call(signing_in))
}

pub fn sign_in_by_form(tab: BrowserTab, name: Str, password: Str) {
  tab.type("Email", email_of(name))
  tab.type("Password", password)
  tab.click("Sign in")
}

test "signing in takes the right password, which its owner can change" with scenarios, test_tabs {
  play(() => {
    (_, tab) = (joined("ann"), open_tab("/"))
    sign_in_by_form(tab, "ann", "a-wrong-one")
    expect tab.is_visible("Those details don't match an account.")
    sign_in_by_form(tab, "ann", "a-password")
    tab.visit("/account")
    tab.type("Current password", "a-password")
    tab.type("New password", "another-password")
    tab.click("Change password")
    expect tab.is_visible("Your password has been changed.")
  })
}

test "a newcomer gets their device's zone, and keeps it on another device"
    with scenarios, test_tabs {
  play(() => {
    ann = joined("Ann")
    for device in ["Asia/Tokyo", "Europe/Lisbon"] {
      tab = open_blank_tab(browser: device)
      tab.set_time_zone(device)
      tab.visit("/")
      sign_in_by_form(tab, "Ann", "a-password")
      expect ann.send(Server.account.me()).zone == "Asia/Tokyo"
    }
  })
}

test "a member changes their name and zone, but not to a made-up zone" with scenarios, test_tabs {
  play(() => {
    ann = joined("Ann")
    tab = ann.open_tab("/account")
    tab.type("Name", "Ann Lee")
    tab.click("Save name")
    tab.type("Time zone", "new york")
    tab.click("America/New York")
    tab.click("Save time zone")
    expect ann.send(Server.account.set_zone("Mars/Olympus")) fails e
      and e.message.contains("isn't known")
    saved = ann.send(Server.account.me())
    expect saved.name == "Ann Lee" and saved.zone == "America/New_York"
  })
}

test "signing out clears the screen" with scenarios, test_tabs {
  play(() => {
    tab = joined("Ann").open_tab("/")
    tab.click("Your account")
    tab.click("Sign out")
    expect tab.is_visible("Sign in") and not tab.is_visible("Today")
  })
}
