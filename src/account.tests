import test_tabs { open_blank_tab, open_tab }
import server/scenarios
import ./helpers { joined, sign_in_by_form }
import ./main { play }

test "signing in takes the right password, which its owner can change" with scenarios, test_tabs {
  play(() => {
    (_, tab) = (joined("ann"), open_tab("/"))
    sign_in_by_form(tab, "ann", "a-wrong-one")
    expect tab.is_visible("Those details don't match an account.")
    sign_in_by_form(tab, "ann", "a-password")
    tab.visit("/account")
    tab.type("Current password", "a-password")
    tab.type("New password", "another-password")
    tab.click("Change password")
    expect tab.is_visible("Your password has been changed.")
  })
}

test "a newcomer gets their device's zone, and keeps it on another device"
    with scenarios, test_tabs {
  play(() => {
    ann = joined("Ann")
    for device in ["Asia/Tokyo", "Europe/Lisbon"] {
      tab = open_blank_tab(browser: device)
      tab.set_time_zone(device)
      tab.visit("/")
      sign_in_by_form(tab, "Ann", "a-password")
      expect ann.send(Server.account.me()).zone == "Asia/Tokyo"
    }
  })
}

test "a member changes their name and zone, but not to a made-up zone" with scenarios, test_tabs {
  play(() => {
    ann = joined("Ann")
    tab = ann.open_tab("/account")
    tab.type("Name", "Ann Lee")
    tab.click("Save name")
    tab.type("Time zone", "new york")
    tab.click("America/New York")
    tab.click("Save time zone")
    expect ann.send(Server.account.set_zone("Mars/Olympus")) fails e
      and e.message.contains("isn't known")
    saved = ann.send(Server.account.me())
    expect saved.name == "Ann Lee" and saved.zone == "America/New_York"
  })
}

test "signing out clears the screen" with scenarios, test_tabs {
  play(() => {
    tab = joined("Ann").open_tab("/")
    tab.click("Your account")
    tab.click("Sign out")
    expect tab.is_visible("Sign in") and not tab.is_visible("Today")
  })
}
