// Fields that act at each key, for someone whose replies come slower than they type. The simulated
// browser has no keys in such fields, so these run in Chromium.
import test_tabs { BrowserTab }
import server/scenarios { wait }
import ./account { joined }
import ./main { play }
import ./overview

with scenarios, test_tabs

// The reply to the first call of `export_name` after key number `late` takes longer than a key.
fn press_keys(tab: BrowserTab, field: Str, keys: Str, late: Int, export_name: Str) {
  tab.focus(field)
  for i, key in keys.words().list() {
    if i == late { tab.set_network(:late_reply(300ms), only: export_name) }
    tab.press(key)
    wait(220ms)
  }

  wait(5s)
}

test "the journal goes to the date that's typed" {
  play(() => {
    tab = joined("Ann").open_tab("/journal")
    press_keys(tab, "Day", "1 2 1 5 2 0 2 6", 3, "journal/day")
    expect tab.value("Day") == "2026-12-15"
    expect tab.is_visible("Tuesday, December 15, 2026")
  })
}

test "each press of an arrow changes when items go stale by a day" {
  play(() => {
    lee = joined("Lee", :lead)
    tab = lee.open_tab("/waits")
    press_keys(tab, "Items go stale after", "down down down down", 0, "set_stale_after")
    expect lee.send(Server.overview.get()).stale_after == 7
  })
}
