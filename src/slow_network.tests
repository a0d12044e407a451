// Fields that act at each key, for someone whose replies come slower than they type. The simulated
// browser has no keys in such fields, so these run in Chromium.
import test_tabs { BrowserTab }
import server/scenarios { wait }
import ./helpers { joined }
import ./main { play }
import ./overview

with scenarios, test_tabs

// The reply to the first call of `export_name` after key number `late` takes longer than a key.
fn press_keys(tab: BrowserTab, field: Str, keys: Str, late: Int, export_name: Str) {
  tab.focus(field)
  for i, key in keys.words().list() {
    if i == late { tab.set_network(:late_reply(300ms), only: export_name) }
    tab.press(key)
    wait(220ms)
  }

  wait(5s)
}

test "the journal goes to the date that's typed, whichever reply is late" {
  set_time_limit(2m)
  play(() => {
    tab = joined("Ann").open_tab("/")
    for late in 0..8 {
      tab.visit("/journal")
      press_keys(tab, "Day", "1 2 1 5 2 0 2 6", late, "journal/day")
      expect tab.value("Day") == "2026-12-15"
      expect tab.is_visible("Tuesday, December 15, 2026")
      expect tab.address() == "/journal?date=2026-12-15"
    }
  })
}

test "each press of an arrow changes when items go stale by a day, whichever reply is late" {
  set_time_limit(2m)
  play(() => {
    lee = joined("Lee", :lead)
    tab = lee.open_tab("/waits")
    for late in 0..3 {
      for (keys, days) in [("down down down", 6), ("up down up", 5), ("up up up down", 3)] {
        press_keys(tab, "Items go stale after", keys, late, "set_stale_after")
        expect lee.send(Server.overview.get()).stale_after == days
        expect tab.value("Items go stale after") == "{days}"
      }
    }
  })
}
