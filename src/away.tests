import calls { Edit }
import test_tabs { css }
import server/scenarios { move_clock, wait }
import ./account
import ./helpers { check_in, email_of, joined, joined_in, march, planned, reword, signed_in }
import ./items
import ./main { play }
import ./people
import ./today

with scenarios, test_tabs

test "a member sets, changes and clears their time away, and Team shows it in advance" {
  play(() => {
    (tab, team) = (joined("Kenji").open_tab("/"), joined("Ann").open_tab("/team"))
    tab.click("Set time away")
    expect tab.is_focused("First day")
    tab.type("First day", "2027-03-12")
    tab.type("Last day", "2027-03-08")
    tab.click("Save time away")
    expect tab.is_visible("The last day can't be before the first.")

    tab.type("First day", "2027-03-08")
    tab.type("Last day", "2027-03-12")
    tab.click("Save time away")
    wait(3s)
    expect tab.is_visible("Away from 8 March through 12 March") and tab.is_focused("Change dates")
    expect team.texts(css(".time-away")) == ["Away from 8 March through 12 March"]

    for (last, shown) in [
      ("2027-03-08", "Away on 8 March"),
      ("2028-01-04", "Away from 8 March through 4 January 2028"),
    ] {
      tab.click("Change dates")
      tab.type("Last day", last)
      tab.click("Save time away")
      wait(3s)
      expect team.texts(css("article[aria-label=Kenji] .time-away")) == [copy shown]
    }

    tab.click("Clear time away")
    wait(3s)
    expect tab.is_focused("Set time away") and team.count(css(".time-away")) == 0
  })
}

test "setting, changing and clearing time away leaves a member's waits and news alone" {
  play(() => {
    (ann, bo) = (joined("Ann"), joined("Bo"))
    (keys, logo) = (planned(bo, "Keys"), planned(bo, "Logo"))
    _ = planned(bo, "App", [planned(ann, "API", [keys, logo])])
    reword(bo, keys, "Keys", "Certs")
    bo.send(Server.items.end(logo, :finished))
    wait(2m + 5s)

    tab = ann.open_tab("/")
    told: List<Text> = [
      "Waiting for Bo: Certs",
      "Reworded. It was “Keys”.",
      "Bo finished “Logo” 2 minutes ago",
      "Bo",
    ]
    expect tab.texts(css(".strip p, .waiters .title")) == told
    for (change, heading) in [
      (Server.away.set(march(1), march(5)), "Away from 1 March through 5 March"),
      (Server.away.set(march(8), march(12)), "Away from 8 March through 12 March"),
      (Server.away.clear(), "Going away?"),
    ] {
      ann.send(change)
      wait(3s)
      expect tab.is_visible(heading) and tab.texts(css(".strip p, .waiters .title")) == told
    }
  })
}

test "the last day can be today but not past, by their own calendar" {
  play(() => {
    (kenji, ann) = (joined_in("Asia/Tokyo", "Kenji"), joined("Ann"))
    wait(7h)
    expect kenji.send(Server.away.set(march(1), march(1))) fails e
      and e.message == "The last day can't be in the past."
    kenji.send(Server.away.set(march(1), march(2)))
    ann.send(Server.away.set(march(1), march(1)))
    move_clock(24h)
    expect [kenji, ann].all(member => member.send(Server.today.mine()).time_away is none)
  })
}

test "the count of check-ins leaves out whoever is away or has never come, until they check in" {
  play(() => {
    (kenji, ann) = (joined_in("Asia/Tokyo", "Kenji"), joined_in("UTC", "Ann"))
    lee = joined_in("UTC", "Lee", :lead)
    lee.send(Server.people.invite("Sam", email_of("Sam"), :member))
    kenji.send(Server.away.set(march(8), march(12)))
    expect lee.open_tab("/team").has_text(css("hgroup"), "0 of 3 checked in")

    move_clock(24h * 8)
    check_in(ann, "Here")
    tab = lee.open_tab("/team")
    expect tab.has_text(css("hgroup"), "1 of 2 checked in")
    expect tab.texts(css("article[aria-label=Kenji] :is(.status, .time-away)"))
      == ["Away through 12 March"]

    for (member, count) in [(kenji, "2 of 3"), (signed_in("admin"), "3 of 4")] {
      check_in(member, "Looking in")
      wait(3s)
      expect tab.has_text(css("hgroup"), "{count} checked in")
    }
  })
}

test "a wait says that its owner is away from their first midnight to their last, as the item ages" {
  play(() => {
    (kenji, ann) = (joined_in("Asia/Tokyo", "Kenji"), joined("Ann"))
    _ = planned(ann, "App", [planned(kenji, "API")])
    kenji.send(Server.away.set(march(8), march(12)))
    tab = ann.open_tab("/")
    for (later, shown) in [
      (24h * 6 + 5h + 59m, "Waiting for Kenji: API"),
      (1m, "Waiting for Kenji: API Kenji is away through 12 March"),  // 15:00 UTC on the 7th
      (24h * 5 - 1m, "Waiting for Kenji: API Kenji is away through 12 March"),
      (1m, "Waiting for Kenji: API"),
    ] {
      move_clock(later)
      tab.reload()
      expect tab.texts(css(".need p")) == [copy shown]
    }

    expect kenji.open_tab("/").texts(css(".open-items .age")) == ["Stale, 12 days old"]
  })
}

test "time away shows wherever someone's items are waited for, drawn or chosen" {
  play(() => {
    (kenji, ann, lee) = (joined("Kenji"), joined("Ann"), joined("Lee", :lead))
    _ = (planned(ann, "App", [planned(kenji, "API", [planned(lee, "Keys")])]), planned(ann, "Docs"))
    kenji.send(Server.away.set(march(1), march(12)))
    tab = lee.open_tab("/")
    expect tab.texts(css(".chain li:has(.away)"))
      == ["waits for Kenji: API Kenji is away through 12 March"]
    tab.click("Add a wait to Keys")
    expect tab.texts(css(".choice small")) == ["Ann", "Ann", "Kenji Away through 12 March"]

    tab.visit("/team")
    expect tab.texts(css(".need"))
      == ["Waiting for Kenji: API Kenji is away through 12 March", "Waiting for Lee: Keys"]

    tab.visit("/waits")
    expect tab.texts(css(".box:has(.away) :is(.title, .away)")) == ["API", "Away through 12 March"]
    expect tab.has_text(css("tbody"), "Kenji (Away through 12 March)")
    tab.click(css(".box", showing: "App"))
    expect tab.texts(css("dialog .need"))
      == ["Waiting for Kenji: API Kenji is away through 12 March"]
  })
}

test "on a phone, the longest name doesn't push its time away off the screen" {
  set_time_limit(2m)
  play(() => {
    (kenji, ann, lee) = (joined("Kenji"), joined("Ann"), joined("Lee"))
    _ = planned(ann, "App", [planned(kenji, "API", [planned(lee, "Keys")])])
    _ = kenji.send(Server.account.rename(Edit.of("Kenji", "K".repeat(100))))
    kenji.send(Server.away.set(march(1), march(12)))
    for (reader, path) in [(ann, "/"), (ann, "/team"), (lee, "/")] {
      tab = reader.open_tab(path)
      tab.resize(390, 844)
      label = tab.bounding_box(css(":is(.need, .chain) .away"))
      expect label.x + label.width <= 390
    }
  })
}
