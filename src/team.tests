import test_tabs { css }
import server/scenarios { move_clock, wait }
import ./account
import ./helpers { check_in, joined, planned, signed_in }
import ./items
import ./main { play, play_without_page }
import ./today

with scenarios, test_tabs

test "each person's card has their own open and finished items, and what they're waiting for" {
  play(() => {
    (bo, ann) = (joined("Bo"), joined("Ann"))
    _ = (planned(ann, "Expenses"), planned(bo, "App", [planned(ann, "API")]))
    ann.send(Server.items.end(planned(ann, "Keys"), :finished))
    ann.send(Server.items.end(planned(ann, "Lunch"), :dropped))

    tab = bo.open_tab("/team")
    expect tab.texts(css(".teammate h2")) == ["Ann", "Bo", "Admin"]
    expect tab.texts(css("article[aria-label=Ann] .title")) == ["API", "Expenses", "Finished: Keys"]
    expect tab.texts(css(".holds-up")) == ["Holds up 1 colleague"]
    expect tab.texts(css("article[aria-label=Bo] .need")) == ["Waiting for Ann: API"]
  })
}

test "who has checked in goes by each person's own day, and yesterday's note still shows" {
  play(() => {
    (ann, bo) = (joined("Ann"), joined("Bo"))
    ann.send(Server.account.set_zone("Asia/Tokyo"))
    bo.send(Server.account.set_zone("America/New_York"))
    check_in(ann, "Good night")
    check_in(bo, "Good morning")
    wait(7h)

    tab = bo.open_tab("/team")
    expect tab.has_text(css("hgroup"), "1 of 2 checked in")
    expect tab.texts(css(".status")) == ["Off hours", "Checked in", "Not yet"]
    expect tab.texts(css(".clock"))
      == ["Tue 1:00 AM, Tokyo", "Mon 11:00 AM, New York", "No time zone yet"]
    expect tab.texts(css(".note")) == ["Good night", "Good morning"]
  })
}

test "nobody is late before 7 AM or at the weekend, where they are" {
  play(() => {
    (erin, lee) = (joined("Erin"), joined("Lee"))
    erin.send(Server.account.set_zone("America/New_York"))
    move_clock(98h + 58m + 30s)
    tab = lee.open_tab("/team")
    for (later, shown, status) in [
      (1m, "Fri 6:59 AM", "Off hours"),
      (1m, "Fri 7:00 AM", "Not yet"),
      (16h + 59m, "Fri 11:59 PM", "Not yet"),
      (12h + 1m, "Sat 12:00 PM", "Off hours"),
      (24h, "Sun 12:00 PM", "Off hours"),
      (19h, "Mon 7:00 AM", "Not yet"),
    ] {
      move_clock(later - 10s)
      wait(10s)  // The page looks at its clock that often.
      expect tab.texts(css("article[aria-label=Erin] :is(.clock, .status)"))
        == ["{shown}, New York", copy status]
    }
  })
}

test "a note for the lead is shown to a lead, and never sent to a colleague" {
  play(() => {
    lee = joined("Lee", :lead)
    check_in(joined("Ann"), "Fine", "Overloaded")
    expect lee.open_tab("/team").texts(css(".note")) == ["Fine", "Overloaded"]
    tab = joined("Bo").open_tab("/team")
    expect tab.texts(css(".note")) == ["Fine"] and not tab.received_text().contains("Overloaded")
  })
}

test "only someone's latest check-in is shown" {
  play(() => {
    ann = joined("Ann")
    check_in(ann, "Monday's")
    wait(24h)
    check_in(ann, "Tuesday's")
    expect ann.open_tab("/team").texts(css(".note")) == ["Tuesday's"]
  })
}

test "Friday's check-in shows on Monday, but not on Tuesday" {
  play(() => {
    ann = joined("Ann")
    wait(96h)
    check_in(ann, "Friday's")
    wait(72h)
    expect ann.send(Server.team.everyone()).count(it => it.check_in is not none) == 1
    wait(24h)
    expect ann.send(Server.team.everyone()).all(it => it.check_in is none)
  })
}

test "an item goes stale at its owner's midnight, and not the reader's" {
  play(() => {
    (ann, bo) = (joined("Ann"), joined("Bo"))
    ann.send(Server.account.set_zone("Asia/Tokyo"))
    _ = (planned(ann, "API"), planned(bo, "App"))
    wait(55h)
    expect bo.open_tab("/team").texts(css(".age")) == ["Stale, 3 days old", "2 days old"]
  })
}

// In Honolulu it's still Sunday.
test "a check-in stays on Team when its author moves to where its day hasn't begun" {
  play(() => {
    (ann, lee) = (joined("Ann"), joined("Lee", :lead))
    check_in(ann, "Flying today", "I need help")
    ann.send(Server.account.set_zone("Pacific/Honolulu"))
    tab = lee.open_tab("/team")
    expect tab.texts(css(".note")) == ["Flying today", "I need help"]
  })
}

// Kiritimati is 25 hours ahead of Pago Pago, so a move can take a date back by two days.
const zones: List<Text> = [
  "Pacific/Kiritimati", "Pacific/Pago_Pago", "Asia/Tokyo", "America/Los_Angeles",
]

test "wherever someone moves, their latest check-in is shown, and nothing is dated ahead" {
  between_moves = each(20m, 5h, 23h)
  journey = zones.flat_map(from => zones.flat_map(to => [copy from, copy to]))
  play_without_page(() => {
    var written = List<Posted>()
    for zone in journey {
      move_clock(between_moves)
      traveler = signed_in("admin")  // The longest journey outlasts a session.
      traveler.send(Server.items.end(planned(traveler, "Pack"), :finished))
      if traveler.send(Server.today.mine()).check_in is none {
        check_in(traveler, "Off to {zone}")
        written.push(traveler.send(Server.today.mine()).check_in else panic("it was just posted"))
      }

      traveler.send(Server.account.set_zone(zone))
      (day, team) = (traveler.send(Server.today.mine()), traveler.send(Server.team.everyone()))
      since = calendar.previous_working_day(day.date)
      expect team[0].check_in == written.last_where(posted => posted.date >= since)
      expect team[0].has_checked_in == written.any(posted => posted.date == day.date)
      expect day.ended.all(item => item.date <= day.date)
    }
  })
}
