import test_tabs { BrowserTab, css }
import server/scenarios { move_clock, wait }
import ./helpers {
  check_in, hand_over, joined, joined_in, joined_with_id, planned, restart, signed_in,
}
import ./items
import ./main { play }
import ./people
import ./roles { Role }
import ./today

with scenarios, test_tabs

test "the journal has what each person wrote and did, on their own date" {
  play(() => {
    (ann, bo) = (joined("Ann"), joined("Bo"))
    bo.send(Server.account.set_zone("Pacific/Honolulu"))
    (api, lunch, _) = (planned(ann, "API"), planned(ann, "Lunch"), planned(bo, "Sunday's"))
    check_in(ann, "Starting the API", "Overloaded")
    wait(24h)
    for id in [api, planned(ann, "Typo")] { ann.send(Server.items.end(id, :finished)) }
    ann.send(Server.items.end(lunch, :dropped))
    bo.send(Server.items.end(planned(bo, "App"), :finished))

    tab = bo.open_tab("/journal")
    expect tab.is_visible("Monday, March 1, 2027")
    expect tab.texts(css("article[aria-label=Ann] .title")) == ["API", "Lunch"]
    expect tab.texts(css("article[aria-label=Bo] .title")) == ["App"]
    expect tab.texts(css(".deeds .badge")) == ["Planned", "Planned", "Finished"]
    expect tab.count(css(".status")) == 1 and tab.count(css("article[aria-label=Ann] .status")) == 1
    expect tab.texts(css(".note")) == ["Starting the API"]

    tab.click("Next day")
    expect tab.texts(css("article h2")) == ["Ann"]
    expect tab.texts(css(".deeds .title")) == ["API", "Lunch", "Typo"]
    expect tab.texts(css(".deeds .badge")) == ["Finished", "Dropped", "Finished"]

    tab.type("Day", "2027-02-28")
    expect tab.texts(css(".deeds .title")) == ["Sunday's"]
  })
}

test "a day far in the past or the future is just empty" {
  play(() => {
    tab = joined("Ann").open_tab(each("/journal?date=0001-01-01", "/journal?date=9999-12-31"))
    expect tab.is_visible("Nobody has written anything for this day.")
  })
}

test "an old note for the lead is read by its author, and by whoever has been a lead ever since" {
  play(() => {
    (ann, (bo, bo_id), admin) = (joined("Ann"), joined_with_id("Bo", :lead), signed_in("admin"))
    check_in(ann, "Fine", "Overloaded")
    monday = Server.journal.day(ann.send(Server.today.mine()).date)
    wait(72h)
    expect ann.send(monday).entries[0].check_in?.notes.for_lead == "Overloaded"
    for (was, role, shown) in [
      (Role.lead, Role.lead, "Overloaded"),
      (:lead, :member, ""),
      (:member, :admin, ""),
    ] {
      admin.send(Server.people.set_role(bo_id, role, was))
      expect bo.send(monday).entries[0].check_in?.notes.for_lead == shown
    }
  })
}

test "someone who has left stays in the journal, with their items dropped on their own date" {
  play(() => {
    ((ann, ann_id), admin) = (joined_with_id("Ann"), signed_in("admin"))
    ann.send(Server.account.set_zone("Pacific/Honolulu"))
    _ = planned(ann, "API")
    sunday = Server.journal.day(ann.send(Server.today.mine()).date)
    admin.send(Server.people.set_disabled(ann_id, true))
    expect admin.send(sunday).entries[0].deeds
      == [Deed { title: "API", outcome: :dropped, is_by_disabling: true }]
  })
}

// What's on a day of March, as in "Ann | Planned | API".
fn deeds_shown(tab: BrowserTab, day: Int) -> Text {
  tab.visit("/journal?date=2027-03-{day.zero_pad(2)}")
  tab.texts(css("article :is(h2, .badge, .title, .deeds small)")).join(" | ")
}

test "planning stays under whoever planned, and a handover is under both, on their own dates" {
  play(() => {
    (ann, cy, kenji) = (joined("Ann"), joined("Cy"), joined_in("Asia/Tokyo", "Kenji"))
    api = planned(ann, "API")
    move_clock(72h)
    hand_over(ann, api, cy)
    move_clock(31h)
    hand_over(cy, api, kenji)
    kenji.send(Server.items.end(api, :finished))
    restart()

    tab = ann.open_tab("/journal")
    expect deeds_shown(tab, 1) == "Ann | Planned | API"
    expect deeds_shown(tab, 4)
      == "Ann | Handover | API | Handed over to Cy | Cy | Handover | API | Taken over from Ann"
    expect deeds_shown(tab, 5) == "Cy | Handover | API | Handed over to Kenji"
    expect deeds_shown(tab, 6) == "Kenji | Finished | API | Handover | API | Taken over from Cy"
  })
}

test "an item that a colleague finishes on its first day is still listed as planned" {
  play(() => {
    (ann, cy) = (joined("Ann"), joined("Cy"))
    api = planned(ann, "API")
    hand_over(ann, api, cy)
    cy.send(Server.items.end(api, :finished))
    tab = ann.open_tab("/journal")
    expect tab.texts(css("article[aria-label=Ann] .badge")) == ["Planned", "Handover"]
    expect tab.texts(css("article[aria-label=Cy] .badge")) == ["Finished", "Handover"]
  })
}

// Each line under one person, as in "Planned | API".
fn deeds_under(tab: BrowserTab, name: Str) -> List<Text> {
  lines: Text = "article[aria-label={name}] .deeds li"
  List.filled_by(tab.count(css(lines)), i => {
    tab.texts(css("{lines}:nth-child({i + 1}) :is(.badge, .title, small)")).join(" | ")
  })
}

test "a day's endings come first, then its plans, and then what was taken over and handed over" {
  play(() => {
    ((ann, ann_id), bo) = (joined_with_id("Ann"), joined("Bo"))
    (api, docs, lunch) = (planned(ann, "API"), planned(ann, "Docs"), planned(ann, "Lunch"))
    (_, keys) = (planned(ann, "Site"), planned(bo, "Keys"))
    hand_over(ann, docs, bo)
    hand_over(bo, keys, ann)
    ann.send(Server.items.end(api, :finished))
    ann.send(Server.items.end(lunch, :dropped))
    signed_in("admin").send(Server.people.set_disabled(ann_id, true))

    move_clock(24h)
    tab = bo.open_tab("/journal")
    expect tab.is_visible("Nobody has written anything for this day.")
    tab.click("Previous day")
    expect deeds_under(tab, "Ann") == [
      "Finished | API",
      "Dropped | Lunch",
      "Dropped | Site | Dropped because Ann's account was disabled",
      "Dropped | Keys | Dropped because Ann's account was disabled",
      "Planned | Docs",
      "Handover | Keys | Taken over from Bo",
      "Handover | Docs | Handed over to Bo",
    ]
    expect deeds_under(tab, "Bo") == [
      "Planned | Keys",
      "Handover | Docs | Taken over from Ann",
      "Handover | Keys | Handed over to Ann",
    ]
  })
}
