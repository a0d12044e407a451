// When a check-in says that it was edited, and to whom.
import calls { Edit }
import tasks
import test_tabs { BrowserTab, css }
import server/scenarios { TestClient, move_clock, wait }
import ./account
import ./check_ins { Notes }
import ./helpers { check_in, edit_check_in, joined, joined_in, joined_with_id, restart, signed_in }
import ./main { play, play_without_page }
import ./people
import ./today

with scenarios, test_tabs

// The notes and the marks on a screen, as in "Out at 3 | Edited 5 minutes ago".
fn said_on(reader: TestClient, path: Str) -> Text {
  tab = reader.open_tab(path)
  said = tab.texts(css(".note, .edited")).join(" | ")
  tab.close()
  said
}

// What Team shows, which the Journal has to agree with.
fn said_to(reader: TestClient) -> Text {
  on_team = said_on(reader, "/team")
  expect said_on(reader, "/journal") == on_team
  on_team
}

fn save_note(tab: BrowserTab, for_team: Str) {
  tab.click("Edit")
  tab.type("For the team", for_team)
  tab.click("Save")
}

test "an edit is shown on every screen, and leaves the time of the check-in alone" {
  play(() => {
    (ann, bo, lee) = (joined("Ann"), joined("Bo"), joined("Lee", :lead))
    check_in(ann, "Deploying at noon")
    for shown in [said_on(ann, "/"), said_to(bo), said_to(lee)] {
      expect shown == "Deploying at noon"
    }

    move_clock(30m)
    save_note(ann.open_tab("/"), "Deploy is off")
    move_clock(5m)
    if each(false, true) { restart() }

    for shown in [said_on(ann, "/"), said_to(bo), said_to(lee)] {
      expect shown == "Deploy is off | Edited 5 minutes ago"
    }

    expect bo.open_tab("/team").is_visible("Last checked in 35 minutes ago")
    expect ann.open_tab("/").is_visible("You checked in 35 minutes ago")
  })
}

test "changing a note back is an edit, and saving it as it is keeps the last one's time" {
  play(() => {
    ann = joined("Ann")
    check_in(ann, "Deploying at noon")
    move_clock(30m)
    edit_check_in(ann, "Deploy is off")
    move_clock(30m)
    tab = ann.open_tab("/")
    save_note(tab, "Deploying at noon")
    wait(2m + 5s)
    expect tab.texts(css(".note, .edited")) == ["Deploying at noon", "Edited 2 minutes ago"]

    wait(8m)
    tab.click("Edit")
    tab.click("Save")
    wait(2m)
    expect tab.texts(css(".edited")) == ["Edited 12 minutes ago"]
    expect said_to(ann) == "Deploying at noon | Edited 12 minutes ago"
  })
}

test "a save that changes nothing isn't an edit, and nor is one that's cancelled" {
  play(() => {
    bo = joined("Bo")
    check_in(bo, "On support")
    tab = bo.open_tab("/")
    tab.click("Edit")
    tab.click("Save")
    wait(1s)  // Just after a save, a click is dropped as a double press.
    tab.click("Edit")
    tab.type("For the team", "Off support")
    tab.click("Cancel")
    expect tab.texts(css(".note, .edited")) == ["On support"]
    expect said_to(bo) == "On support" and said_to(joined("Lee", :lead)) == "On support"
  })
}

test "filling in a blank check-in is an edit, and so is clearing one, and Team's count stays" {
  play(() => {
    (bo, cy, di) = (joined_in("UTC", "Bo"), joined("Cy"), joined("Di"))
    check_in(cy, "")
    check_in(di, "Out at 3")
    tab = bo.open_tab("/team")
    expect tab.has_text(css("hgroup"), "2 of 3 checked in")

    move_clock(2h)
    edit_check_in(di, "")
    edit_check_in(cy, "Reviewing")
    wait(10m + 5s)
    expect tab.texts(css(".teammate :is(h2, .note, .edited)")).join(" | ")
      == "Cy | Reviewing | Edited 10 minutes ago | Di | Edited 10 minutes ago | Admin | Bo"
    expect tab.has_text(css("hgroup"), "2 of 3 checked in")
    expect said_on(bo, "/journal") == "Reviewing | Edited 10 minutes ago | Edited 10 minutes ago"
  })
}

test "a mark stays with its day's check-in, and a refusal after midnight doesn't move it" {
  play(() => {
    (ann, bo) = (joined_in("UTC", "Ann"), joined("Bo"))
    check_in(ann, "Deploying at noon")
    move_clock(14h + 50m)
    edit_check_in(ann, "Deploy is off")
    monday = ann.send(Server.today.mine()).check_in else panic("she has checked in")

    move_clock(15m)
    change = Edit.of(monday.notes, Notes { for_team: "Deployed", for_lead: "" })
    expect ann.send(Server.check_ins.amend(monday.date, change)) fails e
      and e.message.starts_with("That day is over")

    move_clock(5m)
    expect said_on(bo, "/team") == "Deploy is off | Edited 20 minutes ago"
    check_in(ann, "Trying again")
    expect said_on(ann, "/") == "Trying again" and said_to(bo) == "Trying again"
    expect said_on(bo, "/journal?date=2027-03-01") == "Deploy is off | Edited 20 minutes ago"
  })
}

// In Honolulu it's still Sunday.
test "an edit of an earlier check-in doesn't bring it back to Team" {
  play(() => {
    (ann, bo) = (joined_in("UTC", "Ann"), joined("Bo"))
    check_in(ann, "Flying today")
    ann.send(Server.account.set_zone("Pacific/Honolulu"))
    move_clock(10m)
    check_in(ann, "Landed")
    ann.send(Server.account.set_zone("UTC"))
    move_clock(10m)
    edit_check_in(ann, "Flew today")
    expect said_on(bo, "/team") == "Landed"
  })
}

test "of two devices that edit at once, one is saved, and a stale try leaves its time alone" {
  play_without_page(() => {
    ann = joined("Ann")
    check_in(ann, "First")
    posted = ann.send(Server.today.mine()).check_in else panic("she has checked in")
    notes = List.filled_by(2, i => Notes { for_team: "Device {i}", for_lead: "" })
    edits = notes.map(typed => Server.check_ins.amend(posted.date, Edit.of(posted.notes, typed)))
    move_clock(30m)
    replies = simulate(only: [], () => tasks.map_index(2, i => ann.post_call(edits[i])))
    expect replies.count(reply => reply.status() == 200) == 1

    winner = if replies[0].status() == 200 { 0 } else { 1 }
    edited = ann.send(Server.today.mine()).check_in else panic("she has checked in")
    expect edited.notes == notes[winner] and edited.at == posted.at
    expect edited.edited_at is some(at) and 30m <= at - posted.at < 31m

    move_clock(30m)
    expect ann.send(edits[1 - winner]) fails e and e.code == "changed_elsewhere"
    expect ann.send(Server.today.mine()).check_in == edited
  })
}

// ## The note for the lead

test "an edit of just the note for the lead is shown to its readers, and to nobody else" {
  (was, now) = each(("", "Stuck"), ("Tired", "Stuck"), ("Tired", ""))
  play(() => {
    (ann, bo, lee) = (joined("Ann"), joined("Bo"), joined("Lee", :lead))
    check_in(ann, "Fine", was)
    move_clock(30m)
    edit_check_in(ann, "Fine", now)
    move_clock(5m)
    edit_check_in(ann, "Fine", now)
    expect said_to(bo) == "Fine"
    notes = if now.is_empty() { "Fine" } else { "Fine | Stuck" }
    for shown in [said_on(ann, "/"), said_to(lee)] {
      expect shown == "{notes} | Edited 5 minutes ago"
    }
  })
}

test "each reader is shown the latest edit of what they can read" {
  play(() => {
    (ann, bo, lee) = (joined("Ann"), joined("Bo"), joined("Lee", :lead))
    check_in(ann, "Fine", "Tired")
    edit_check_in(ann, "Out at 3", "Tired")
    move_clock(10m)
    edit_check_in(ann, "Out at 3", "Stuck")
    move_clock(5m)
    expect said_to(bo) == "Out at 3 | Edited 15 minutes ago"
    expect said_to(lee) == "Out at 3 | Stuck | Edited 5 minutes ago"
    expect said_to(joined("Di", :lead)) == "Out at 3 | Edited 15 minutes ago"

    edit_check_in(ann, "Out at 4", "Stuck")
    move_clock(2m)
    expect said_to(bo) == "Out at 4 | Edited 2 minutes ago"
    expect said_to(lee) == "Out at 4 | Stuck | Edited 2 minutes ago"
  })
}

test "clearing a note for the lead doesn't tell a newer lead that there was one" {
  cleared = each("", " \n")
  play(() => {
    (ann, (bo, bo_id), lee) = (joined("Ann"), joined_with_id("Bo"), joined("Lee", :lead))
    check_in(ann, "Fine", "Bo is hard to reach")
    signed_in("admin").send(Server.people.set_role(bo_id, :lead, :member))
    edit_check_in(ann, "Fine", cleared)
    move_clock(5m)
    expect said_to(bo) == "Fine" and said_to(lee) == "Fine | Edited 5 minutes ago"

    edit_check_in(ann, "Fine", "All well")
    move_clock(2m)
    expect said_to(bo) == "Fine | All well | Edited 2 minutes ago"
    edit_check_in(ann, "Fine", cleared)
    move_clock(3m)
    expect said_to(bo) == "Fine | Edited 3 minutes ago"
  })
}
