// Rows that an earlier release saved, and that no request can make now. So these tests call the
// exports directly.
import calls { CallError, Edit }
import time { Date }
import server/backend { fake_user }
import server/private_rows { Private }
import server/saved_state
import ./account
import ./check_ins { Notes, Posted }
import ./items
import ./offers
import ./state { CheckIn, Item, LeadNote, Note, Offer, Person, State, Wait }
import ./today
import ./waits

const now = Moment.epoch()

// Both are called Ann. One has 110 open items, each of which waits for two of the other's.
fn earlier_state() -> State {
  var db = State {}
  for owner_id in ["ann", "bo"] {
    db.people.insert(owner_id, Person { name: "Ann" })
    item = Item { owner_id, title: "API", planned_on: Date { year: 1970, month: 1, day: 1 } }
    for n in 0..110 { db.items.insert("{owner_id} {n}", item) }
  }

  for n in 0..220 {
    db.waits.insert(("ann {n / 2}", "bo {n % 2}"), Wait { since: now })
  }

  db
}

test "someone who is over both limits, and shares a name, can do everything else" {
  (before, ann) = (earlier_state(), fake_user("ann"))
  var db = copy before, tx = saved_state.fake_tx("ann", now, 0)
  _ = account.rename(ann, edit db, Edit.of("Ann", "ANN"))
  account.set_zone(ann, edit db, now, "Asia/Tokyo")
  _ = items.reword(ann, edit db, "ann 0", Edit.of("API", "Docs"))
  items.end(ann, edit db, now, "ann 1", :finished)
  waits.remove(ann, edit db, "ann 2", "bo 0")
  waits.add(ann, edit db, now, "ann 3", "bo 0")
  waits.dismiss_rewording(ann, edit db, "ann 4", "bo 0", "API")
  saved_state.run_rules(before, db, edit tx)
  expect tx.broken_rule is none and today.mine(ann, db, now).open.size == 109

  expect items.plan(ann, edit db, edit tx, "More") fails CallError(e)
    and e.message.contains("100 open items")
  expect items.reopen(ann, edit db, "ann 1") fails CallError(e)
    and e.message.contains("100 open items")
  expect waits.add(ann, edit db, now, "ann 2", "bo 0") fails CallError(e)
    and e.message.contains("200 waits")
}

test "someone who only has too many items can still wait" {
  before = earlier_state()
  var db = copy before, tx = saved_state.fake_tx("bo", now, 0)
  waits.add(fake_user("bo"), edit db, now, "bo 0", "ann 0")
  saved_state.run_rules(before, db, edit tx)
  expect tx.broken_rule is none
}

test "someone who only has too many waits can accept an item that has none" {
  var before = earlier_state()
  for n in 0..20 { before.items.remove("ann {109 - n}") }
  for n in 0..40 { before.waits.remove(("ann {109 - n / 2}", "bo {n % 2}")) }
  for n in 0..40 {
    before.waits.insert(("ann {n}", "bo 2"), Wait { since: now })
  }

  before.offers.insert("bo 3", Offer { to_id: "ann", by_id: "bo" })
  var db = copy before, tx = saved_state.fake_tx("ann", now, 0)
  offers.accept(fake_user("ann"), edit db, edit tx, "bo 3", "API")
  saved_state.run_rules(before, db, edit tx)
  expect tx.broken_rule is none and db.count_waits("ann") == 220
}

test "a check-in from before edits were recorded has no mark until it's next edited" {
  (ann, date) = (fake_user("ann"), time.date(now))
  notes = Notes { for_team: "Deploy is off", for_lead: "Tired" }
  var db = earlier_state()
  db.check_ins.insert(("ann", date), CheckIn { note: notes.for_team, at: now })
  db.lead_notes.insert(("ann", date), LeadNote {
    text: Private<Note>("ann", "Tired"),
    promotions: 0,
  })

  expect today.mine(ann, db, now + 1h).check_in == Posted { date, at: now, notes, edited_at: none }

  typed = each(Notes { ..notes, for_team: "Deploy is on" }, Notes { ..notes, for_lead: "" })
  _ = check_ins.amend(ann, edit db, now + 2h, date, Edit.of(notes, typed))
  expect today.mine(ann, db, now + 2h + 3m).check_in
    == Posted { date, at: now, notes: typed, edited_at: now + 2h }
}
