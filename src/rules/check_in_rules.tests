import ../state { CheckIn, LeadEdit, LeadNote }
import ./changes { broken_rule, day, is_allowed, midnight, request_by }

const noon = midnight + 12h

// Ann checked in at 9, edited her note for the team at 10, and edited her note for the lead at 11.
fn checked_in() -> State {
  var db = State {}
  db.check_ins.put(("ann", day), CheckIn { note: "Fine", at: noon - 3h, edited_at: noon - 2h })
  put_lead_note(edit db, "Tired", noon - 1h)
  db
}

fn put_lead_note(edit db: State, text: Note, edited_at: Moment?) {
  last_edit = edited_at.map(at => LeadEdit { at, promotions: 0 })
  db.lead_notes.put(("ann", day), LeadNote { text: Private("ann", text), promotions: 0, last_edit })
}

test "only its author can write a check-in" {
  check_in = CheckIn { note: "Hello", at: Moment.epoch() }
  expect is_allowed("ann", current => current.check_ins.put(("ann", day), check_in))
  expect not is_allowed("bo", current => current.check_ins.put(("ann", day), check_in))

  (author_id, reader_id) = (each("ann", "bo"), each("ann", "bo"))
  note = LeadNote { text: Private<Note>(reader_id, "Help"), promotions: 0 }
  expect is_allowed("ann", current => current.lead_notes.put((author_id, day), note))
    == (author_id == "ann" and reader_id == "ann")
}

test "a check-in keeps its day and its time" {
  is_removed = each(true, false)
  broken = broken_rule(checked_in(), request_by("ann", at: noon), current => {
    if is_removed {
      current.check_ins.remove(("ann", day))
    } else {
      _ = current.check_ins.update(("ann", day), check_in => { check_in.at = noon })
    }
  })

  expect broken == "a check-in keeps its day and its time"
}

test "a note for the lead gains readers just when its text changes" {
  var before = State { promotions: 2 }
  before.lead_notes.put(("ann", day), LeadNote {
    text: Private<Note>("ann", "Help"),
    promotions: 1,
  })

  (is_changed, promotions) = (each(false, true), each(0..4))
  text = Private<Note>("ann", if is_changed { "Fine" } else { "Help" })
  broken = broken_rule(before, request_by("ann"), current => {
    current.lead_notes.put(("ann", day), LeadNote { text, promotions })
  })

  expect (broken is none) == (promotions == (if is_changed { 2 } else { 1 }))
}

test "a new check-in isn't marked as edited" {
  (team_mark, lead_mark) = (each(none, some(noon)), each(none, some(noon)))
  is_saved = is_allowed("ann", current => {
    current.check_ins.put(("ann", day), CheckIn { note: "Fine", at: noon, edited_at: team_mark })
    put_lead_note(edit current, "Tired", lead_mark)
  })

  expect is_saved == (team_mark is none and lead_mark is none)
}

test "an edit of a check-in is recorded just when a note changes" {
  (note, for_lead, marks): (Note, Note, (Moment?, Moment?)) = each(
    ("Fine", "Tired", (some(noon - 2h), some(noon - 1h))),
    ("Fine", "Stuck", (some(noon - 2h), some(noon))),
    ("Late", "Tired", (some(noon), none)),
    ("Late", "Stuck", (some(noon), none)),
  )

  team_mark = each(none, some(noon - 2h), some(noon))
  lead_mark = each(none, some(noon - 1h), some(noon))
  broken = broken_rule(checked_in(), request_by("ann", at: noon), current => {
    current.check_ins.put(("ann", day), CheckIn { note, at: noon - 3h, edited_at: team_mark })
    put_lead_note(edit current, for_lead, lead_mark)
  })

  expect (broken is none) == ((team_mark, lead_mark) == marks)
}
