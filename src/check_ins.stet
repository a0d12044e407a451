// The few words that each member writes once a day.
import calls { Edit }
import time { Date }
import server/backend { Now, User }
import server/private_rows { Private }
import ./access
import ./calendar
import ./state { CheckIn, CheckInKey, LeadEdit, LeadNote, Note, State }

// Either note may be blank.
pub data Notes { for_team: Note, for_lead: Note }

// `edited_at` is the time of the latest edit to what the reader may see.
pub data Posted { date: Date, at: Moment, notes: Notes, edited_at: Moment? }

// Someone's check-in for one day, with what the user may see of it.
pub fn find(db: State, user: User, person_id: Str, date: Date) -> Posted? {
  saved = try access.check_in(db, user, (person_id, date))
  lead_note = db.lead_notes.get((person_id, date))
  Posted {
    date,
    at: saved.at,
    notes: Notes { for_team: saved.note, for_lead: access.lead_note(db, user, lead_note) },
    edited_at: access.lead_note_edited_at(db, user, lead_note) else saved.edited_at,
  }
}

// Their latest check-in since the start of their previous working day.
pub fn recent(db: State, user: User, person_id: Str, today: Date) -> Posted? {
  find(db, user, person_id, try latest_date(db, user, person_id, today))
}

// After a move west, the one that was written last may be dated after today, or before another.
fn latest_date(db: State, user: User, person_id: Str, today: Date) -> Date? {
  rows = access.check_ins_since(db, user, person_id, calendar.previous_working_day(today))
  ((_, date), _) = try rows.max_by(((_, saved)) => saved.at)
  date
}

// The page sends no date, so a check-in that's begun before midnight isn't refused after it.
export mutation post(user: User, edit db: State, now: Now, notes: Notes) {
  spec today = (old db).today_for(user.id, now)
  claim succeeds == ((old db.check_ins).row((user.id, today)) is none)
  claim if succeeds { is_saved(db, old db, (user.id, today), notes, now) }
  claim if succeeds {
    every reader: User { find(db, reader, user.id, today)?.edited_at is none }
  }

  key: CheckInKey = (user.id, db.today_for(user.id, now))
  if db.check_ins.has(key) {
    fail calls.invalid("You've already checked in today. You can edit what you wrote.")
  }

  db.check_ins.put(key, CheckIn { note: notes.for_team, at: now })
  save_for_lead(edit db, key, notes.for_lead, none)
}

export mutation amend(
  user: User,
  edit db: State,
  now: Now,
  date: Date,
  change: Edit<Notes>,
) -> Notes {
  // An edit of just the note for the lead leaves no trace for the team.
  claim if succeeds and (old db.check_ins).row((user.id, date)) is some(was) {
    if result.for_team == was.note { db.check_ins.row((user.id, date)) == was }
  }

  // It keeps its time.
  claim if succeeds {
    (old db.check_ins).row((user.id, date)) is some(was)
      and is_saved(db, old db, (user.id, date), result, was.at)
  }

  // It saves what was typed.
  claim if succeeds {
    find(old db, user, user.id, date) is some(was) and result == change.over(was.notes)
  }

  // No reader misses a change, or is shown an edit of something that they can't see.
  claim if succeeds and has_sound_lead_note(old db, (user.id, date)) {
    every reader: User {
      find(old db, reader, user.id, date) is some(was)
        and find(db, reader, user.id, date) is some(shown)
        and shown.follows(was, now)
    }
  }

  posted = find(db, user, user.id, date) else fail calls.not_found("You didn't check in that day.")
  if date < db.today_for(user.id, now) {
    fail calls.invalid("That day is over, so its check-in can't be changed.")
  }

  notes = change.over(posted.notes)
  key: CheckInKey = (user.id, date)
  if notes.for_team != posted.notes.for_team {
    db.check_ins.put(key, CheckIn { note: notes.for_team, at: posted.at, edited_at: now })
    save_for_lead(edit db, key, notes.for_lead, none)
  } else {
    last_edit = last_edit_after(db, key, notes.for_lead, now)
    save_for_lead(edit db, key, notes.for_lead, last_edit)
  }

  notes
}

// What a note for the lead records once it's saved as `for_lead`, with no other change.
fn last_edit_after(db: State, key: CheckInKey, for_lead: Note, now: Moment) -> LeadEdit? {
  was = db.lead_notes.get(key) else LeadNote { text: Private<Note>(key.0, ""), promotions: 0 }
  if was.text == Private(key.0, for_lead) { return was.last_edit }

  // A mark with no note would tell a newer lead that there had been one.
  LeadEdit { at: now, promotions: if for_lead.is_blank() { was.promotions } else { db.promotions } }
}

// Whether this may be what someone reads after a save at `now`, if they read `was` before it. One
// blank note for the lead looks like another.
spec fn Posted.follows(self, was: Posted, now: Moment) -> Bool {
  if @notes == was.notes { return self == was }
  looks_the_same = @notes.for_team == was.notes.for_team
    and @notes.for_lead.is_blank()
    and was.notes.for_lead.is_blank()
  @date == was.date and @at == was.at and (looks_the_same or @edited_at == now)
}

// The store's rules only let a note for the lead be saved like this.
spec fn has_sound_lead_note(db: State, key: CheckInKey) -> Bool {
  note = db.lead_notes.row(key) else return true
  note.text.owner == key.0 and note.promotions <= db.promotions
}

// Whether the check-in has been saved, with the note for the lead in its own table and nowhere
// else.
spec fn is_saved(after: State, before: State, key: CheckInKey, notes: Notes, at: Moment) -> Bool {
  after.check_ins.row(key)?.note == notes.for_team
    and after.check_ins.row(key)?.at == at
    and after.lead_notes.row(key)?.text == Private(key.0, notes.for_lead)
    and after.check_ins.differs_only_at(before.check_ins, key)
    and after.lead_notes.differs_only_at(before.lead_notes, key)
    and identical(after, State {
      ..before,
      check_ins: after.check_ins,
      lead_notes: after.lead_notes,
    })
}

fn save_for_lead(edit db: State, key: CheckInKey, for_lead: Note, last_edit: LeadEdit?) {
  text = Private(key.0, for_lead)
  promotions = match db.lead_notes.get(key) {
    some(was) if was.text == text => was.promotions
    else => db.promotions
  }

  db.lead_notes.put(key, LeadNote { text, promotions, last_edit })
}
