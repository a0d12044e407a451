// The store's rules about check-ins, and their notes for the lead.
import server/private_rows { Private }
import server/saved_state { Tx }
import ../state { CheckInKey, Note, State }

pub fn check(before: State, after: State, edit tx: Tx) {
  own_check_ins = tx.keeps_rule(
    "only its author can write a check-in",
    only_own_check_ins(before, after, tx.user_id),
  )
  proved require own_check_ins

  check_ins_last =
    tx.keeps_rule("a check-in keeps its day and its time", check_ins_last(before, after))
  proved require check_ins_last

  readers = tx.keeps_rule(
    "a note for the lead gains readers just when its text changes",
    notes_keep_their_readers(before, after),
  )
  proved require readers

  edits = tx.keeps_rule(
    "an edit of a check-in is recorded just when a note changes",
    edits_are_recorded(before, after, tx.now),
  )
  proved require edits
}

fn only_own_check_ins(before: State, after: State, user_id: Str) -> Bool {
  after.check_ins.all_changes(before.check_ins, (key, _, _) => key.0 == user_id)
    and after.lead_notes.all_changes(before.lead_notes, (key, _, _) => key.0 == user_id)
    and after.lead_notes.all_new_values(
      before.lead_notes,
      note => note.text.owner,
      id => id == user_id,
    )
}

fn check_ins_last(before: State, after: State) -> Bool {
  after.check_ins.all_changes(before.check_ins, (_, old_check_in, new_check_in) => {
    was = old_check_in else return true
    new_check_in?.at == was.at
  })
}

fn notes_keep_their_readers(before: State, after: State) -> Bool {
  after.lead_notes.all_changes(before.lead_notes, (_, old_note, new_note) => {
    note = new_note else return true
    if old_note is some(was) and was.text == note.text { return note.promotions == was.promotions }
    note.promotions == before.promotions
  })
}

fn edits_are_recorded(before: State, after: State, now: Moment) -> Bool {
  after.check_ins.all_changes(
    before.check_ins,
    (key, _, _) => has_true_marks(before, after, key, now),
  )
    and after.lead_notes.all_changes(
      before.lead_notes,
      (key, _, _) => has_true_marks(before, after, key, now),
    )
}

// An edit of just the note for the lead is recorded with that note, where the team can't see it.
fn has_true_marks(before: State, after: State, key: CheckInKey, now: Moment) -> Bool {
  edited_at = after.check_ins.get(key)?.edited_at
  last_edit = after.lead_notes.get(key)?.last_edit
  was = before.check_ins.get(key) else return edited_at is none and last_edit is none
  if after.check_ins.get(key)?.note != was.note { return edited_at == now and last_edit is none }
  if edited_at != was.edited_at { return false }
  if text_for_lead(after, key) != text_for_lead(before, key) { return last_edit?.at == now }
  last_edit == before.lead_notes.get(key)?.last_edit
}

fn text_for_lead(db: State, key: CheckInKey) -> Private<Note> {
  db.lead_notes.get(key)?.text else Private<Note>(key.0, "")
}
