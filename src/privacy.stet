// Proves that a note for the lead makes no difference to what a colleague is sent, even one who
// has since been promoted. Nothing calls this code. Add a function for each new query that a member
// may call, or that shows a check-in.
import time { Date }
import server/backend { Now, User }
import ./account
import ./check_ins
import ./journal
import ./offers
import ./state { CheckInKey, LeadNote, State }
import ./team
import ./today
import ./waits

// Adds or replaces a note for the lead, or with none, removes it.
pub data NoteChange { key: CheckInKey, note: LeadNote? }

// This doesn't ask access.stet or roles.stet, or a slip there would change the rule with the code.
fn is_outsider(db: State, user: User, stored: LeadNote?) -> Bool {
  note = stored else return true
  standing = db.people.get(user.id)?.standing
  came_later = standing is some(:promoted(number)) and number > note.promotions
  note.text.owner != user.id and (user.role == 0 or standing is some(:member) or came_later)
}

fn NoteChange.is_hidden_from(self, db: State, user: User) -> Bool {
  is_outsider(db, user, db.lead_notes.get(@key)) and is_outsider(db, user, @note)
}

fn NoteChange.apply(self, edit db: State) {
  match @note {
    some(note) => db.lead_notes.put(@key, note)
    none => db.lead_notes.remove(@key)
  }
}

// A refusal can give a secret away too.
type Reply<T, E> = answered(T) | refused(E)

fn reply_to<T, E>(call: fn() -> T fails E) -> Reply<T, E> {
  :answered(call() catch refusal { return :refused(refusal) })
}

pub fn today_hides_it(edit db: State, user: User, now: Now, change: NoteChange) -> ProofOnly<Bool>
    fails nothing {
  claim result

  if not change.is_hidden_from(db, user) { return proof_only(true) }
  before = reply_to(() => today.mine(user, db, now))
  change.apply(edit db)
  after = reply_to(() => today.mine(user, db, now))
  proof_only(identical(before, after))
}

pub fn team_hides_it(edit db: State, user: User, now: Now, change: NoteChange) -> ProofOnly<Bool>
    fails nothing {
  claim result

  if not change.is_hidden_from(db, user) { return proof_only(true) }
  before = reply_to(() => team.everyone(user, db, now))
  change.apply(edit db)
  after = reply_to(() => team.everyone(user, db, now))
  proof_only(identical(before, after))
}

pub fn journal_hides_it(
  edit db: State,
  user: User,
  now: Now,
  date: Date?,
  change: NoteChange,
) -> ProofOnly<Bool> fails nothing {
  claim result

  if not change.is_hidden_from(db, user) { return proof_only(true) }
  before = reply_to(() => journal.day(user, db, now, date))
  change.apply(edit db)
  after = reply_to(() => journal.day(user, db, now, date))
  proof_only(identical(before, after))
}

pub fn choices_hide_it(edit db: State, user: User, now: Now, change: NoteChange) -> ProofOnly<Bool>
    fails nothing {
  claim result

  if not change.is_hidden_from(db, user) { return proof_only(true) }
  before = reply_to(() => waits.choices(user, db, now))
  change.apply(edit db)
  after = reply_to(() => waits.choices(user, db, now))
  proof_only(identical(before, after))
}

pub fn colleagues_hide_it(
  edit db: State,
  user: User,
  now: Now,
  joined_ids: [Text],
  change: NoteChange,
) -> ProofOnly<Bool> fails nothing {
  claim result

  if not change.is_hidden_from(db, user) { return proof_only(true) }
  before = offers.choices_among(db, user, now, joined_ids)
  change.apply(edit db)
  after = offers.choices_among(db, user, now, joined_ids)
  proof_only(identical(before, after))
}

pub fn account_hides_it(edit db: State, user: User, change: NoteChange) -> ProofOnly<Bool>
    fails nothing {
  claim result

  if not change.is_hidden_from(db, user) { return proof_only(true) }
  before = reply_to(() => account.me(user, db))
  change.apply(edit db)
  after = reply_to(() => account.me(user, db))
  proof_only(identical(before, after))
}
