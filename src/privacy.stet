// Proves that a note for the lead makes no difference to what a colleague is sent. Nothing calls
// this code. Add a function for each new query that a member may call.
import time { Date }
import server/backend { Now, User }
import server/private_rows { Private }
import ./account
import ./check_ins
import ./journal
import ./state { CheckInKey, Note, State }
import ./team
import ./today
import ./waits

// Adds or replaces a note for the lead, or with none, removes it.
pub data NoteChange { key: CheckInKey, note: Note? }

// This doesn't ask access.stet or roles.stet, or a slip there would change the rule with the code.
fn NoteChange.is_hidden_from(self, db: State, user: User) -> Bool {
  user.role == 0 and @key.0 != user.id and db.lead_notes.get(@key)?.owner != user.id
}

fn NoteChange.apply(self, edit db: State) {
  match @note {
    some(note) => db.lead_notes.put(@key, Private(@key.0, note))
    none => db.lead_notes.remove(@key)
  }
}

// A refusal can give a secret away too.
type Reply<T, E> = answered(T) | refused(E)

fn reply_to<T, E>(call: fn() -> T fails E) -> Reply<T, E> {
  :answered(call() catch refusal { return :refused(refusal) })
}

pub fn today_hides_it(edit db: State, user: User, now: Now, change: NoteChange) -> ProofOnly<Bool>
    fails nothing {
  claim result

  if not change.is_hidden_from(db, user) { return proof_only(true) }
  before = reply_to(() => today.mine(user, db, now))
  change.apply(edit db)
  after = reply_to(() => today.mine(user, db, now))
  proof_only(identical(before, after))
}

pub fn team_hides_it(edit db: State, user: User, now: Now, change: NoteChange) -> ProofOnly<Bool>
    fails nothing {
  claim result

  if not change.is_hidden_from(db, user) { return proof_only(true) }
  before = reply_to(() => team.everyone(user, db, now))
  change.apply(edit db)
  after = reply_to(() => team.everyone(user, db, now))
  proof_only(identical(before, after))
}

pub fn journal_hides_it(
  edit db: State,
  user: User,
  now: Now,
  date: Date?,
  change: NoteChange,
) -> ProofOnly<Bool> fails nothing {
  claim result

  if not change.is_hidden_from(db, user) { return proof_only(true) }
  before = reply_to(() => journal.day(user, db, now, date))
  change.apply(edit db)
  after = reply_to(() => journal.day(user, db, now, date))
  proof_only(identical(before, after))
}

pub fn choices_hide_it(edit db: State, user: User, now: Now, change: NoteChange) -> ProofOnly<Bool>
    fails nothing {
  claim result

  if not change.is_hidden_from(db, user) { return proof_only(true) }
  before = reply_to(() => waits.choices(user, db, now))
  change.apply(edit db)
  after = reply_to(() => waits.choices(user, db, now))
  proof_only(identical(before, after))
}

pub fn account_hides_it(edit db: State, user: User, change: NoteChange) -> ProofOnly<Bool>
    fails nothing {
  claim result

  if not change.is_hidden_from(db, user) { return proof_only(true) }
  before = reply_to(() => account.me(user, db))
  change.apply(edit db)
  after = reply_to(() => account.me(user, db))
  proof_only(identical(before, after))
}
