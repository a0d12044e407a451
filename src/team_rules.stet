// The rules of NOTES.md that are about saved data. Each compares the State before a change with the
// State after it, and `user_id` is whoever made the change.
import server/members { Members }
import server/private_rows { Private }
import ./names
import ./roles { Role }
import ./state {
  CheckInKey, HandoverKey, Item, Note, State, Title, WaitKey, max_open_items, max_waits,
}

pub fn only_own_details(before: State, after: State, user_id: Str) -> Bool {
  after.people.all_changes(before.people, (id, _, _) => id == user_id)
}

pub fn only_own_time_away(before: State, after: State, user_id: Str) -> Bool {
  after.time_away.all_changes(before.time_away, (id, _, _) => id == user_id)
}

// Two people may have been saved with one name before this was a rule, and they can keep it.
pub fn new_names_are_free(before: State, after: State) -> Bool {
  after.people.all_changes(before.people, (id, old_person, new_person) => {
    person = new_person else return true
    key = names.key_of(person.name)
    if old_person is some(was) and names.key_of(was.name) == key { return true }
    after.people.all()
      .to_list()
      .all(((other_id, other)) => other_id == id or names.key_of(other.name) != key)
  })
}

// This reads the whole team, since an account can be disabled without any row's changing.
pub fn leavers_are_disabled(after: State, accounts: Members) -> Bool {
  after.people.all()
    .to_list()
    .all(((id, person)) => { person.has_left == (accounts.get(id)?.disabled == true) })
}

pub fn standings_follow_roles(after: State, accounts: Members) -> Bool {
  accounts.new_roles().all(given => {
    person = after.people.get(given.id) else return true
    (person.standing is :member) == (given.role == Role.member.rank())
  })
}

// Whoever gets a new standing is outside every note that has been written so far.
pub fn promotions_are_new(before: State, after: State) -> Bool {
  after.promotions >= before.promotions
    and after.people.all_new_values(
      before.people,
      person => person.standing,
      standing => match standing {
        :member => true
        :promoted(number) => before.promotions < number <= after.promotions
        :original => false
      },
    )
}

// ## Items

pub fn only_own_items(before: State, after: State, user_id: Str) -> Bool {
  edits_are_own = after.items.all_changes(before.items, (_, old_item, new_item) => {
    was = old_item else return true
    was.owner_id == user_id
      or new_item == Item { ..was, owner_id: user_id }  // handovers_are_accepted says when.
      or (after.people.get(was.owner_id)?.has_left == true and is_only_dropped(was, new_item))
  })

  edits_are_own
    and after.items.all_new_values(before.items, item => item.owner_id, id => id == user_id)
}

fn is_only_dropped(was: Item, item: Item?) -> Bool {
  was.ending is none and item?.ending?.outcome == :dropped and item?.title == was.title
}

pub fn only_owners_finish(before: State, after: State, user_id: Str) -> Bool {
  after.items.all_new_values(
    before.items,
    item => (item.ending?.outcome, item.owner_id),
    ((outcome, owner_id)) => outcome != :finished or owner_id == user_id,
  )
}

pub fn causes_are_true(before: State, after: State, user_id: Str) -> Bool {
  after.items.all_new_values(
    before.items,
    item => (item.ending?.is_by_disabling, item.owner_id),
    ((is_by_disabling, owner_id)) => match is_by_disabling {
      some(true) => after.people.get(owner_id)?.has_left == true
      some(false) => owner_id == user_id
      none => true
    },
  )
}

pub fn items_last(before: State, after: State) -> Bool {
  after.items.all_changes(before.items, (_, old_item, new_item) => {
    was = old_item else return true
    new_item is some(item) and item.planned_on == was.planned_on
  })
}

pub fn new_items_fit(before: State, after: State) -> Bool {
  after.items.all_new_values(
    before.items,
    item => (item.ending is none, item.owner_id),
    ((is_open, owner_id)) => not is_open or after.count_open_items(owner_id) <= max_open_items,
  )
}

pub fn open_items_have_owners(before: State, after: State) -> Bool {
  after.items.all_new_values(
    before.items,
    item => (item.ending is none, item.owner_id),
    ((is_open, owner_id)) => not is_open or after.is_on_team(owner_id),
  )
}

pub fn leavers_have_no_open_items(before: State, after: State) -> Bool {
  after.people.all_changes(before.people, (id, _, _) => {
    is_leaving = before.is_on_team(id) and not after.is_on_team(id)
    not (is_leaving and after.owns_open_items(id))
  })
}

// ## Waits

fn owner_of(db: State, item_id: Str) -> Text? { db.items.get(item_id)?.owner_id }

fn are_open(db: State, key: WaitKey) -> Bool { db.is_open(key.0) and db.is_open(key.1) }

pub fn only_own_waits(before: State, after: State, user_id: Str) -> Bool {
  after.waits.all_changes(before.waits, (key, old_wait, new_wait) => {
    new_wait is none
      or new_wait?.since == old_wait?.since
      or (owner_of(after, key.0) == user_id and owner_of(after, key.1) != user_id)
  })
}

pub fn new_waits_fit(before: State, after: State) -> Bool {
  handed_over_fit = after.items.all_changes(before.items, (id, old_item, new_item) => {
    item = new_item else return true
    not has_changed_hands(old_item, new_item)
      or after.waits.count_under(id) == 0
      or after.count_waits(item.owner_id) <= max_waits
  })

  handed_over_fit and after.waits.all_changes(before.waits, (key, old_wait, _) => {
    old_wait is not none
      or (owner_of(after, key.0) is some(id) and after.count_waits(id) <= max_waits)
  })
}

pub fn waits_last(before: State, after: State, user_id: Str) -> Bool {
  after.waits.all_changes(before.waits, (key, _, new_wait) => {
    new_wait is not none or owner_of(after, key.0) == user_id or not are_open(after, key)
  })
}

fn has_just_ended(before: State, after: State, id: Str) -> Bool {
  before.is_open(id) and not after.is_open(id)
}

// A wait that's cleared, and not just taken off, leaves a notice, unless the waiting item has ended
// too. Only its reader can remove a notice.
pub fn waiters_are_told(before: State, after: State, user_id: Str) -> Bool {
  leaves_notices = after.waits.all_changes(before.waits, (key, _, new_wait) => {
    new_wait is not none
      or (owner_of(after, key.0) == user_id and not has_just_ended(before, after, key.1))
      or not after.is_open(key.0)
      or after.notices.has(key)
  })

  leaves_notices and after.notices.all_changes(before.notices, (key, _, new_notice) => {
    new_notice is not none or owner_of(after, key.0) == user_id
  })
}

pub fn notices_are_true(before: State, after: State) -> Bool {
  after.notices.all_changes(before.notices, (key, _, new_notice) => {
    new_notice is none or (before.waits.has(key) and has_just_ended(before, after, key.1))
  })
}

fn known_wording(db: State, key: WaitKey) -> Title? {
  db.waits.get(key)?.known_as else db.items.get(key.1)?.title
}

// The wording that a waiter knows outlasts a rewording, anyone else's change, and the item's end.
pub fn known_wordings_last(before: State, after: State, user_id: Str) -> Bool {
  are_saved = after.items.all_changes(before.items, (id, old_item, new_item) => {
    old_item is none
      or old_item?.title == new_item?.title
      or after.waits.all()
        .keys()
        .all(key => key.1 != id or after.waits.get(key)?.known_as is not none)
  })

  are_kept = after.waits.all_changes(before.waits, (key, _, new_wait) => {
    new_wait is none
      or owner_of(after, key.0) == user_id
      or new_wait?.known_as == known_wording(before, key)
  })

  are_passed_on = after.notices.all_changes(before.notices, (key, _, new_notice) => {
    new_notice is none or new_notice?.known_as == known_wording(before, key)
  })

  are_saved and are_kept and are_passed_on
}

pub fn new_waits_join_open_items(before: State, after: State) -> Bool {
  after.waits.all_changes(
    before.waits,
    (key, old_wait, _) => old_wait is not none or are_open(after, key),
  )
}

pub fn ended_items_have_no_waits(before: State, after: State) -> Bool {
  waits = after.waits.all().keys()
  after.items.all_changes(before.items, (id, _, _) => {
    after.is_open(id) or waits.all(key => key.0 != id and key.1 != id)
  })
}

// ## Offers

fn is_away(db: State, person_id: Str, now: Moment) -> Bool {
  db.away_through(person_id, now) is not none
}

pub fn offers_are_allowed(
  before: State,
  after: State,
  user_id: Str,
  rank: Int,
  now: Moment,
) -> Bool {
  after.offers.all_changes(before.offers, (id, _, new_offer) => {
    offer = new_offer else return true
    owner_id = owner_of(after, id) else return false
    after.is_open(id)
      and after.is_on_team(offer.to_id)
      and offer.to_id != owner_id
      and offer.by_id == user_id
      and (owner_id == user_id or (rank >= Role.lead.rank() and is_away(after, owner_id, now)))
  })
}

pub fn offers_last(before: State, after: State, user_id: Str) -> Bool {
  after.offers.all_changes(before.offers, (id, old_offer, new_offer) => {
    was = old_offer else return true
    new_offer is not none
      or owner_of(before, id) == user_id
      or was.by_id == user_id
      or was.to_id == user_id
      or not (after.is_open(id) and after.is_on_team(was.to_id))
  })
}

// An owner who leaves has no open items, so this covers their offers too.
pub fn offers_end(before: State, after: State) -> Bool {
  end_with_items = after.items.all_changes(
    before.items,
    (id, _, _) => after.is_open(id) or not after.offers.has(id),
  )

  end_with_items and after.people.all_changes(before.people, (id, _, new_person) => {
    has_just_left = before.is_on_team(id) and new_person?.has_left == true
    not has_just_left
      or after.offers.all().keys().all(item_id => after.offers.get(item_id)?.to_id != id)
  })
}

// Time alone can't make someone away again once they're back, but a new period or zone can. So
// such a change only keeps others' offers of their items if they're away both before and after it.
pub fn offers_end_on_return(before: State, after: State, now: Moment) -> Bool {
  for_periods = after.time_away.all_changes(
    before.time_away,
    (id, _, _) => restores_none(before, after, id, now),
  )

  for_periods and after.people.all_changes(before.people, (id, old_person, new_person) => {
    new_person is none
      or new_person?.zone == old_person?.zone
      or restores_none(before, after, id, now)
  })
}

fn restores_none(before: State, after: State, owner_id: Str, now: Moment) -> Bool {
  (is_away(before, owner_id, now) and is_away(after, owner_id, now))
    or after.offers.all().keys().all(id => {
      after.offers.get(id)?.by_id == owner_id or owner_of(after, id) != owner_id
    })
}

pub fn only_own_answers(before: State, after: State, user_id: Str) -> Bool {
  after.answers.all_changes(before.answers, (key, old_answer, new_answer) => match new_answer {
    some(answer) => old_answer is none and answer.to_id == user_id
    none => key.0 == user_id
  })
}

// ## Handovers

fn has_changed_hands(old_item: Item?, new_item: Item?) -> Bool {
  old_item is some(was) and new_item is some(item) and item.owner_id != was.owner_id
}

// That uses the offer up, and changes no wait and no notice.
pub fn handovers_are_accepted(before: State, after: State, user_id: Str, now: Moment) -> Bool {
  after.items.all_changes(before.items, (id, old_item, new_item) => {
    if not has_changed_hands(old_item, new_item) { return true }
    before.is_open(id)
      and after.is_open(id)
      and before.standing_offer(id, now)?.to_id == user_id
      and new_item?.owner_id == user_id
      and not after.offers.has(id)
      and after.waits.all_changes(before.waits, (_, _, _) => false)
      and after.notices.all_changes(before.notices, (_, _, _) => false)
  })
}

pub fn handovers_are_recorded(before: State, after: State, now: Moment) -> Bool {
  are_recorded = after.items.all_changes(before.items, (id, old_item, new_item) => {
    key: HandoverKey = (id, before.handovers.count_under(id))
    not has_changed_hands(old_item, new_item)
      or (after.handovers.has(key) and not before.handovers.has(key))
  })

  are_recorded and after.handovers.all_changes(before.handovers, (key, old_row, new_row) => {
    handover = new_row else return false
    old_row is none
      and handover.from_id != handover.to_id
      and handover.from_id == owner_of(before, key.0)
      and handover.to_id == owner_of(after, key.0)
      and handover.from_date == before.today_for(handover.from_id, now)
      and handover.to_date == before.today_for(handover.to_id, now)
  })
}

// Nobody is told of a handover that they weren't waiting through, and only its reader can remove
// the notice.
pub fn handovers_are_announced(before: State, after: State, user_id: Str) -> Bool {
  all_are_told = after.items.all_changes(before.items, (id, old_item, new_item) => {
    number = before.handovers.count_under(id)
    not has_changed_hands(old_item, new_item) or after.waits.all().keys().all(key => {
      key.1 != id
        or owner_of(after, key.0) == new_item?.owner_id
        or after.handover_notices.has((key.0, id, number))
    })
  })

  all_are_told
    and after.handover_notices.all_changes(before.handover_notices, (key, _, new_notice) => {
      if new_notice is none { return owner_of(after, key.0) == user_id }
      before.waits.has((key.0, key.1))
        and after.handovers.has((key.1, key.2))
        and not before.handovers.has((key.1, key.2))
    })
}

// ## Check-ins

pub fn only_own_check_ins(before: State, after: State, user_id: Str) -> Bool {
  after.check_ins.all_changes(before.check_ins, (key, _, _) => key.0 == user_id)
    and after.lead_notes.all_changes(before.lead_notes, (key, _, _) => key.0 == user_id)
    and after.lead_notes.all_new_values(
      before.lead_notes,
      note => note.text.owner,
      id => id == user_id,
    )
}

pub fn notes_keep_their_readers(before: State, after: State) -> Bool {
  after.lead_notes.all_changes(before.lead_notes, (_, old_note, new_note) => {
    note = new_note else return true
    if old_note is some(was) and was.text == note.text { return note.promotions == was.promotions }
    note.promotions == before.promotions
  })
}

pub fn check_ins_last(before: State, after: State) -> Bool {
  after.check_ins.all_changes(before.check_ins, (_, old_check_in, new_check_in) => {
    was = old_check_in else return true
    new_check_in?.at == was.at
  })
}

pub fn edits_are_recorded(before: State, after: State, now: Moment) -> Bool {
  after.check_ins.all_changes(
    before.check_ins,
    (key, _, _) => has_true_marks(before, after, key, now),
  )
    and after.lead_notes.all_changes(
      before.lead_notes,
      (key, _, _) => has_true_marks(before, after, key, now),
    )
}

// An edit of just the note for the lead is recorded with that note, where the team can't see it.
fn has_true_marks(before: State, after: State, key: CheckInKey, now: Moment) -> Bool {
  edited_at = after.check_ins.get(key)?.edited_at
  last_edit = after.lead_notes.get(key)?.last_edit
  was = before.check_ins.get(key) else return edited_at is none and last_edit is none
  if after.check_ins.get(key)?.note != was.note { return edited_at == now and last_edit is none }
  if edited_at != was.edited_at { return false }
  if text_for_lead(after, key) != text_for_lead(before, key) { return last_edit?.at == now }
  last_edit == before.lead_notes.get(key)?.last_edit
}

fn text_for_lead(db: State, key: CheckInKey) -> Private<Note> {
  db.lead_notes.get(key)?.text else Private<Note>(key.0, "")
}
