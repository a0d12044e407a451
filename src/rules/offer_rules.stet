// The store's rules about time away, offers and their answers.
import server/saved_state { Tx }
import ../roles { Role }
import ../state { State }
import ./terms { owner_of }

pub fn check(before: State, after: State, edit tx: Tx) {
  own_time_away = tx.keeps_rule(
    "nobody can change someone else's time away",
    only_own_time_away(before, after, tx.user_id),
  )
  proved require own_time_away

  own_offers = tx.keeps_rule(
    "an item is only offered to a colleague, by its owner or by a lead while they're away",
    offers_are_allowed(before, after, tx.user_id, tx.role, tx.now),
  )
  proved require own_offers

  // This is only checked, since it reads the accounts.
  tx.guard_rule(
    "nothing is offered to someone who hasn't joined",
    after.offers.all_new_values(
      before.offers,
      offer => offer.to_id,
      id => tx.members.get(id)?.invited != true,
    ),
  )

  offers_last =
    tx.keeps_rule("nobody else can take an offer away", offers_last(before, after, tx.user_id))
  proved require offers_last

  offers_end = tx.keeps_rule(
    "an offer ends with its item, or when its colleague leaves",
    offers_end(before, after),
  )
  proved require offers_end

  never_restored = tx.keeps_rule(
    "an offer of someone else's item doesn't outlast their return",
    offers_end_on_return(before, after, tx.now),
  )
  proved require never_restored

  own_answers = tx.keeps_rule(
    "an answer is only given in one's own name, and only removed by its reader",
    only_own_answers(before, after, tx.user_id),
  )
  proved require own_answers
}

fn only_own_time_away(before: State, after: State, user_id: Str) -> Bool {
  after.time_away.all_changes(before.time_away, (id, _, _) => id == user_id)
}

fn offers_are_allowed(before: State, after: State, user_id: Str, rank: Int, now: Moment) -> Bool {
  after.offers.all_changes(before.offers, (id, _, new_offer) => {
    offer = new_offer else return true
    owner_id = owner_of(after, id) else return false
    after.is_open(id)
      and after.is_on_team(offer.to_id)
      and offer.to_id != owner_id
      and offer.by_id == user_id
      and (owner_id == user_id or (rank >= Role.lead.rank() and is_away(after, owner_id, now)))
  })
}

fn is_away(db: State, person_id: Str, now: Moment) -> Bool {
  db.away_through(person_id, now) is not none
}

fn offers_last(before: State, after: State, user_id: Str) -> Bool {
  after.offers.all_changes(before.offers, (id, old_offer, new_offer) => {
    was = old_offer else return true
    new_offer is not none
      or owner_of(before, id) == user_id
      or was.by_id == user_id
      or was.to_id == user_id
      or not (after.is_open(id) and after.is_on_team(was.to_id))
  })
}

// An owner who leaves has no open items, so this covers their offers too.
fn offers_end(before: State, after: State) -> Bool {
  end_with_items = after.items.all_changes(
    before.items,
    (id, _, _) => after.is_open(id) or not after.offers.has(id),
  )

  end_with_items and after.people.all_changes(before.people, (id, _, new_person) => {
    has_just_left = before.is_on_team(id) and new_person?.has_left == true
    not has_just_left
      or after.offers.all().keys().all(item_id => after.offers.get(item_id)?.to_id != id)
  })
}

// Time alone can't make someone away again once they're back, but a new period or zone can. So
// such a change only keeps others' offers of their items if they're away both before and after it.
fn offers_end_on_return(before: State, after: State, now: Moment) -> Bool {
  for_periods = after.time_away.all_changes(
    before.time_away,
    (id, _, _) => restores_none(before, after, id, now),
  )

  for_periods and after.people.all_changes(before.people, (id, old_person, new_person) => {
    new_person is none
      or new_person?.zone == old_person?.zone
      or restores_none(before, after, id, now)
  })
}

fn restores_none(before: State, after: State, owner_id: Str, now: Moment) -> Bool {
  (is_away(before, owner_id, now) and is_away(after, owner_id, now))
    or after.offers.all().keys().all(id => {
      after.offers.get(id)?.by_id == owner_id or owner_of(after, id) != owner_id
    })
}

fn only_own_answers(before: State, after: State, user_id: Str) -> Bool {
  after.answers.all_changes(before.answers, (key, old_answer, new_answer) => match new_answer {
    some(answer) => old_answer is none and answer.to_id == user_id
    none => key.0 == user_id
  })
}
