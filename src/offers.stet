// Offering an item to a colleague, and their answer.
import calls
import text_search
import time { Date }
import server/backend { Now, Tx, User }
import /share/bidi
import ./access
import ./account
import ./items
import ./news
import ./roles { Role }
import ./state { database, Answer, Handover, Item, ItemTable, Offer, OfferTable, State, Title }
import ./tables
import ./waits

// ## Making and withdrawing an offer

pub data Choice { key id: Text, name: Text, away_through: Date? }

// Everyone who can be offered an item that isn't theirs, by name.
export query choices(user: User, now: Now) -> List<Choice> {
  joined = database.members().list().items.filter(member => not member.invited)
  choices_among(database.state(), user, now, joined.map(member => copy member.id))
}

pub fn choices_among(db: State, user: User, now: Moment, joined_ids: [Text]) -> List<Choice> {
  access.teammates(db, user)
    .filter(((id, person)) => not person.has_left and joined_ids.has(id))
    .map(((id, person)) => Choice { id, name: person.name, away_through: db.away_through(id, now) })
    .sorted_by(choice => text_search.fold(choice.name))
}

// This replaces any offer that the item has.
export mutation make(user: User, edit db: State, edit tx: Tx, id: Text, to_id: Text) {
  spec has_joined = (old tx).members.get(to_id)?.invited == false
  claim succeeds == (has_joined and may_make(old db, user, id, to_id, tx.now))
  claim identical(db, State { ..old db, offers: db.offers })
    and db.offers.differs_only_at(old db.offers, id)
  claim if succeeds { db.offers.row(id) == Offer { to_id, by_id: user.id } }

  item = access.item_to_offer(db, user, id, tx.now)
  if to_id == item.owner_id { fail calls.invalid("An item can't be offered to its owner.") }
  if not db.is_on_team(to_id) or tx.members.get(to_id)?.invited != false {
    fail calls.invalid("An item can only be offered to someone who has joined and isn't disabled.")
  }

  db.offers.put(id, Offer { to_id, by_id: user.id })
}

spec fn may_make(db: State, user: User, id: Str, to_id: Str, now: Moment) -> Bool {
  item = db.items.row(id) else return false
  is_covering = user.role >= Role.lead.rank() and db.has_gone_away(item.owner_id, now)
  (item.owner_id == user.id or is_covering)
    and item.ending is none
    and db.has_teammate(to_id)
    and to_id != item.owner_id
}

// `to_id` is whom their screen showed, so a newer offer to someone else isn't withdrawn unseen.
export mutation withdraw(user: User, edit db: State, now: Now, id: Text, to_id: Text) {
  claim identical(db, State { ..old db, offers: db.offers })
    and db.offers.differs_only_at(old db.offers, id)
  claim if succeeds { db.offers.row(id) is none }
  claim succeeds
    == ((old db).has_standing_offer(id, now)
      and (old db.offers).row(id)?.to_id == to_id
      and not (old db).is_owner(to_id, id)
      and ((old db).is_owner(user.id, id) or (old db.offers).row(id)?.by_id == user.id))

  item = access.item(db, user, id)
  if item.owner_id == to_id {
    fail calls.invalid(
      "“{bidi.isolate(item.title)}” is already {bidi.isolate(account.name_of(db, to_id))}'s."
    )
  }

  access.check_may_withdraw(db, user, id, to_id, now)
  db.offers.remove(id)
}

// ## Answering one

// An offer as its colleague answers it. `shown` is the wording that their screen had.
type SeenOffer { item_id: Text, item: Item, offer: Offer, shown: Title }
  claim @item.title == @shown

// If the item has been reworded since, the refusal ends with `advice`.
fn seen_offer(db: State, user: User, id: Str, shown: Title, now: Moment, advice: Str) -> SeenOffer {
  offer = access.offer_to_answer(db, user, id, now)
  item = access.item(db, user, id)
  if item.title != shown {
    fail calls.invalid("It's been reworded to “{bidi.isolate(item.title)}”. {advice}")
  }

  SeenOffer { item_id: id, item, offer, shown }
}

// Changes are saved one at a time, so if the item or the offer ends at the same moment, whichever
// comes second finds the other done.
export mutation accept(user: User, edit db: State, edit tx: Tx, id: Text, shown: Title) {
  claim succeeds == may_accept(old db, user.id, id, shown, tx.now)
  claim db.items.differs_only_at(old db.items, id) and db.offers.differs_only_at(old db.offers, id)
  claim if succeeds {
    (old db.items).row(id) is some(was) and db.items.row(id) == Item { ..was, owner_id: user.id }
  }

  claim if succeeds { is_answered(db, old db, id, shown, is_accepted: true) }

  // No wait is lost or changed, and nor is any news of one.
  claim identical(db.waits, old db.waits) and identical(db.notices, old db.notices)

  seen = seen_offer(db, user, id, shown, tx.now, "Accept again if you still want it.")
  access.check_on_team(db, user)
  if seen.item.ending is not none or seen.item.owner_id == user.id {
    panic("the store's rules end an offer when its item ends or changes hands")
  }

  items.check_has_room(db, user.id)
  waits.check_has_room_for_item(db, user.id, id)
  answer(edit db, edit tx, seen, is_accepted: true)
  hand_over(edit db, id, seen.item, user.id, tx.now)
}

spec fn may_accept(db: State, person_id: Str, id: Str, shown: Str, now: Moment) -> Bool {
  waits_with_it = db.waits.entries()
    .count(((key, _)) => key.0 == id or db.items.row(key.0)?.owner_id == person_id)
  db.offers.row(id)?.to_id == person_id
    and db.has_standing_offer(id, now)
    and db.has_teammate(person_id)
    and db.items.row(id)?.title == shown
    and db.open_total(person_id) < 100
    and (db.waits.count_under(id) == 0 or waits_with_it <= 200)
}

fn hand_over(edit db: State, id: Str, item: Item, to_id: Str, now: Moment) {
  db.items.put(id, Item { ..item, owner_id: to_id })
  number = db.handovers.count_under(id)
  news.tell_of_handover(edit db, id, number, to_id)
  db.handovers.insert((id, number), Handover {
    from_id: item.owner_id,
    from_date: db.today_for(item.owner_id, now),
    to_id,
    to_date: db.today_for(to_id, now),
    at: now,
  })
}

export mutation decline(user: User, edit db: State, edit tx: Tx, id: Text, shown: Title) {
  claim succeeds
    == ((old db.offers).row(id)?.to_id == user.id
      and (old db).has_standing_offer(id, tx.now)
      and (old db.items).row(id)?.title == shown)
  claim identical(db, State { ..old db, offers: db.offers, answers: db.answers })
    and db.offers.differs_only_at(old db.offers, id)
  claim if succeeds { is_answered(db, old db, id, shown, is_accepted: false) }

  seen = seen_offer(db, user, id, shown, tx.now, "Decline again if you still don't want it.")
  answer(edit db, edit tx, seen, is_accepted: false)
}

// Ends the offer, and tells the item's owner and the offer's maker.
fn answer(edit db: State, edit tx: Tx, seen: SeenOffer, is_accepted: Bool) {
  SeenOffer { item_id, item, offer, .. } = seen
  db.offers.remove(item_id)
  answer_id = tx.new_id()
  given = Answer {
    title: item.title,
    owner_id: item.owner_id,
    to_id: offer.to_id,
    is_accepted,
    at: tx.now,
  }

  db.answers.insert((item.owner_id, answer_id), given)
  if offer.by_id != item.owner_id { db.answers.insert((offer.by_id, answer_id), given) }
}

spec fn is_answered(after: State, before: State, id: Str, shown: Str, is_accepted: Bool) -> Bool {
  item = before.items.row(id) else return false
  offer = before.offers.row(id) else return false
  after.offers.row(id) is none and any answer_id: Text {
    (before.answers.row((item.owner_id, answer_id)) is none)
      and after.answers.row((item.owner_id, answer_id)) is some(given)
      and after.answers.row((offer.by_id, answer_id)) == given
      and given.title == item.title
      and given.title == shown
      and given.to_id == offer.to_id
      and given.is_accepted == is_accepted
  }
}

export mutation dismiss_answer(user: User, edit db: State, id: Text) {
  claim db.answers.differs_only_at(old db.answers, (user.id, id))
    and db.answers.row((user.id, id)) is none

  db.answers.remove((user.id, id))
}

// ## Offers that end with no answer

// Makes a change to someone's period away or to their zone. Others' offers of their items end
// unless they're away both before and after it, so going away again restores none.
pub fn change_calendar(edit db: State, owner_id: Str, now: Moment, change: fn(edit State)) {
  was_away = db.away_through(owner_id, now) is not none
  change(edit db)
  if not was_away or db.away_through(owner_id, now) is none {
    end_those_by_others(edit db.offers, db.items, owner_id)
  }
}

fn end_those_by_others(edit offers: OfferTable, saved: ItemTable, owner_id: Str) {
  claim every id: Text {
    if saved.row(id)?.owner_id == owner_id and (old offers).row(id)?.by_id != owner_id {
      offers.row(id) is none
    } else {
      identical(offers.row(id), (old offers).row(id))
    }
  }

  ids = offers.all().keys().filter(id => {
    saved.get(id)?.owner_id == owner_id and offers.get(id)?.by_id != owner_id
  })

  tables.remove_all(edit offers, ids)
}

// Ends the offers to someone who has left, and those of their items.
pub fn end_for_leaver(edit offers: OfferTable, saved: ItemTable, leaver_id: Str) {
  claim every id: Text {
    if saved.row(id)?.owner_id == leaver_id or (old offers).row(id)?.to_id == leaver_id {
      offers.row(id) is none
    } else {
      identical(offers.row(id), (old offers).row(id))
    }
  }

  ids = offers.all().keys().filter(id => {
    saved.get(id)?.owner_id == leaver_id or offers.get(id)?.to_id == leaver_id
  })

  tables.remove_all(edit offers, ids)
}
