// Offering an item to a colleague.
import calls
import text_search
import time { Date }
import server/backend { Now, Tx, User }
import ./access
import ./state { database, Offer, OfferTable, State }

pub data Choice { key id: Text, name: Text, away_through: Date? }

// Everyone who can be offered an item that isn't theirs, by name.
export query choices(user: User, now: Now) -> List<Choice> {
  joined = database.members().list().items.filter(member => not member.invited)
  choices_among(database.state(), user, now, joined.map(member => copy member.id))
}

pub fn choices_among(db: State, user: User, now: Moment, joined_ids: [Text]) -> List<Choice> {
  access.teammates(db, user)
    .filter(((id, person)) => not person.has_left and joined_ids.has(id))
    .map(((id, person)) => Choice { id, name: person.name, away_through: db.away_through(id, now) })
    .sorted_by(choice => text_search.fold(choice.name))
}

// This replaces any offer that the item has.
export mutation make(user: User, edit db: State, edit tx: Tx, id: Text, to_id: Text) {
  claim identical(db, State { ..old db, offers: db.offers })
    and db.offers.differs_only_at(old db.offers, id)
  claim if succeeds { db.offers.row(id) == Offer { to_id, by_id: user.id } }

  item = access.own_open_item(db, user, id)
  if to_id == item.owner_id { fail calls.invalid("An item can't be offered to its owner.") }
  if not db.is_on_team(to_id) or tx.members.get(to_id)?.invited != false {
    fail calls.invalid("An item can only be offered to someone who has joined and isn't disabled.")
  }

  db.offers.put(id, Offer { to_id, by_id: user.id })
}

// `to_id` is whom their screen showed, so a newer offer to someone else isn't withdrawn unseen.
export mutation withdraw(user: User, edit db: State, id: Text, to_id: Text) {
  claim identical(db, State { ..old db, offers: db.offers })
    and db.offers.differs_only_at(old db.offers, id)
  claim if succeeds { db.offers.row(id) is none }

  item = access.item(db, user, id)
  offer = db.offers.get(id) else fail no_longer_stands()
  if offer.to_id != to_id { fail no_longer_stands() }
  if not access.may_withdraw(user, item.owner_id, offer.by_id) {
    fail calls.forbidden("Only its maker or the item's owner can withdraw that offer.")
  }

  db.offers.remove(id)
}

fn no_longer_stands() -> calls.CallError { calls.invalid("That offer no longer stands.") }

pub fn end_all_to(edit offers: OfferTable, leaver_id: Str) {
  claim every id: Text {
    offers.row(id)
      == if (old offers).row(id)?.to_id == leaver_id { none } else { (old offers).row(id) }
  }

  end_all(edit offers, offers.all().keys().filter(id => offers.get(id)?.to_id == leaver_id))
}

pub fn end_all(edit offers: OfferTable, item_ids: [Text]) {
  claim every id: Text {
    offers.row(id) == if item_ids.has(id) { none } else { (old offers).row(id) }
  }

  for ended in item_ids { offers.remove(ended) }
}
