// Who may see and do what. Queries and mutations get their rows from these functions, and don't
// test the user themselves.
import calls
import time { Date }
import server/backend { Staff, User }
import server/private_rows { Private }
import ./account
import ./board { Board, Card, Link, Offered }
import ./calendar
import ./roles { Role }
import ./state {
  Answer, AnswerKey, CheckIn, CheckInKey, Handover, HandoverKey, Item, LeadNote, Note, Offer,
  Period, Person, State, Title,
}

// ## People

// An admin can do all that a lead can.
pub fn is_lead(user: User) -> Bool { user.role >= Role.lead.rank() }
pub fn is_admin(user: User) -> Bool { user.role >= Role.admin.rank() }

pub fn check_may_give_roles(staff: Staff) {
  if staff.role < Role.admin.rank() { fail calls.forbidden("You aren't allowed to do that.") }
}

pub fn check_may_invite_as(staff: Staff, role: Role) {
  if role is not :member { check_may_give_roles(staff) }
}

// Whether People offers to change an account. Stet's accounts refuse a change to any other.
pub fn may_change_account(staff: Staff, id: Str, rank: Int) -> Bool {
  rank < staff.role or (rank == staff.role and staff.role >= Role.admin.rank() and id != staff.id)
}

pub fn own_details(db: State, user: User) -> Person {
  db.people.get(user.id) else fail calls.not_found("Your account has been removed.")
}

// Someone who has left can't sign in. This keeps the store's rules from resting on that.
pub fn check_on_team(db: State, user: User) {
  if not db.is_on_team(user.id) { fail calls.forbidden("You're no longer on the team.") }
}

// The whole team may see everyone's name and zone.
pub fn teammates(db: State, _user: User) -> List<(Text, Person)> { db.people.all().to_list() }

// The whole team may see someone's time away, until it's over.
pub fn time_away(db: State, _user: User, person_id: Str, today: Date) -> Period? {
  period = try db.time_away.get(person_id)
  if today <= period.last { period } else { none }
}

// ## Items and waits

// The whole team may see every open item and every wait.
pub fn team_board(db: State, user: User, now: Moment) -> Board {
  // It has just the open items, each as it was saved.
  claim every _, card in result.cards { is_card_of_open_item(db, card, now) }
  claim if db.is_valid() {
    every id: Text { result.cards.has(id) == db.has_open_item(id) }
  }

  // It has just the saved waits, and both items of each.
  claim every id: Text {
    every needed_id: Text {
      result.graph.waits_for(id, needed_id) == (db.waits.row((id, needed_id)) is not none)
    }
  }

  claim every link in result.links {
    db.waits.row((link.waiting_id, link.needed_id))?.since == link.since
  }

  claim result.links.all_distinct(link => (link.waiting_id, link.needed_id))
  claim if db.is_valid() { result.is_whole() }

  var cards = List<Card>()
  everyone = teammates(db, user)
  for done, (id, person) in everyone {
    invariant every card in cards { is_card_of_open_item(db, card, now) }
    invariant every i in 0..done { has_open_items_of(db, cards, everyone[i].0) }

    cards.append(cards_of(db, user, id, person, now))
  }

  prove every id: Text {
    if db.people.row(id) is not none { has_open_items_of(db, cards, id) }
  }

  links = db.waits.all().to_list().map(((key, wait)) => {
    Link { waiting_id: key.0, needed_id: key.1, since: wait.since }
  })

  Board(cards, links)
}

spec fn is_card_of_open_item(db: State, card: Card, now: Moment) -> Bool {
  item = db.items.row(card.id) else return false
  owner = db.people.row(item.owner_id) else return false
  today = calendar.today(owner.zone, now)
  item.ending is none
    and card.title == item.title
    and card.owner_id == item.owner_id
    and card.owner == owner.name
    and card.age == calendar.age(item.planned_on, today)
    and card.is_stale == (calendar.working_age(item.planned_on, today) >= db.stale_after)
    and card.offer?.to_id
      == if db.has_standing_offer(card.id, now) { db.offers.row(card.id)?.to_id } else { none }
    and card.away_through
      == if db.has_gone_away(item.owner_id, now) {
        db.time_away.row(item.owner_id)?.last
      } else {
        none
      }
}

spec fn has_open_items_of(db: State, cards: [Card], owner_id: Str) -> Bool {
  every id: Text {
    if db.has_open_item(id) and db.is_owner(owner_id, id) { cards.any(card => card.id == id) }
  }
}

fn cards_of(db: State, user: User, owner_id: Str, owner: Person, now: Moment) -> List<Card> {
  proved require db.people.row(owner_id) == owner
  claim every card in result { is_card_of_open_item(db, card, now) }
  claim has_open_items_of(db, result, owner_id)

  today = calendar.today(owner.zone, now)
  away_through = db.away_through(owner_id, now)
  db.items.all_with_key(it => it.open_for, owner_id).to_list().map(((id, item)) => Card {
    id,
    title: item.title,
    owner_id,
    owner: owner.name,
    age: calendar.age(item.planned_on, today),
    is_stale: calendar.working_age(item.planned_on, today) >= db.stale_after,
    away_through,
    offer: offer_of(db, user, id, owner_id, now),
  })
}

pub fn items_planned_on(db: State, _user: User, date: Date) -> List<(Text, Item)> {
  db.items.all_with_key(it => it.planned_on, date).to_list()
}

pub fn items_ended_on(db: State, _user: User, date: Date) -> List<Item> {
  db.items.all_with_key(it => it.ended_on, date).values()
}

// Everyone's items that were finished or dropped on this date or later.
pub fn items_ended_since(db: State, _user: User, date: Date) -> List<(Text, Item)> {
  db.items.all_by(it => it.ended_on).from(date).to_list()
}

// The items that one of the user's own was waiting for when they ended.
pub fn noticed_items(db: State, user: User, id: Str) -> List<(Text, Item)> {
  claim every needed_id: Text {
    if succeeds
        and db.notices.row((id, needed_id)) is not none
        and db.items.row(needed_id) is some(needed) {
      result.any(row => row.0 == needed_id and row.1.ending == needed.ending)
    }
  }

  claim if succeeds {
    result.all(row => db.notices.row((id, row.0)) is not none and db.items.row(row.0) == row.1)
  }

  _ = own_item(db, user, id)
  needed_ids = db.notices.all().under(id).keys().map(key => copy key.1)
  prove every needed_id: Text {
    if db.notices.row((id, needed_id)) is not none { needed_ids.has(needed_id) }
  }

  prove every needed_id in needed_ids { db.notices.row((id, needed_id)) is not none }
  db.items.get_all(needed_ids)
}

// The wording that the user knows of what one of their items is waiting for, if it's been reworded.
pub fn known_wording(db: State, user: User, waiting: Card, needed_id: Str) -> Title? {
  if waiting.owner_id != user.id { return none }
  db.waits.get((waiting.id, needed_id))?.known_as
}

// The whole team may read an item.
pub fn item(db: State, _user: User, id: Str) -> Item {
  db.items.get(id) else fail calls.not_found("There's no such item.")
}

// Only its owner may change it.
pub fn own_item(db: State, user: User, id: Str) -> Item {
  claim succeeds == (db.items.get(id)?.owner_id == user.id)

  found = item(db, user, id)
  if found.owner_id != user.id { fail calls.forbidden("Only its owner can change that item.") }
  found
}

pub fn own_open_item(db: State, user: User, id: Str) -> Item {
  found = own_item(db, user, id)
  if found.ending is some(ending) {
    reason = if ending.is_by_disabling { " because your account was disabled" } else { "" }
    fail calls.invalid("That item has already been {ending.outcome.name}{reason}.")
  }

  found
}

pub fn colleagues_item(db: State, user: User, id: Str) -> Item {
  found = item(db, user, id)
  if found.owner_id == user.id {
    fail calls.invalid("An item can only wait for a colleague's.")
  }

  found
}

// ## Offers

// The whole team may see an offer.
fn offer_of(db: State, user: User, id: Str, owner_id: Str, now: Moment) -> Offered? {
  offer = try db.standing_offer(id, now)
  Offered {
    to_id: offer.to_id,
    to: account.name_of(db, offer.to_id),
    by_id: offer.by_id,
    by: account.name_of(db, offer.by_id),
    may_withdraw: may_withdraw(user, owner_id, offer.by_id),
  }
}

// A lead or an admin may offer the items of someone who is away.
pub fn may_offer_for(db: State, user: User, owner_id: Str, now: Moment) -> Bool {
  is_lead(user) and db.away_through(owner_id, now) is not none
}

pub fn item_to_offer(db: State, user: User, id: Str, now: Moment) -> Item {
  found = item(db, user, id)
  if found.owner_id == user.id { return own_open_item(db, user, id) }
  if not may_offer_for(db, user, found.owner_id, now) {
    fail calls.forbidden("Only its owner can offer that item, or a lead while they're away.")
  }

  if found.ending is not none { fail calls.invalid("That item is no longer open.") }
  found
}

fn offer_to(db: State, colleague_id: Str, id: Str, now: Moment) -> Offer {
  if db.standing_offer(id, now) is some(offer) and offer.to_id == colleague_id { return offer }
  fail calls.invalid("That offer no longer stands.")
}

// Only its colleague may answer an offer.
pub fn offer_to_answer(db: State, user: User, id: Str, now: Moment) -> Offer {
  offer_to(db, user.id, id, now)
}

fn may_withdraw(user: User, owner_id: Str, maker_id: Str) -> Bool {
  user.id == owner_id or user.id == maker_id
}

pub fn check_may_withdraw(db: State, user: User, id: Str, to_id: Str, now: Moment) {
  offer = offer_to(db, to_id, id, now)
  if not may_withdraw(user, item(db, user, id).owner_id, offer.by_id) {
    fail calls.forbidden("Only its maker or the item's owner can withdraw that offer.")
  }
}

// The answers that the user hasn't dismissed, the oldest first.
pub fn own_answers(db: State, user: User) -> List<(AnswerKey, Answer)> {
  db.answers.all().under(user.id).to_list()
}

// The whole team may see every handover.
pub fn handovers_given_on(db: State, _user: User, date: Date) -> List<(HandoverKey, Handover)> {
  db.handovers.all_with_key(it => it.given_on, date).to_list()
}

pub fn handovers_taken_on(db: State, _user: User, date: Date) -> List<(HandoverKey, Handover)> {
  db.handovers.all_with_key(it => it.taken_on, date).to_list()
}

// The handovers that the user has yet to read of, on one of their own items.
pub fn noticed_handovers(db: State, user: User, waiting: Card) -> List<(HandoverKey, Handover)> {
  if waiting.owner_id != user.id { return [] }
  db.handovers.get_all(
    db.handover_notices.all().under(waiting.id).keys().map(key => (copy key.1, key.2))
  )
}

// ## Check-ins

// The whole team may read a check-in.
pub fn check_in(db: State, _user: User, key: CheckInKey) -> CheckIn? { db.check_ins.get(key) }

// Someone's check-ins for this date or later.
pub fn check_ins_since(
  db: State,
  _user: User,
  person_id: Str,
  date: Date,
) -> List<(CheckInKey, CheckIn)> {
  db.check_ins.all().under(person_id).from((person_id, date)).to_list()
}

// Whether the user has been a lead or an admin, without a break, since there had been this many
// promotions. `user.role` is from when their request began, so they may have been made a member
// since.
fn has_led_since(db: State, user: User, promotions: Int) -> Bool {
  is_lead(user) and match db.people.get(user.id)?.standing {
    some(:original) => true
    some(:promoted(number)) => number <= promotions
    some(:member) | none => false
  }
}

spec fn is_reader(db: State, user: User, note: LeadNote) -> Bool {
  standing = db.people.row(user.id)?.standing
  was_lead = standing is some(:original)
    or (standing is some(:promoted(number)) and number <= note.promotions)
  note.text.owner == user.id or (user.role >= Role.lead.rank() and was_lead)
}

// A note for the lead is only for its author and the leads that it was written to. To anyone else
// it's blank, as if there were none.
pub fn lead_note(db: State, user: User, stored: LeadNote?) -> Note {
  claim if stored is some(note) and is_reader(db, user, note) {
    note.text == Private(note.text.owner, result)
  } else {
    result.is_empty()
  }

  note = stored else return ""
  if note.text.owner != user.id and not has_led_since(db, user, note.promotions) { return "" }
  note.text.read(private_rows.read_as(note.text.owner)) else never
}

// The time of the latest edit, if that was of just the note for the lead and the user may know of
// it.
pub fn lead_note_edited_at(db: State, user: User, stored: LeadNote?) -> Moment? {
  claim if result is not none { stored is some(note) and is_reader(db, user, note) }

  note = try stored
  last = try note.last_edit
  has_led = has_led_since(db, user, min(note.promotions, last.promotions))
  if note.text.owner == user.id or has_led { last.at } else { none }
}
