// What the server saves. Rows are held in memory, and each change is checked by the rules in rules/
// and synced to a log on disk before the reply is sent.
import json { Json }
import time { Date }
import server/members
import server/private_rows { Private }
import server/saved_state
import server/store
import ./calendar
import ./roles { Role }
import ./rules/check_in_rules
import ./rules/handover_rules
import ./rules/invariants
import ./rules/item_rules
import ./rules/limit_rules
import ./rules/offer_rules
import ./rules/people_rules
import ./rules/wait_rules

// ## Saved types

// A form shows the message that follows each `where`.
pub type UserName = Text
  where not it.is_blank() and it.char_count() <= 100, "Enter a name of up to 100 characters."

pub type Title = Text
  where not it.is_blank() and it.char_count() <= 200,
    "Say what you plan to do, in up to 200 characters."

pub type Note = Text where it.char_count() <= 2_000, "Keep the note to 2,000 characters."

pub type StaleAfter = Int where 1 <= it <= 30, "Choose from 1 to 30 working days."

// These are for each person. A wait counts against whoever is waiting.
pub const max_open_items = 100
pub const max_waits = 200

// How long someone has been a lead or an admin. Promotions are numbered, and not timed, since a
// clock can stand still or go back.
pub type Standing =
  | member
  | promoted(number: Int)
  | original  // A member, or else a lead or an admin, since before promotions were numbered.

// `zone` is a name such as Europe/Berlin, and is none until they first open the page.
pub data Person {
  name: UserName,
  zone: Text? = none,
  has_left: Bool = false,
  standing: Standing = :original,
  invited_by: Text? = none,  // the id of whoever last sent their invitation, if that was saved
}

// Both days are included, and are by the calendar of whoever is away.
pub data Period { first: Date, last: Date } where first <= last

pub Period is Json  // The whole team may see all of it.

pub type Outcome = finished | dropped

// `is_by_disabling` marks a drop that its owner didn't make: their account was disabled.
pub data Ending { outcome: Outcome, date: Date, at: Moment, is_by_disabling: Bool = false }

// Something that one person plans to do. It's open until it has an ending. Each date is by the
// calendar of whoever owned it then.
pub data Item { owner_id: Text, title: Title, planned_on: Date, ending: Ending? = none }

pub data ItemIndexes {
  open_for: store.Index<Text>,
  planned_on: store.Index<Date>,
  ended_on: store.Index<Date>,
}

pub ItemIndexes is store.Indexes<Text, Item> {
  fn add_keys(edit self, _id: Text, item: Item) {
    @planned_on.add(item.planned_on)
    match item.ending {
      none => @open_for.add(item.owner_id)
      some(ending) => @ended_on.add(ending.date)
    }
  }
}

pub type ItemTable = store.Table<Text, Item, store.InMemory, ItemIndexes>

// The id of the item that's waiting, and then the id of the one that it needs.
pub type WaitKey = (Text, Text)

// `known_as` is how the needed item was worded when the wait began, or when a rewording was last
// dismissed. It's none until the first rewording.
pub data Wait { since: Moment, known_as: Title? = none }

pub type WaitTable = store.Table<WaitKey, Wait>

// What's left of a wait whose needed item has ended, until whoever was waiting has read of it.
// `known_as` is none only in those that were saved before wordings were.
pub data Notice { known_as: Title? = none }

pub type NoticeTable = store.Table<WaitKey, Notice>

// An item is on offer to `to_id`, and `by_id` made the offer.
pub data Offer { to_id: Text, by_id: Text }

pub type OfferTable = store.Table<Text, Offer>

// The id of whoever is to be shown it, and then its own.
pub type AnswerKey = (Text, Text)

// How `to_id` answered an offer of an item, with its owner and its wording at the time.
pub data Answer { title: Title, owner_id: Text, to_id: Text, is_accepted: Bool, at: Moment }

pub type AnswerTable = store.Table<AnswerKey, Answer>

// The id of the item, and how often it had changed hands before.
pub type HandoverKey = (Text, Int)

// Each date is by that person's own calendar.
pub data Handover { from_id: Text, from_date: Date, to_id: Text, to_date: Date, at: Moment }

pub data HandoverIndexes { given_on: store.Index<Date>, taken_on: store.Index<Date> }

pub HandoverIndexes is store.Indexes<HandoverKey, Handover> {
  fn add_keys(edit self, _key: HandoverKey, handover: Handover) {
    @given_on.add(handover.from_date)
    @taken_on.add(handover.to_date)
  }
}

pub type HandoverTable = store.Table<HandoverKey, Handover, store.InMemory, HandoverIndexes>

// The id of an item that was waiting, and then the key of a handover that its owner is to read of.
pub type HandoverNoticeKey = (Text, Text, Int)
pub data HandoverNotice {}
pub type HandoverNoticeTable = store.Table<HandoverNoticeKey, HandoverNotice>

// The id of its author, and the date where they were.
pub type CheckInKey = (Text, Date)

// `edited_at` is when the note for the team last changed, if it has since edits were recorded.
pub data CheckIn { note: Note, at: Moment, edited_at: Moment? = none }

// An edit of just the note for the lead. It isn't shown to a lead whose promotion has a later
// number than `promotions`.
pub data LeadEdit { at: Moment, promotions: Int }

// `promotions` is how many there had been when its text last changed. It has a `last_edit` if the
// check-in's latest edit changed only this note.
pub data LeadNote { text: Private<Note>, promotions: Int, last_edit: LeadEdit? = none }

pub LeadNote is store.Row {
  version = 2
  fn upgrade(take text: Private<Note>) -> LeadNote { LeadNote { text, promotions: 0 } }
}

pub type State {
  pub people: store.Table<Text, Person> = store.Table(),     // by account id
  pub time_away: store.Table<Text, Period> = store.Table(),  // by account id
  pub items: ItemTable = store.Table(),                      // by id
  pub waits: WaitTable = store.Table(),
  pub notices: NoticeTable = store.Table(),
  pub offers: OfferTable = store.Table(),  // by item id
  pub answers: AnswerTable = store.Table(),
  pub handovers: HandoverTable = store.Table(),
  pub handover_notices: HandoverNoticeTable = store.Table(),
  pub check_ins: store.Table<CheckInKey, CheckIn> = store.Table(),
  pub lead_notes: store.Table<CheckInKey, LeadNote> = store.Table(),
  pub stale_after: StaleAfter = 3,  // working days
  pub promotions: Int = 0,  // how often a member or a newcomer has become a lead or an admin
}

pub State is store.Tables

// ## Lookups

// The date where this person is.
pub fn State.today_for(self, person_id: Str, now: Moment) -> Date {
  calendar.today(@people.get(person_id)?.zone, now)
}

// The last day of this person's time away, if they're away now.
pub fn State.away_through(self, person_id: Str, now: Moment) -> Date? {
  period = try @time_away.get(person_id)
  if period.first <= @today_for(person_id, now) <= period.last { period.last } else { none }
}

// An offer of someone else's item ends when they're back. That needs no change to be saved, so its
// row may outlast it.
pub fn State.standing_offer(self, item_id: Str, now: Moment) -> Offer? {
  claim result == if @has_standing_offer(item_id, now) { @offers.row(item_id) } else { none }

  offer = try @offers.get(item_id)
  item = try @items.get(item_id)
  is_standing = offer.by_id == item.owner_id or @away_through(item.owner_id, now) is not none
  if is_standing { offer } else { none }
}

pub fn State.title_of(self, item_id: Str) -> Title {
  @items.get(item_id)?.title else panic("an item is never erased")
}

pub fn State.is_open(self, item_id: Str) -> Bool {
  @items.get(item_id) is some(item) and item.ending is none
}

pub fn State.owns_open_items(self, person_id: Str) -> Bool {
  claim result == any id: Text { @is_owner(person_id, id) and @has_open_item(id) }

  ids = @items.all_with_key(it => it.open_for, person_id).keys()
  prove if not ids.is_empty() { @is_owner(person_id, ids[0]) and @has_open_item(ids[0]) }
  not ids.is_empty()
}

pub fn State.count_open_items(self, person_id: Str) -> Int {
  @items.count_by(it => it.open_for, person_id)
}

pub fn State.count_waits(self, person_id: Str) -> Int {
  claim result == @wait_total(person_id)

  @waits.all().to_list().count(((key, _)) => @items.get(key.0)?.owner_id == person_id)
}

// Whether they have a row in `people`, and haven't left.
pub fn State.is_on_team(self, person_id: Str) -> Bool {
  @people.get(person_id) is some(person) and not person.has_left
}

// ## Lookups for claims

// Claims read the rows by these, so that they don't share a slip with the code.
pub spec fn State.has_open_item(self, id: Str) -> Bool {
  @items.row(id) is some(item) and item.ending is none
}

pub spec fn State.is_owner(self, person_id: Str, item_id: Str) -> Bool {
  @items.row(item_id)?.owner_id == person_id
}

pub spec fn State.has_teammate(self, id: Str) -> Bool {
  @people.row(id) is some(person) and not person.has_left
}

pub spec fn State.has_gone_away(self, id: Str, now: Moment) -> Bool {
  today = calendar.today(@people.row(id)?.zone, now)
  @time_away.row(id) is some(period) and period.first <= today and today <= period.last
}

pub spec fn State.has_standing_offer(self, id: Str, now: Moment) -> Bool {
  @offers.row(id) is some(offer)
    and @items.row(id) is some(item)
    and (offer.by_id == item.owner_id or @has_gone_away(item.owner_id, now))
}

pub spec fn State.open_total(self, person_id: Str) -> Int {
  @items.rows_with(it => it.open_for, person_id).size()
}

pub spec fn State.wait_total(self, person_id: Str) -> Int {
  @waits.entries().count(((key, _)) => @items.row(key.0)?.owner_id == person_id)
}

// What's true of all the saved rows together, and what the screens rely on.
pub spec fn State.is_valid(self) -> Bool {
  waits_are_open = every key: WaitKey {
    if @waits.row(key) is not none { @has_open_item(key.0) and @has_open_item(key.1) }
  }

  waits_are_open and every id: Text {
    if @items.row(id) is some(item) and item.ending is none { @has_teammate(item.owner_id) }
  }
}

pub proof fn new_state_is_valid() { claim State {}.is_valid() }

// ## The store

pub const database = saved_state.Database<State>.new()

// Users sign in with an email address that they've shown is theirs. Their session is in a cookie.
pub const store_options: saved_state.Options = saved_state.Options {
  members: members.Options {
    token_transport: :cookie,
    names: :confirmed_emails,
    // So that an admin who leaves can be removed by another. Any admin can then demote or disable
    // the rest.
    top_role: Role.admin.rank(),
  },
}

pub State is saved_state.Stored {
  keeps_members = true
  keeps_jobs = true
  staff_role = Role.lead.rank()  // The lowest rank for an export that takes `Staff`.

  // These run after every change, and nothing is saved if one is broken. In rules/, each `check`
  // names its rules, and a `proved require` there shows that no mutation can break one. Their
  // definitions follow in the same order, and so do the tests beside each file.
  fn rules(before: State, after: State, edit tx: saved_state.Tx) {
    // A new table won't compile until it's listed here, as a reminder to give it a rule.
    State {
      people: _,
      time_away: _,
      items: _,
      waits: _,
      notices: _,
      offers: _,
      answers: _,
      handovers: _,
      handover_notices: _,
      check_ins: _,
      lead_notes: _,
      stale_after,
      promotions: _,
    } = after

    people_rules.check(before, after, edit tx)
    item_rules.check(before, after, edit tx)
    wait_rules.check(before, after, edit tx)
    offer_rules.check(before, after, edit tx)
    handover_rules.check(before, after, edit tx)
    limit_rules.check(before, after, edit tx)
    check_in_rules.check(before, after, edit tx)

    // Keep a `proved require` here. Without one, the prover would ask the rules above of any two
    // States, and not of each mutation.
    staleness = tx.keeps_rule(
      "only a lead can say when items go stale",
      stale_after == before.stale_after or tx.role >= Role.lead.rank(),
    )
    proved require staleness
  }

  // A new release also tests these on the rows that it starts with.
  fn invariants(before: State, after: State, edit checks: saved_state.Checks) {
    all_hold = invariants.check(before, after, edit checks)

    // Each of those looks only at what changed. Together they cover every row.
    proved require if before.is_valid() and all_hold { after.is_valid() }
  }
}
