// What the tests in this folder share. They break each rule on purpose. The mutations never do, so
// nothing else would notice if a rule were weakened or removed. A test calls a rule's definition by
// itself where another rule refuses the edit too, which would hide a slip in the one that's tested.
import time { Date }
import server/members
import server/saved_state { Tx }
import ../news
import ../roles { Role }
import ../state { database, Ending, Handover, Item, Notice, Offer, Outcome, Person, State, Wait }
import ../waits

pub const day = Date { year: 2027, month: 3, day: 1 }
pub const midnight = day.start_of_day()

// ## Running the rules

pub fn request_by(user_id: Str, role: Role = :member, at: Moment = midnight) -> Tx {
  saved_state.fake_tx(user_id, at, role.rank())
}

pub fn edited(before: State, make_edit: fn(edit State)) -> State {
  var after = copy before
  make_edit(edit after)
  after
}

// Returns the name of the first rule that an edit breaks, if any.
pub fn broken_rule(before: State, take request: Tx, make_edit: fn(edit State)) -> Text? {
  saved_state.run_rules(before, edited(before, make_edit), edit request)
  request.broken_rule.map(rule => "{rule.text()}")
}

// Returns whether the rules let `user_id` make this edit to `example()`.
pub fn is_allowed(user_id: Str, role: Role = :member, make_edit: fn(edit State)) -> Bool {
  broken_rule(example(), request_by(user_id, role), make_edit) is none
}

// ## States to begin from

// Ann has item 1, and Bo's item is waiting for it. Cy has one that's open, and one that's finished.
// Di has none.
pub fn example() -> State {
  var db = State {}
  for id in ["ann", "bo", "cy", "di"] { db.people.insert(id, Person { name: "Someone" }) }
  for (id, owner_id) in [("1", "ann"), ("bo's", "bo"), ("cy's", "cy"), ("done", "cy")] {
    db.items.insert(id, Item { owner_id, title: "API", planned_on: day })
  }

  end_item(edit db, "done", :finished)
  add_wait(edit db, "bo's", "1")
  db.notices.put(("bo's", "done"), Notice {})
  db
}

// The example, with item 1 on offer.
pub fn on_offer(to_id: Str = "cy", by_id: Str = "ann") -> State {
  edited(example(), current => current.offers.put("1", Offer { to_id, by_id }))
}

// Returns a State in which one member has item 1, a lead's request that may disable their account,
// and that member's id.
pub fn member_and_lead(is_disabling: Bool) -> (State, Tx, Text) {
  var db = State {}, request = request_by("lee", :lead)
  id = copy members.add_account(edit request, "ann", members.no_password(), database).id
  db.people.insert(id, Person { name: "Ann" })
  db.items.insert("1", Item { owner_id: id, title: "API", planned_on: day })
  if is_disabling {
    members.disable(edit request, id, members.allowed_by_app(), database)
  }

  (db, request, id)
}

// ## Edits

pub fn end_item(edit current: State, id: Str, outcome: Outcome, is_by_disabling: Bool = false) {
  _ = current.items.update(id, item => {
    item.ending = Ending { outcome, date: day, at: Moment.epoch(), is_by_disabling }
  })

  waits.clear(edit current, [Text(id)])
}

pub fn add_wait(edit current: State, id: Str, needed_id: Str) {
  current.waits.put((id, needed_id), Wait { since: Moment.epoch() })
}

pub fn mark_as_left(edit current: State, id: Str) {
  _ = current.people.update(id, person => { person.has_left = true })
}

// Hands item 1 over from Ann.
pub fn hand_over(edit current: State, to_id: Str) {
  _ = current.items.update("1", item => { item.owner_id = to_id })
  current.offers.remove("1")
  news.tell_of_handover(edit current, "1", 0, to_id)
  current.handovers.put(("1", 0), Handover {
    from_id: "ann",
    from_date: day,
    to_id,
    to_date: day,
    at: midnight,
  })
}
