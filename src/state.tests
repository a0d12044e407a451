// These tests break each rule in `State.rules` on purpose. The mutations never do, so nothing else
// would notice if a rule were weakened or removed. The same works for a rule that you add.

const day = Date { year: 2027, month: 3, day: 1 }

// Returns whether the rules let `user_id` make this edit, starting from a State in which Ann has
// one item.
fn is_allowed(user_id: Str, role: Int = 0, make_edit: fn(edit State)) -> Bool {
  var before = State {}
  before.items.insert("1", Item { owner_id: "ann", title: "API", planned_on: day })
  var after = copy before, tx = saved_state.fake_tx(user_id, Moment.epoch(), role)
  make_edit(edit after)
  saved_state.run_rules(before, after, edit tx)
  tx.broken_rule is none  // It's an Error, whose text() is the rule's message, or else its name.
}

test "only a lead can change someone else's details" {
  expect is_allowed("ann", current => current.people.put("ann", Person { name: "Ann" }))
  expect not is_allowed("bo", current => current.people.put("ann", Person { name: "Ann" }))
  expect is_allowed("bo", Role.lead.rank(), current => current.people.put("ann", Person {
    name: "Ann",
  }))
}

test "only its owner can plan or change an item" {
  (id, anns_item) = (each("1", "2"), Item { owner_id: "ann", title: "Docs", planned_on: day })
  expect is_allowed("ann", current => current.items.put(id, anns_item))
  expect not is_allowed("bo", current => current.items.put(id, anns_item))
}

fn end_item(edit current: State, id: Str, outcome: Outcome) {
  _ = current.items.update(id, item => { item.ending = Ending { outcome, date: day } })
}

test "only its owner can finish an item" {
  expect is_allowed("ann", current => end_item(edit current, "1", :finished))
  expect not is_allowed("bo", each(0, 1, 5), current => end_item(edit current, "1", :finished))
}

test "an item is never erased, and keeps its age" {
  younger = Item { owner_id: "ann", title: "API", planned_on: Date { ..day, day: 2 } }
  expect not is_allowed("ann", current => current.items.put("1", younger))
  expect not is_allowed("ann", current => current.items.remove("1"))
}
