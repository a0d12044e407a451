import ../state { Item }
import ./changes {
  add_wait, broken_rule, day, edited, end_item, example, is_allowed, mark_as_left, member_and_lead,
}

test "a new wait joins two open items" {
  expect not is_allowed("ann", current => add_wait(edit current, "1", each("done", "missing")))
  expect not is_allowed("cy", current => add_wait(edit current, "done", "1"))
}

test "an item that has ended is in no wait" {
  (owner_id, id) = each(("ann", "1"), ("bo", "bo's"))
  expect not is_allowed(owner_id, current => {
    end_item(edit current, id, each(:finished, :dropped))
    add_wait(edit current, "bo's", "1")
  })
}

test "an open item's owner is on the team" {
  owner_id = each("di", "stranger")
  item = Item { owner_id, title: "Docs", planned_on: day }
  expect is_allowed(owner_id, current => current.items.put("2", item)) == (owner_id == "di")
}

test "a leaver's item can't be reopened" {
  before = example()
  after = edited(before, current => {
    mark_as_left(edit current, "cy")
    _ = current.items.update("done", item => { item.ending = none })
  })

  expect not open_items_have_owners(before, after)
}

test "someone who has an open item can't be removed" {
  id = each("ann", "di")
  expect is_allowed("lee", :lead, current => current.people.remove(id)) == (id == "di")
}

test "nobody is disabled with an item open" {
  (before, request, id) = member_and_lead(is_disabling: true)
  expect broken_rule(before, request, current => mark_as_left(edit current, id))
    == "nobody leaves the team with an item open"
}
