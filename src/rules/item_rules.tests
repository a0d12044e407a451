import time { Date }
import ../news
import ../roles { Role }
import ../state { Ending, Outcome }
import ./changes {
  broken_rule, day, edited, end_item, example, is_allowed, mark_as_left, member_and_lead,
}

test "only its owner can plan or change an item" {
  (id, anns_item) = (each("1", "2"), Item { owner_id: "ann", title: "Docs", planned_on: day })
  user_id = each("ann", "bo")
  is_saved = is_allowed(user_id, current => {
    news.keep_wording(edit current.waits, id, "API")
    current.items.put(id, anns_item)
  })

  expect is_saved == (user_id == "ann")
}

test "a lead can drop an item only if its owner has left, and can't finish it even then" {
  (has_left, is_disabled) = (each(false, true), each(false, true))
  outcome = each(Outcome.finished, Outcome.dropped)
  (before, request, id) = member_and_lead(is_disabling: is_disabled)
  broken = broken_rule(before, request, current => {
    if has_left { mark_as_left(edit current, id) }
    end_item(edit current, "1", outcome, is_by_disabling: true)
  })

  expect (broken is none) == (has_left and is_disabled and outcome is :dropped)
}

test "a lead can't reword the item that they drop" {
  (before, request, id) = member_and_lead(is_disabling: true)
  broken = broken_rule(before, request, current => {
    mark_as_left(edit current, id)
    end_item(edit current, "1", :dropped, is_by_disabling: true)
    _ = current.items.update("1", item => { item.title = "Nothing much" })
  })

  expect broken == "only its owner can plan or change an item, though a leaver's can be dropped"
}

test "a leaver's item can only be dropped, and only if it's open" {
  (id, outcome) = (each("cy's", "done"), each(Outcome.finished, Outcome.dropped))
  before = example()
  after = edited(before, current => {
    mark_as_left(edit current, "cy")
    _ = current.items.update(id, item => {
      item.ending = Ending { outcome, date: day, at: Moment.epoch() + 1h }
    })
  })

  expect only_own_items(before, after, "lee") == (id == "cy's" and outcome is :dropped)
}

test "only its owner can finish an item" {
  expect is_allowed("ann", current => end_item(edit current, "1", :finished))
  expect not is_allowed("bo", each(Role.all), current => end_item(edit current, "1", :finished))
}

test "the rule about finishing refuses a colleague" {
  before = example()
  after = edited(before, current => end_item(edit current, "1", :finished))
  expect not only_owners_finish(before, after, "bo")
}

test "an ending is put down to its true cause" {
  (before, request, id) = member_and_lead(is_disabling: true)
  broken = broken_rule(before, request, current => {
    mark_as_left(edit current, id)
    end_item(edit current, "1", :dropped)
  })

  expect broken == "an ending is put down to its true cause"
  expect not is_allowed(
    "ann",
    current => end_item(edit current, "1", :dropped, is_by_disabling: true),
  )
}

test "an item is never erased, and keeps its age" {
  younger = Item { owner_id: "ann", title: "API", planned_on: Date { ..day, day: 2 } }
  expect not is_allowed("ann", current => current.items.put("1", younger))
  expect not is_allowed("ann", current => current.items.remove("1"))
}

test "an item that's in no wait can't be erased either" {
  before = example()
  after = edited(before, current => current.items.remove("cy's"))
  expect not items_last(before, after)
}
