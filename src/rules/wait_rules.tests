import ../state { Notice, Wait }
import ./changes { add_wait, edited, end_item, example, is_allowed }

test "only its owner can make an item wait, and only for a colleague's" {
  expect is_allowed("cy", current => add_wait(edit current, "cy's", "1"))
  expect not is_allowed(each("ann", "bo"), current => add_wait(edit current, "cy's", "1"))
  expect not is_allowed("cy", current => add_wait(edit current, "cy's", "cy's"))
}

test "a colleague can't change when a wait began" {
  wait = Wait { since: Moment.epoch() + 1h, known_as: "API" }
  expect not is_allowed("ann", current => current.waits.put(("bo's", "1"), wait))
}

test "a wait stays until it's taken off, or one of its items ends" {
  expect is_allowed("bo", current => current.waits.remove(("bo's", "1")))
  expect not is_allowed(each("ann", "cy"), current => current.waits.remove(("bo's", "1")))
}

test "a colleague can't take a wait off by leaving a notice" {
  expect not is_allowed("ann", current => {
    current.waits.remove(("bo's", "1"))
    current.notices.put(("bo's", "1"), Notice { known_as: "API" })
  })
}

test "whoever was waiting is told that the item has ended" {
  expect not is_allowed("ann", current => {
    end_item(edit current, "1", :finished)
    current.notices.remove(("bo's", "1"))
  })

  expect not is_allowed("cy", current => current.notices.remove(("bo's", "done")))
  expect is_allowed("bo", current => current.notices.remove(("bo's", "done")))
}

// Bo is a lead here, who has disabled Ann.
test "whoever was waiting is told even if it was their own change that ended the item" {
  before = example()
  after = edited(before, current => {
    end_item(edit current, "1", :dropped)
    current.notices.remove(("bo's", "1"))
  })

  expect not waiters_are_told(before, after, "bo")
}

test "nobody is told of a wait that they didn't have, or that hasn't ended" {
  expect not is_allowed("ann", current => current.notices.put(("bo's", "1"), Notice {
    known_as: "API",
  }))

  expect not is_allowed("ann", current => {
    end_item(edit current, "1", :finished)
    current.notices.put(("cy's", "1"), Notice { known_as: "API" })
  })
}

test "only a waiter can give up the wording that they know" {
  known_as: Title? = each(none, Title.of("API"), Title.of("Lunch"))
  wait = Wait { since: Moment.epoch(), known_as }
  may_reword = is_allowed("ann", current => {
    _ = current.items.update("1", item => { item.title = "Lunch" })
    current.waits.put(("bo's", "1"), wait)
  })

  may_end = is_allowed("ann", current => {
    end_item(edit current, "1", :finished)
    current.notices.put(("bo's", "1"), Notice { known_as })
  })

  expect may_reword == (known_as == "API") and may_end == (known_as == "API")
  expect is_allowed("bo", current => current.waits.put(("bo's", "1"), wait))
}
