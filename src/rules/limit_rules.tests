import ../state { Item }
import ./changes { add_wait, day, edited, example, hand_over, is_allowed }

test "no item is opened past its owner's limit, by planning or by reopening" {
  (total, is_reopening) = (each(100, 101), each(false, true))
  is_saved = is_allowed("cy", current => {
    item = Item { owner_id: "cy", title: "API", planned_on: day }
    for n in 2..total { current.items.put("new {n}", item) }

    current.items.put(if is_reopening { "done" } else { "last" }, item)
  })

  expect is_saved == (total == 100)
}

test "no wait is added past its waiter's limit" {
  total = each(200, 201)
  before = example()
  after = edited(before, current => {
    for n in 0..total { add_wait(edit current, "1", "needed {n}") }
  })

  expect new_waits_fit(before, after) == (total == 200)
}

test "no item is handed over past its new owner's limit of waits" {
  total = each(200, 201)
  before = edited(example(), current => {
    for n in 0..total {
      add_wait(edit current, if n == 0 { "cy's" } else { "1" }, "needed {n}")
    }
  })

  after = edited(before, current => hand_over(edit current, "cy"))
  expect new_waits_fit(before, after) == (total == 200)
}
