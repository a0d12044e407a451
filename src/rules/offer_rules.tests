import ../state { Answer, Offer, Period }
import ./changes {
  broken_rule, day, edited, end_item, example, hand_over, is_allowed, mark_as_left, midnight,
  on_offer, request_by,
}

test "nobody can change someone else's time away" {
  (user_id, period) = (each("ann", "lee"), Period { first: day, last: day })
  expect is_allowed(user_id, :admin, current => current.time_away.put("ann", period))
    == (user_id == "ann")
}

test "a member can only offer their own item, in their own name, and only to a colleague" {
  (user_id, by_id, to_id) = (each("ann", "bo"), each("ann", "bo"), each("ann", "cy", "stranger"))
  expect is_allowed(user_id, current => current.offers.put("1", Offer { to_id, by_id }))
    == (user_id == "ann" and by_id == "ann" and to_id == "cy")
  expect not is_allowed("cy", current => current.offers.put("done", Offer {
    to_id: "bo",
    by_id: "cy",
  }))
}

test "only a lead can offer someone else's item, and only while they're away" {
  (role, hours) = (each(Role.all), each(-1, 0, 23, 24))
  var before = example()
  before.time_away.put("ann", Period { first: day, last: day })
  broken = broken_rule(before, request_by("bo", role, at: midnight + 1h * hours), current => {
    current.offers.put("1", Offer { to_id: each("bo", "cy"), by_id: "bo" })
  })

  expect (broken is none) == (role is not :member and 0 <= hours < 24)
}

test "nobody else can take an offer away" {
  user_id = each("ann", "bo")
  broken =
    broken_rule(on_offer(), request_by(user_id, :lead), current => current.offers.remove("1"))
  expect (broken is none) == (user_id == "ann")
}

test "an offer ends with its item, or when its colleague leaves" {
  expect broken_rule(
    on_offer(),
    request_by("ann", :lead),
    current => end_item(edit current, "1", :finished),
  ) == "an offer ends with its item, or when its colleague leaves"

  before = on_offer(to_id: "di")
  expect not offers_end(before, edited(before, current => mark_as_left(edit current, "di")))
}

test "an offer of someone else's item doesn't outlast their return" {
  expect broken_rule(
    on_offer(by_id: "bo"),
    request_by("cy", :lead),
    current => hand_over(edit current, "cy"),
  ) == "an item only changes hands when a colleague accepts its offer"

  (maker_id, is_moving) = (each("ann", "bo"), each(false, true))
  broken = broken_rule(on_offer(by_id: maker_id), request_by("ann", :lead), current => {
    if is_moving {
      _ = current.people.update("ann", person => { person.zone = "Asia/Tokyo" })
    } else {
      current.time_away.put("ann", Period { first: day, last: day })
    }
  })

  expect (broken is none) == (maker_id == "ann")
}

test "an answer is only given in one's own name, and only removed by its reader" {
  user_id = each("ann", "cy")
  answer = Answer {
    title: "API",
    owner_id: "ann",
    to_id: "cy",
    is_accepted: false,
    at: Moment.epoch(),
  }

  without = example()
  given = edited(without, current => current.answers.put(("ann", "1"), answer))
  expect only_own_answers(without, given, user_id) == (user_id == "cy")
  expect only_own_answers(given, without, user_id) == (user_id == "ann")
}
