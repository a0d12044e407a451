import ./helpers { march }

test "the same moment is a different day in different zones" {
  now = march(2).start_of_day() + 1h
  expect today("America/Los_Angeles", now) == march(1)
  expect today("Asia/Tokyo", now) == march(2)
  expect today(none, now) == march(2)
}

test "a day ends at local midnight, even when the clocks have just changed" {
  expect today("America/New_York", march(14).start_of_day() + 4h) == march(13)
  expect today("America/New_York", march(15).start_of_day() + 4h) == march(15)
}

test "an age counts calendar days, and is never negative" {
  expect age(march(5), march(5)) == 0
  expect age(march(5), march(8)) == 3
  expect age(march(5), march(4)) == 0
}

test "the weekend and Monday look back to Friday" {
  expect previous_working_day(march(each(6, 7, 8))) == march(5)
  expect previous_working_day(march(9)) == march(8)
}

test "a working age counts the weekdays after the day that an item was planned" {
  (planned_on, now) = (march(each(1..=7)), march(each(1..=31)))
  weekdays = planned_on.through(now).count(day => day > planned_on and day.weekday() <= 5)
  expect working_age(planned_on, now) == weekdays
}
