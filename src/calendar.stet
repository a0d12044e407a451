// Each person's day follows their own time zone, and so does the age of their items.
import time { Date }
import tzdata

pub fn is_zone(name: Str) -> Bool { tzdata.load(name) is not none }

// Someone who has no zone yet is in UTC. So is someone whose zone is newer than this release, as
// after a rollback, since a panic here would take down the whole team's screens.
pub fn today(zone_name: Text?, now: Moment) -> Date {
  tzdata.load(zone_name else "UTC")?.to_local(now).date else time.date(now)
}

// Someone who flies west may have planned an item "tomorrow", which counts as today.
pub fn age(planned_on: Date, today: Date) -> Int { max(0, time.days_between(planned_on, today)) }

// The last of Monday to Friday that came before `day`. A check-in looks back to that.
pub fn previous_working_day(day: Date) -> Date {
  days_back = match day.weekday() {
    1 => 3
    7 => 2
    else => 1
  }

  day.plus_days(-days_back) else panic("today isn't the calendar's first week")
}

// How many times an item has been carried over into a working day. A weekend doesn't count, so
// Friday's plans aren't stale on Monday.
pub fn working_age(planned_on: Date, today: Date) -> Int {
  days = age(planned_on, today)
  var count = days / 7 * 5
  for extra in 0..days % 7 {
    if (planned_on.weekday() + extra) % 7 < 5 { count += 1 }
  }

  count
}
