// A member's one period away.
import calls
import time { Date }
import server/backend { Now, User }
import ./offers
import ./state { State }

pub type Period = state.Period

export mutation set(user: User, edit db: State, now: Now, first: Date, last: Date) {
  claim succeeds == (first <= last and (old db).today_for(user.id, now) <= last)
  claim if succeeds {
    db.time_away.row(user.id) is some(period) and period.first == first and period.last == last
  }

  if last < first {
    fail calls.invalid("The last day can't be before the first.", field: "last")
  }

  if last < db.today_for(user.id, now) {
    fail calls.invalid("The last day can't be in the past.", field: "last")
  }

  period = Period { first, last }
  offers.change_calendar(edit db, user.id, now, draft => draft.time_away.put(user.id, period))
}

export mutation clear(user: User, edit db: State, now: Now) {
  claim db.time_away.row(user.id) is none

  offers.change_calendar(edit db, user.id, now, draft => draft.time_away.remove(user.id))
}
