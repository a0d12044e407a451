// What a member sees of their own day.
import time { Date }
import server/backend { Now, User }
import ./access
import ./calendar
import ./listing { EndedItem, OpenItem }
import ./state { State }

pub data MyDay { date: Date, open: List<OpenItem>, ended: List<EndedItem> }

export query mine(user: User, db: State, now: Now) -> MyDay {
  date = db.today_for(user.id, now)
  open = access.own_open_items(db, user).map(((id, item)) => {
    OpenItem { id, title: item.title, age: calendar.age(item.planned_on, date) }
  })

  MyDay { date, open, ended: listing.recently_ended(db, user, user.id, date) }
}
