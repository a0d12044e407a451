// What a member sees of their own day.
import time { Date }
import server/backend { Now, User }
import ./access
import ./calendar
import ./state { State, Title }

pub data OpenItem { key id: Text, title: Title, age: Int }
pub data MyDay { date: Date, open: List<OpenItem> }

export query mine(user: User, db: State, now: Now) -> MyDay {
  date = db.today_for(user.id, now)
  open = access.own_items(db, user).map(((id, item)) => {
    OpenItem { id, title: item.title, age: calendar.age(item.planned_on, date) }
  })

  MyDay { date, open }
}
