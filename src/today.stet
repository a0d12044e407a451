// What a member sees of their own day.
import time { Date }
import server/backend { Now, User }
import ./access
import ./listing { EndedItem, OpenItem }
import ./state { State }

pub data MyDay { date: Date, open: List<OpenItem>, ended: List<EndedItem> }

export query mine(user: User, db: State, now: Now) -> MyDay {
  date = db.today_for(user.id, now)
  open = listing.open_items(access.team_board(db, user, now), user.id)
  MyDay { date, open, ended: listing.recently_ended(db, user, user.id, date) }
}
