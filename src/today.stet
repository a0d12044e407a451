// What a member sees of their own day.
import time { Date }
import server/backend { Now, User }
import ./access
import ./chains { Waiter }
import ./listing { EndedItem, OpenItem }
import ./state { State }

pub data MyDay { date: Date, open: List<OpenItem>, ended: List<EndedItem>, waiters: List<Waiter> }

export query mine(user: User, db: State, now: Now) -> MyDay {
  date = db.today_for(user.id, now)
  board = access.team_board(db, user, now)
  open = listing.open_items(board, user.id)
  MyDay {
    date,
    open,
    ended: listing.recently_ended(db, user, user.id, date),
    waiters: chains.waiters_on(board, open.map(item => copy item.card)),
  }
}
