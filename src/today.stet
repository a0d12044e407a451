// What a member sees of their own day.
import time { Date }
import server/backend { Now, User }
import ./access
import ./account
import ./chains { Waiter }
import ./check_ins { Posted }
import ./listing { EndedItem, OpenItem }
import ./state { Ending, State }

// Says what has become of an item that the member's `item_id` was waiting for. It has no ending if
// it has since been reopened.
pub data News { item_id: Text, key needed_id: Text, title: Text, owner: Text, ending: Ending? }

pub data MyDay {
  date: Date,
  check_in: Posted?,
  open: List<OpenItem>,
  ended: List<EndedItem>,
  waiters: List<Waiter>,
  news: List<News>,
}

export query mine(user: User, db: State, now: Now) -> MyDay {
  date = db.today_for(user.id, now)
  board = access.team_board(db, user, now)
  open = listing.open_items(board, user.id)
  MyDay {
    date,
    check_in: check_ins.find(db, user, user.id, date),
    open,
    ended: listing.recently_ended(db, user, user.id, date),
    waiters: chains.waiters_on(board, open.map(item => copy item.card)),
    news: open.flat_map(item => news_for(db, user, item.card.id)),
  }
}

fn news_for(db: State, user: User, item_id: Str) -> List<News> {
  access.noticed_items(db, user, item_id).map(((needed_id, needed)) => News {
    item_id,
    needed_id,
    title: needed.title,
    owner: account.name_of(db, needed.owner_id),
    ending: needed.ending,
  })
}
