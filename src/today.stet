// What a member sees of their own day.
import time { Date }
import server/backend { Now, User }
import ./access
import ./board { Card }
import ./chains { Waiter }
import ./check_ins { Posted }
import ./inbox { Answered, Incoming }
import ./listing { EndedItem, OpenItem }
import ./news { EndingNews, HandoverNews, RewordingNews }
import ./state { Period, State }

pub data MyDay {
  date: Date,
  check_in: Posted?,
  time_away: Period?,
  open: List<OpenItem>,
  ended: List<EndedItem>,
  waiters: List<Waiter>,
  news: List<EndingNews>,
  rewordings: List<RewordingNews>,
  offers: List<Incoming>,
  answers: List<Answered>,
  handovers: List<HandoverNews>,
}

spec fn MyDay.cards(self) -> [Card] { @open.map(item => item.card) }

export query mine(user: User, db: State, now: Now) -> MyDay {
  spec saved = access.team_board(db, user, now)
  claim succeeds and listing.is_list_of(result.open, saved, user.id)
  claim succeeds and chains.are_held_up(result.waiters, saved, result.cards())
  claim succeeds and every waiter in result.waiters { waiter.is_explained(saved, result.cards()) }
  claim succeeds
    and every item in result.open { news.has_endings_of(result.news, db, item.card.id) }
  claim succeeds and every ending in result.news { ending.is_true(db) }
  claim succeeds
    and every item in result.open { news.has_rewordings_of(result.rewordings, db, item) }
  claim succeeds and every rewording in result.rewordings { rewording.is_true(db, result.open) }
  claim succeeds and inbox.are_offers_to(result.offers, saved, user.id)

  // I'm never shown as waiting on myself, and none of my open items drops off my list.
  claim succeeds and every waiter in result.waiters { waiter.id != user.id }
  claim succeeds and every id: Text {
    if db.is_valid() and db.has_open_item(id) and db.is_owner(user.id, id) {
      result.open.any(item => item.card.id == id)
    }
  }

  date = db.today_for(user.id, now)
  board = access.team_board(db, user, now)
  open = listing.open_items(board, user.id)
  MyDay {
    date,
    check_in: check_ins.find(db, user, user.id, date),
    time_away: access.time_away(db, user, user.id, date),
    open,
    ended: listing.recently_ended(db, user, user.id, date),
    waiters: chains.waiters_on(board, open.map(item => copy item.card)),
    news: news.endings(db, user, open),
    rewordings: news.rewordings(db, user, open),
    offers: inbox.offers(db, user, board),
    answers: inbox.answers(db, user),
    handovers: news.handovers(db, user, open),
  }
}
