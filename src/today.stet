// What a member sees of their own day.
import time { Date }
import server/backend { Now, User }
import ./access
import ./account
import ./board { Card }
import ./chains { Waiter }
import ./check_ins { Posted }
import ./inbox { Answered, Incoming, Passed }
import ./listing { EndedItem, OpenItem }
import ./state { Ending, Period, State, Title }

// Says what has become of an item that the member's `item_id` was waiting for. It has no ending if
// it has since been reopened. `was` is the wording that they knew, if that isn't `title`.
pub data News {
  item_id: Text,
  key needed_id: Text,
  title: Text,
  was: Title?,
  owner: Text,
  is_own: Bool,
  has_changed_hands: Bool,
  ending: Ending?,
}

// Says how an item that the member's `item_id` is waiting for used to be worded.
pub data Rewording { item_id: Text, key needed_id: Text, was: Title }

pub data MyDay {
  date: Date,
  check_in: Posted?,
  time_away: Period?,
  open: List<OpenItem>,
  ended: List<EndedItem>,
  waiters: List<Waiter>,
  news: List<News>,
  rewordings: List<Rewording>,
  offers: List<Incoming>,
  answers: List<Answered>,
  handovers: List<Passed>,
}

spec fn MyDay.cards(self) -> [Card] { @open.map(item => item.card) }

export query mine(user: User, db: State, now: Now) -> MyDay {
  spec saved = access.team_board(db, user, now)
  claim succeeds and listing.is_list_of(result.open, saved, user.id)
  claim succeeds and chains.are_held_up(result.waiters, saved, result.cards())
  claim succeeds and every waiter in result.waiters { waiter.is_explained(saved, result.cards()) }
  claim succeeds and every item in result.open { tells_all(result.news, db, item.card.id) }
  claim succeeds and every news in result.news { news.is_true(db) }
  claim succeeds and every item in result.open { has_rewordings_of(result.rewordings, db, item) }
  claim succeeds and every rewording in result.rewordings { rewording.is_true(db, result.open) }
  claim succeeds and inbox.are_offers_to(result.offers, saved, user.id)

  // I'm never shown as waiting on myself, and none of my open items drops off my list.
  claim succeeds and every waiter in result.waiters { waiter.id != user.id }
  claim succeeds and every id: Text {
    if db.is_valid() and db.has_open_item(id) and db.is_owner(user.id, id) {
      result.open.any(item => item.card.id == id)
    }
  }

  date = db.today_for(user.id, now)
  board = access.team_board(db, user, now)
  open = listing.open_items(board, user.id)
  MyDay {
    date,
    check_in: check_ins.find(db, user, user.id, date),
    time_away: access.time_away(db, user, user.id, date),
    open,
    ended: listing.recently_ended(db, user, user.id, date),
    waiters: chains.waiters_on(board, open.map(item => copy item.card)),
    news: all_news_for(db, user, open),
    rewordings: all_rewordings_for(db, user, open),
    offers: inbox.offers(db, user, board),
    answers: inbox.answers(db, user),
    handovers: inbox.handovers(db, user, open),
  }
}

// Whether each notice on the item is there, with what has become of the item that it needed.
spec fn tells_all(all_news: [News], db: State, item_id: Str) -> Bool {
  every needed_id: Text {
    if db.notices.row((item_id, needed_id)) is not none
        and db.items.row(needed_id) is some(needed) {
      all_news.any(
        news => news.item_id == item_id
          and news.needed_id == needed_id
          and news.ending == needed.ending
      )
    }
  }
}

// Whether it comes from a notice, and names the right item, with what has become of it.
spec fn News.is_true(self, db: State) -> Bool {
  db.notices.row((@item_id, @needed_id)) is some(notice)
    and db.items.row(@needed_id) is some(needed)
    and @title == needed.title
    and @was == (if notice.known_as == needed.title { none } else { notice.known_as })
    and @ending == needed.ending
}

fn all_news_for(db: State, user: User, items: [OpenItem]) -> List<News> {
  claim succeeds == every item in items { db.is_owner(user.id, item.card.id) }
  claim if succeeds {
    every item in items { tells_all(result, db, item.card.id) }
  }

  claim if succeeds { result.all(news => news.is_true(db)) }

  items.flat_map(item => news_for(db, user, item.card.id))
}

fn news_for(db: State, user: User, item_id: Str) -> List<News> {
  claim succeeds == db.is_owner(user.id, item_id)
  claim if succeeds { tells_all(result, db, item_id) }
  claim if succeeds { result.all(news => news.is_true(db)) }

  access.noticed_items(db, user, item_id).map(((needed_id, needed)) => News {
    item_id,
    needed_id,
    title: needed.title,
    was: unless_same(db.notices.get((item_id, needed_id))?.known_as, needed.title),
    owner: account.name_of(db, needed.owner_id),
    is_own: needed.owner_id == user.id,
    has_changed_hands: db.handovers.has((needed_id, 0)),
    ending: needed.ending,
  })
}

fn unless_same(known: Title?, present: Title) -> Title? {
  if known == present { none } else { known }
}

// Whether each of the item's waits is there, if its waiter knows another wording than is shown.
spec fn has_rewordings_of(rewordings: [Rewording], db: State, item: OpenItem) -> Bool {
  every needed in item.needs {
    if db.waits.row((item.card.id, needed.id))?.known_as is some(was) and was != needed.title {
      rewordings.has(Rewording { item_id: item.card.id, needed_id: needed.id, was })
    }
  }
}

// Whether it's the wording that's saved with one of these items' waits, and not the one shown.
spec fn Rewording.is_true(self, db: State, items: [OpenItem]) -> Bool {
  db.waits.row((@item_id, @needed_id))?.known_as == @was and any item in items {
    item.card.id == @item_id
      and item.needs.any(needed => needed.id == @needed_id and needed.title != @was)
  }
}

fn all_rewordings_for(db: State, user: User, items: [OpenItem]) -> List<Rewording> {
  claim every item in items {
    if item.card.owner_id == user.id { has_rewordings_of(result, db, item) }
  }

  claim every rewording in result { rewording.is_true(db, items) }

  items.flat_map(item => rewordings_for(db, user, item))
}

fn rewordings_for(db: State, user: User, item: OpenItem) -> List<Rewording> {
  claim if item.card.owner_id == user.id { has_rewordings_of(result, db, item) }
  claim every rewording in result { rewording.is_true(db, [item]) }

  item.needs.filter_map(needed => {
    was = try unless_same(access.known_wording(db, user, item.card, needed.id), needed.title)
    some(Rewording { item_id: item.card.id, needed_id: needed.id, was })
  })
}
