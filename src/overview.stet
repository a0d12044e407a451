// What only the leads see: all of the team's open items and waits at once.
import server/backend { Now, Staff, User }
import ./access
import ./chains { Waiter }
import ./circles { Arrow, Circle }
import ./listing { OpenItem }
import ./state { State }

pub type StaleAfter = state.StaleAfter

pub data Overview {
  items: List<OpenItem>,
  arrows: List<Arrow>,
  circles: List<Circle>,
  stale_after: StaleAfter,
}

export query get(lead: Staff, db: State, now: Now) -> Overview {
  spec saved = access.team_board(db, User.of_staff(lead), now)
  claim succeeds and result.items.map(item => item.card) == saved.cards.values()
  claim succeeds and every item in result.items { item.is_right(saved) }
  claim succeeds and circles.are_arrows_of(result.arrows, saved)

  board = access.team_board(db, User.of_staff(lead), now)
  arrows = circles.arrows(board)
  Overview {
    items: board.cards.values().map(card => OpenItem(board, card)),
    arrows,
    circles: circles.find(board, arrows),
    stale_after: db.stale_after,
  }
}

// Nobody is waiting on an item that has just ended.
export query waiters_on(lead: Staff, db: State, now: Now, id: Text) -> List<Waiter> {
  spec saved = access.team_board(db, User.of_staff(lead), now)
  claim if saved.cards.get(id) is some(item) {
    succeeds
      and chains.are_held_up(result, saved, [item])
      and result.all(waiter => waiter.is_explained(saved, [item]))
  }

  board = access.team_board(db, User.of_staff(lead), now)
  card = board.cards.get(id) else return []
  chains.waiters_on(board, [card])
}

export mutation set_stale_after(_lead: Staff, edit db: State, days: StaleAfter) {
  db.stale_after = days
}
