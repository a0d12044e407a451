// Where everyone stands, as they'd have said at the meeting.
import text_search
import time { Date }
import server/backend { Now, User }
import ./access
import ./calendar
import ./check_ins { Posted }
import ./listing { EndedItem, OpenItem }
import ./state { State }

// `today` is the date where they are.
pub data Teammate {
  key id: Text,
  name: Text,
  zone: Text?,
  today: Date,
  check_in: Posted?,
  open: List<OpenItem>,
  finished: List<EndedItem>,
}

// They're in order of name, but those with nothing to show come last.
export query everyone(user: User, db: State, now: Now) -> List<Teammate> {
  spec saved = access.team_board(db, user, now)
  claim succeeds and every id: Text {
    result.any(teammate => teammate.id == id) == db.has_teammate(id)
  }

  claim succeeds
    and every teammate in result { listing.is_list_of(teammate.open, saved, teammate.id) }

  board = access.team_board(db, user, now)
  present = access.teammates(db, user).filter(((_, person)) => not person.has_left)
  teammates = present.map(((id, person)) => {
    today = calendar.today(person.zone, now)
    Teammate {
      id,
      name: person.name,
      zone: person.zone,
      today,
      check_in: check_ins.recent(db, user, id, today),
      open: listing.open_items(board, id),
      finished: listing.recently_ended(db, user, id, today).filter(it => it.outcome is :finished),
    }
  })

  prove every id: Text { present.any(row => row.0 == id) == db.has_teammate(id) }
  prove every i, row in present { teammates[i].id == row.0 }
  prove every id: Text {
    teammates.any(teammate => teammate.id == id) == db.has_teammate(id)
  }

  teammates.sorted_by(teammate => (teammate.is_quiet(), text_search.fold(teammate.name)))
}

fn Teammate.is_quiet(self) -> Bool {
  @check_in is none and @open.is_empty() and @finished.is_empty()
}
