// Where everyone stands, as they'd have said at the meeting.
import text_search
import time { Date }
import server/backend { Now, User }
import ./access
import ./board { Board }
import ./calendar
import ./check_ins { Posted }
import ./listing { EndedItem, OpenItem }
import ./state { Period, Person, State }

// `today` is the date where they are, and `has_checked_in` is for that date. `check_in` is their
// latest, which may be for another. `is_counted` says whether the count of check-ins includes them.
pub data Teammate {
  key id: Text,
  name: Text,
  zone: Text?,
  today: Date,
  time_away: Period?,
  is_away: Bool,
  may_offer_for: Bool,
  has_checked_in: Bool,
  is_counted: Bool,
  check_in: Posted?,
  open: List<OpenItem>,
  finished: List<EndedItem>,
}

// Whether `teammates` has just those who are on the team, each with their own list.
spec fn is_the_team(teammates: [Teammate], db: State, saved: Board) -> Bool {
  has_everyone = every id: Text {
    teammates.any(teammate => teammate.id == id) == db.has_teammate(id)
  }

  has_everyone
    and every teammate in teammates { listing.is_list_of(teammate.open, saved, teammate.id) }
}

export query everyone(user: User, db: State, now: Now) -> List<Teammate> {
  claim succeeds and is_the_team(result, db, access.team_board(db, user, now))

  teammates = with_their_items(db, user, now)
  checked_in = teammates.map(teammate => Teammate {
    ..teammate,
    check_in: check_ins.recent(db, user, teammate.id, teammate.today),
  })

  prove every i, teammate in teammates { checked_in[i].id == teammate.id }
  prove every id: Text {
    checked_in.any(teammate => teammate.id == id) == db.has_teammate(id)
  }

  in_order(checked_in)
}

// They're in order of name, but those with nothing to show come last.
fn in_order(teammates: [Teammate]) -> List<Teammate> {
  teammates.sorted_by(teammate => (teammate.is_quiet(), text_search.fold(teammate.name)))
}

// This leaves out the notes, so that the proof in privacy.stet needn't look inside it.
fn with_their_items(db: State, user: User, now: Moment) -> List<Teammate> {
  claim is_the_team(result, db, access.team_board(db, user, now))

  board = access.team_board(db, user, now)
  present = access.teammates(db, user).filter(((_, person)) => not person.has_left)
  teammates = present.map(((id, person)) => Teammate(db, user, board, id, person, now))
  prove every id: Text { present.any(row => row.0 == id) == db.has_teammate(id) }
  prove every i, row in present { teammates[i].id == row.0 }
  prove every id: Text {
    teammates.any(teammate => teammate.id == id) == db.has_teammate(id)
  }

  teammates
}

fn Teammate.new(
  db: State,
  user: User,
  board: Board,
  id: Str,
  person: Person,
  now: Moment,
) -> Teammate {
  claim result.id == id and listing.is_list_of(result.open, board, id)

  today = calendar.today(person.zone, now)
  is_away = db.away_through(id, now) is not none
  has_checked_in = access.check_in(db, user, (id, today)) is not none
  Teammate {
    id,
    name: person.name,
    zone: person.zone,
    today,
    time_away: access.time_away(db, user, id, today),
    is_away,
    may_offer_for: access.may_offer_for(db, user, id, now),
    has_checked_in,
    // Everyone gets a zone when they first open the app.
    is_counted: has_checked_in or (not is_away and person.zone is not none),
    check_in: none,
    open: listing.open_items(board, id),
    finished: listing.recently_ended(db, user, id, today).filter(it => it.outcome is :finished),
  }
}

fn Teammate.is_quiet(self) -> Bool {
  @check_in is none and @open.is_empty() and @finished.is_empty()
}
