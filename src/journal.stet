// What everyone wrote and did on a past day, for someone who is catching up.
import text_search
import time { Date }
import server/backend { Now, User }
import ./access
import ./account
import ./check_ins { Posted }
import ./state { Outcome, State }

// One person's side of a handover, with the other's name.
pub type Side = given(to: Text) | taken(from: Text)

// A deed with no outcome and no handover is the planning of an item.
pub data Deed {
  title: Text,
  outcome: Outcome? = none,
  is_by_disabling: Bool = false,
  handover: Side? = none,
}

pub data Entry { key id: Text, name: Text, check_in: Posted?, deeds: List<Deed> }
pub data Day { date: Date, entries: List<Entry> }

// Each entry covers that date where its author was. With no date, it's the reader's today.
export query day(user: User, db: State, now: Now, wanted: Date?) -> Day {
  date = wanted else db.today_for(user.id, now)
  deeds = deeds_on(db, user, date)
  var entries = access.teammates(db, user).map(((id, person)) => Entry {
    id,
    name: person.name,
    check_in: check_ins.find(db, user, id, date),
    deeds: deeds.filter(((doer_id, _)) => doer_id == id).map(((_, deed)) => copy deed),
  })

  entries.retain(entry => entry.check_in is not none or not entry.deeds.is_empty())
  entries.sort_by(entry => text_search.fold(entry.name))
  Day { date, entries }
}

// Each deed of that date, after the id of whoever it's listed under.
fn deeds_on(db: State, user: User, date: Date) -> List<(Text, Deed)> {
  endings = access.items_ended_on(db, user, date).filter_map(item => {
    ending = try item.ending
    deed = Deed {
      title: item.title,
      outcome: ending.outcome,
      is_by_disabling: ending.is_by_disabling,
    }

    some((copy item.owner_id, deed))
  })

  // An item that one person planned and ended on the same day is only listed as ended.
  plans = access.items_planned_on(db, user, date).filter_map(((id, item)) => {
    planner_id = db.handovers.get((id, 0))?.from_id else item.owner_id
    if planner_id == item.owner_id and item.ending?.date == date { return none }
    some((copy planner_id, Deed { title: item.title }))
  })

  taken = access.handovers_taken_on(db, user, date).map((((id, _), handover)) => {
    side = Side.taken(from: account.name_of(db, handover.from_id))
    (copy handover.to_id, Deed { title: db.title_of(id), handover: side })
  })

  given = access.handovers_given_on(db, user, date).map((((id, _), handover)) => {
    side = Side.given(to: account.name_of(db, handover.to_id))
    (copy handover.from_id, Deed { title: db.title_of(id), handover: side })
  })

  endings + plans + taken + given
}
