// What everyone wrote and did on a past day, for someone who is catching up.
import text_search
import time { Date }
import server/backend { Now, User }
import ./access
import ./check_ins { Posted }
import ./state { Item, Outcome, State }

// A deed with no outcome is the planning of an item.
pub data Deed { title: Text, outcome: Outcome? = none, is_by_disabling: Bool = false }
pub data Entry { key id: Text, name: Text, check_in: Posted?, deeds: List<Deed> }
pub data Day { date: Date, entries: List<Entry> }

// Each entry covers that date where its author was. With no date, it's the reader's today.
export query day(user: User, db: State, now: Now, wanted: Date?) -> Day {
  date = wanted else db.today_for(user.id, now)

  // An item that was planned and ended on the same day is only listed as ended.
  items = access.items_ended_on(db, user, date)
    + access.items_planned_on(db, user, date).filter(item => item.ending?.date != date)

  var entries = access.teammates(db, user).map(((id, person)) => Entry {
    id,
    name: person.name,
    check_in: check_ins.find(db, user, id, date),
    deeds: items.filter(item => item.owner_id == id).map(item => deed_on(date, item)),
  })

  entries.retain(entry => entry.check_in is not none or not entry.deeds.is_empty())
  entries.sort_by(entry => text_search.fold(entry.name))
  Day { date, entries }
}

fn deed_on(date: Date, item: Item) -> Deed {
  if item.ending is some(ending) and ending.date == date {
    Deed { title: item.title, outcome: ending.outcome, is_by_disabling: ending.is_by_disabling }
  } else {
    Deed { title: item.title }
  }
}
