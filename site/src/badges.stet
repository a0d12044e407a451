// The small facts that are shown beside an item, on every screen.
import time { Date }
import /share/bidi
import ../../src/away { Period }
import ../../src/board { Card }
import ../../src/listing { OpenItem }
import ./clock
import ./isolated { Isolated }

pub fn age_text(card: Card) -> Text {
  if card.age == 0 { return "New today" }
  days = card.age.with_noun("day", "days")
  if card.is_stale { "Stale, {days} old" } else { "{days} old" }
}

// Such as "12 March", with the year if it isn't this one.
fn day_text(day: Date) -> Text {
  text: Text = "{day.day} {time.month_names[day.month - 1]}"
  if day.year == time.date(clock.now).year { text } else { "{text} {day.year}" }
}

pub fn period_text(period: Period) -> Text {
  if period.first == period.last { return "Away on {day_text(period.last)}" }
  "Away from {day_text(period.first)} through {day_text(period.last)}"
}

pub fn away_text(last: Date) -> Text { "Away through {day_text(last)}" }

// This draws nothing for someone who isn't away.
pub view Away(through: Date?) {
  if through is some(last) { " " <span class="badge away">{away_text(last)}</span> }
}

// After an item's wording, a bare "Away" would read as if whoever is waiting were away.
pub view OwnerAway(card: Card) {
  if card.away_through is some(last) {
    " "
    <span class="badge away">"{bidi.isolate(card.owner)} is away through {day_text(last)}"</span>
  }
}

pub view WaitingFor(needed: Card) {
  "Waiting for " <b><Isolated text={needed.owner}/></b> ": " <Isolated text={needed.title}/>
  <OwnerAway card={needed}/>
}

pub view Facts(item: OpenItem, counts_held_up: Bool = true) {
  <p class="facts">
    if counts_held_up and item.held_up > 0 {
      <span class="badge primary holds-up">
        "Holds up {item.held_up.with_noun("colleague", "colleagues")}"
      </span>
    }
    <span class="badge age" class.warning={item.card.is_stale}>{age_text(item.card)}</span>
    if item.is_deadlocked { <span class="badge danger deadlocked">"In a deadlock"</span> }
  </p>
}
