// The small facts that are shown beside an item, on every screen.
import ../../src/board { Card }
import ../../src/listing { OpenItem }

pub fn age_text(card: Card) -> Text {
  if card.age == 0 { return "New today" }
  days = card.age.with_noun("day", "days")
  if card.is_stale { "Stale, {days} old" } else { "{days} old" }
}

pub view Facts(item: OpenItem) {
  <p class="facts">
    if item.held_up > 0 {
      <span class="badge primary holds-up">
        "Holds up {item.held_up.with_noun("colleague", "colleagues")}"
      </span>
    }
    <span class="badge age" class.warning={item.card.is_stale}>{age_text(item.card)}</span>
    if item.is_deadlocked { <span class="badge danger deadlocked">"In a deadlock"</span> }
  </p>
}
