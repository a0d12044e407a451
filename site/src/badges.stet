// The small facts that are shown beside an item, on every screen.
import ../../src/listing { OpenItem }

pub fn age_text(days: Int) -> Text {
  if days == 0 { "New today" } else { "{days.with_noun("day", "days")} old" }
}

pub view Facts(item: OpenItem) {
  <p class="facts">
    if item.held_up > 0 {
      <span class="badge primary holds-up">
        "Holds up {item.held_up.with_noun("colleague", "colleagues")}"
      </span>
    }
    <span class="badge age" class.warning={item.card.is_stale}>
      if item.card.is_stale { "Stale, " }
      {age_text(item.card.age)}
    </span>
    if item.is_deadlocked { <span class="badge danger deadlocked">"In a deadlock"</span> }
  </p>
}
