// The small facts that are shown beside an item, on every screen.

pub fn age_text(days: Int) -> Text {
  if days == 0 { "New today" } else { "{days.with_noun("day", "days")} old" }
}

pub view Age(days: Int) { <span class="badge age">{age_text(days)}</span> }

pub view HoldsUp(count: Int) {
  if count > 0 {
    <span class="badge primary holds-up">
      "Holds up {count.with_noun("colleague", "colleagues")}"
    </span>
  }
}
