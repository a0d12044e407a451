// The circles of people who are waiting on each other, in words.
import icons { Icon }
import /share/bidi
import ../../src/circles { Circle }

// Such as "Ann waits for Bo, who waits for Ann."
fn in_words(circle: Circle) -> Text {
  names = circle.names.map(name => bidi.isolate(name))
  first = names[0]
  if names.size == 1 { return "{first}'s own items wait for each other." }
  "{first} waits for {names[1..].join(", who waits for ")}, who waits for {first}."
}

// `chosen_id` is the circle that's singled out in the diagram. Only deadlocks are always in view.
pub view CircleList(circles: [Circle], edit chosen_id: Text?) {
  var is_unfolded = false
  live others = circles.filter(circle => not circle.is_deadlock)

  // A highlight would otherwise stay on with its button hidden.
  fn toggle() {
    @is_unfolded = not @is_unfolded
    if @others.any(circle => circle.id == @chosen_id) { @chosen_id = none }
  }

  <ul class="circles">
    for circle in circles if circle.is_deadlock {
      <CircleRow circle={circle} chosen_id={edit @chosen_id}/>
    }
    if not @others.is_empty() {
      <li class="circle fold">
        <button class="plain" aria-expanded={@is_unfolded} on.click={toggle()}>
          <Icon name={if @is_unfolded { icons.chevron_down } else { icons.chevron_right }}/>
          {@others.size.with_noun("circle that isn't a deadlock", "circles that aren't deadlocks")}
        </button>
      </li>
    }
    if @is_unfolded {
      for circle in @others { <CircleRow circle={circle} chosen_id={edit @chosen_id}/> }
    }
  </ul>
}

view CircleRow(circle: Circle, edit chosen_id: Text?) {
  <li class={if circle.is_deadlock { "deadlock" } else { "circle" }}>
    <span class="kind">
      if circle.is_deadlock { "Deadlock" } else { "Circle" }
    </span>
    <div>
      <p class="title">{in_words(circle)}</p>
      <small class="muted">
        if circle.names.size == 1 {
          "None can go first, so they need to take a wait off."
        } else if circle.is_deadlock {
          "Their items wait for each other, so none can go first. They need to talk."
        } else if circle.arrows.any(arrow => arrow.mark is :deadlock) {
          "Some of these waits are in a deadlock above, so start with that."
        } else {
          "They're waiting for different items, so this may clear by itself."
        }
      </small>
    </div>
    <button
      class="ghost small"
      aria-pressed={@chosen_id == circle.id}
      on.click={@chosen_id = if @chosen_id == circle.id { none } else { circle.id }}
    >
      <Icon name={icons.focus}/>"Highlight"
    </button>
  </li>
}
