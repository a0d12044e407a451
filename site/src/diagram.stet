// Draws each item that's stale or in a wait as a box, with an arrow to whatever it's waiting for.
import viewport
import ../../src/circles { Arrow, Mark }
import ../../src/listing { OpenItem }
import ./badges
import ./diagram_columns { Edge }
import ./diagram_layout { Point, box_width, usual_box_height }
import ./diagram_zoom { ZoomFrame }
import ./isolated { Isolated }

// Every box is this much taller if any says "Away through …". diagram.css gives that line 18
// pixels.
const away_line_height = 20

fn touches(arrow: Arrow, id: Str) -> Bool { arrow.waiting_id == id or arrow.needed_id == id }

fn edges_between(items: [OpenItem], arrows: [Arrow]) -> List<Edge> {
  var numbers = Map<Text, Int>()
  for number, item in items { numbers[item.card.id] = number }

  arrows.map(arrow => Edge {
    from: numbers.get(arrow.waiting_id) else panic("only an open item waits"),
    to: numbers.get(arrow.needed_id) else panic("only an open item is waited for"),
  })
}

// A curve that's level at each of the points.
fn curve_through(points: [Point]) -> Text {
  var path: Text = "M {points[0].x} {points[0].y}"
  for i in 1..points.size {
    (from, to) = (points[i - 1], points[i])
    middle = (from.x + to.x) / 2
    path.add(" C {middle} {from.y} {middle} {to.y} {to.x} {to.y}")
  }

  path
}

// The number of the first item that holds up the most colleagues.
fn holding_up_most(items: [OpenItem]) -> Int? {
  most = items.map(item => item.held_up).max()
  items.find_where(item => item.held_up == most)
}

// If any arrows are `singled_out`, the rest of the diagram fades. `on.open` gets an item's id.
pub view Diagram(items: [OpenItem], arrows: [Arrow], singled_out: [Arrow], on.open: Text) {
  live drawn =
    items.filter(item => item.card.is_stale or arrows.any(arrow => touches(arrow, item.card.id)))
  live edges = edges_between(@drawn, arrows)
  live has_away_line = @drawn.any(item => item.card.away_through is not none)
  live box_height = usual_box_height + (if @has_away_line { away_line_height } else { 0 })
  live layout = diagram_layout.arrange(@drawn.size, @edges, box_height: @box_height)
  live is_focused = not singled_out.is_empty()
  live screen = diagram_zoom.screen_of(viewport.width, viewport.height)

  <figure class="diagram">
    <ZoomFrame
      screen={@screen}
      layout={@layout}
      box_height={@box_height}
      opening_box={holding_up_most(@drawn)}
    >
      <svg
        viewBox="0 0 {@layout.width} {@layout.height}"
        class.fixed={@screen is :phone(_)}
        style.aspect-ratio={if @screen is :phone(shape) { shape }}
      >
        <defs>
          for mark in Mark.all {
            <marker
              id="head-{mark.name}"
              class="head {mark.name}"
              markerWidth="6"
              markerHeight="6"
              refX="5.5"
              refY="3"
              orient="auto"
            >
              <path d="M 0 0.5 L 6 3 L 0 5.5 z"/>
            </marker>
          }
        </defs>
        for i, arrow in arrows key i {
          <path
            class="arrow {arrow.mark.name}"
            class.faded={@is_focused and not singled_out.has(arrow)}
            d={curve_through(@layout.lines[i])}
            role="img"
            aria-label="{@drawn[@edges[i].from].card.title} waits for {@drawn[@edges[i].to].card.title}"
          />
        }
        for i, item in @drawn key item.card.id {
          corner = @layout.corners[i]
          <foreignObject
            class="frame"
            x="{corner.x}"
            y="{corner.y}"
            width="{box_width}"
            height="{@box_height}"
            class.faded={@is_focused and not singled_out.any(arrow => touches(arrow, item.card.id))}
          >
            <ItemBox item={item} on.click={on.open(item.card.id)}/>
          </foreignObject>
        }
      </svg>
    </ZoomFrame>
    <Legend/>
  </figure>
}

view ItemBox(item: OpenItem, ...button) {
  <button
    class="plain box"
    class.stale={item.card.is_stale}
    class.deadlock={item.is_deadlocked}
    ...
  >
    <span class="title"><Isolated text={item.card.title}/></span>
    <small class="owner"><Isolated text={item.card.owner}/></small>
    if item.card.away_through is some(last) { <small class="away">{badges.away_text(last)}</small> }
    <small class="figures">
      <span class="age">{badges.age_text(item.card)}</span>
      if item.held_up > 0 { <b>"Holds up {item.held_up}"</b> }
    </small>
  </button>
}

view Legend() {
  <figcaption>
    <span><i class="line ordinary"></i>"Waits for"</span>
    <span><i class="line circle"></i>"In a circle of people"</span>
    <span><i class="line deadlock"></i>"In a deadlock"</span>
    <span><i class="swatch"></i>"Stale"</span>
  </figcaption>
}
