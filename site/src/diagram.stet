// Draws each item that's stale or in a wait as a box, with an arrow to whatever it's waiting for.
import viewport
import extra/zoomable { Zoom, Zoomable }
import ../../src/circles { Arrow, Mark }
import ../../src/listing { OpenItem }
import ./badges
import ./diagram_columns { Edge }
import ./diagram_layout { Layout, Point, box_width, column_gap, usual_box_height }
import ./isolated { Isolated }

fn touches(arrow: Arrow, id: Str) -> Bool { arrow.waiting_id == id or arrow.needed_id == id }

fn edges_between(items: [OpenItem], arrows: [Arrow]) -> List<Edge> {
  var numbers = Map<Text, Int>()
  for number, item in items { numbers[item.card.id] = number }

  arrows.map(arrow => Edge {
    from: numbers.get(arrow.waiting_id) else panic("only an open item waits"),
    to: numbers.get(arrow.needed_id) else panic("only an open item is waited for"),
  })
}

// A curve that's level at each of the points.
fn curve_through(points: [Point]) -> Text {
  var path: Text = "M {points[0].x} {points[0].y}"
  for i in 1..points.size {
    (from, to) = (points[i - 1], points[i])
    middle = (from.x + to.x) / 2
    path.add(" C {middle} {from.y} {middle} {to.y} {to.x} {to.y}")
  }

  path
}

// On a phone the frame has a fixed shape, which is its width over its height. On a larger screen it
// has none, and is at least as tall as the drawing.
fn frame_shape(window_width: Int, window_height: Int) -> Int? {
  if window_height <= 480 and window_width > window_height { return 3 }
  if window_width <= 640 { 1 } else { none }
}

// How many of the drawing's pixels the frame is wide, when it shows them all.
fn span(layout: Layout, shape: Int?) -> F64 {
  F64(max(layout.width, layout.height * (shape else 0)))
}

// About what the page's margins take of a phone's width.
const side_margins = 34

// Shows the drawing at its full size, around one box. The box moves off the middle to keep the
// frame filled, though never downward, since the foot of the frame may be off the screen.
fn zoom_on(corner: Point, layout: Layout, shape: Int, window_width: Int) -> Zoom {
  (width, across) = (max(box_width, window_width - side_margins), span(layout, shape))
  (spare_x, spare_y) = (max(0, layout.width - width) / 2, max(0, layout.height - width / shape) / 2)
  x = (corner.x + (box_width - layout.width) / 2).clamp(-spare_x, spare_x)
  y = max(corner.y + (usual_box_height - layout.height) / 2, -spare_y)
  Zoom(across / F64(width), 0.5 + F64(x) / across, 0.5 + F64(y * shape) / across)
}

// A box's arrows cross the gap beside it, and shouldn't end on the very edge of the frame.
const room_for_arrows = column_gap + 12

// How far the frame has to move, along one direction, to have a box and the room on each side of
// it. If those don't fit, that's to the box's middle. It's all in the drawing's pixels.
fn move_to_show(start: Int, size: Int, frame_middle: F64, frame_size: F64) -> F64 {
  offset = F64(start) + F64(size) / 2.0 - frame_middle
  spare = max(0.0, (frame_size - F64(size)) / 2.0 - F64(room_for_arrows))
  offset - offset.clamp(-spare, spare)
}

// Moves a frame that has no fixed shape to the nearest box, unless it shows one with its arrows.
fn with_box_in_view(zoom: Zoom, layout: Layout, box_height: Int) -> Zoom {
  (width, height) = (F64(layout.width), F64(layout.height))
  moves = layout.corners.map(
    corner => (
      move_to_show(corner.x, box_width, zoom.x * width, width / zoom.scale),
      move_to_show(corner.y, box_height, zoom.y * height, height / zoom.scale),
    )
  )
  (right, down) = moves.min_by(((x, y)) => x.abs() + y.abs()) else return zoom
  Zoom(zoom.scale, zoom.x + right / width, zoom.y + down / height)
}

// If any arrows are `singled_out`, the rest of the diagram fades. `on.open` gets an item's id.
pub view Diagram(items: [OpenItem], arrows: [Arrow], singled_out: [Arrow], on.open: Text) {
  live drawn =
    items.filter(item => item.card.is_stale or arrows.any(arrow => touches(arrow, item.card.id)))
  live edges = edges_between(@drawn, arrows)
  live has_away_line = @drawn.any(item => item.card.away_through is not none)
  live box_height = usual_box_height + (if @has_away_line { 20 } else { 0 })
  live layout = diagram_layout.arrange(@drawn.size, @edges, box_height: @box_height)
  live is_focused = not singled_out.is_empty()
  live shape = frame_shape(viewport.width, viewport.height)
  var zoom = Zoom()
  var last_scale = 1.0

  // After this the view is the lead's own, and a colleague's change doesn't move it.
  task open_at_a_readable_size {
    restart on @shape

    most = @drawn.map(item => item.held_up).max()
    @zoom = match (@shape, @drawn.find_where(item => item.held_up == most)) {
      (some(fixed), some(i)) => zoom_on(@layout.corners[i], @layout, fixed, viewport.width)
      else => Zoom()
    }
  }

  // "Zoom in" or a double click doubles the scale, or nearly so at its limit of 1,000, around a
  // point where there may be no box. A pinch goes in smaller steps, and is left to follow the hand.
  task keep_a_box_in_view {
    restart on @zoom.scale

    if @shape is none and @zoom.scale > 1.9 * @last_scale {
      @zoom = with_box_in_view(@zoom, @layout, @box_height)
    }

    @last_scale = @zoom.scale
  }

  <figure class="diagram">
    <Zoomable
      label="Diagram of the waits"
      zoom={edit @zoom}
      most={max(4.0, span(@layout, @shape) / 250.0)}
    >
      <svg
        viewBox="0 0 {@layout.width} {@layout.height}"
        class.fixed={@shape is not none}
        style.aspect-ratio={@shape}
      >
        <defs>
          for mark in Mark.all {
            <marker
              id="head-{mark.name}"
              class="head {mark.name}"
              markerWidth="6"
              markerHeight="6"
              refX="5.5"
              refY="3"
              orient="auto"
            >
              <path d="M 0 0.5 L 6 3 L 0 5.5 z"/>
            </marker>
          }
        </defs>
        for i, arrow in arrows key i {
          <path
            class="arrow {arrow.mark.name}"
            class.faded={@is_focused and not singled_out.has(arrow)}
            d={curve_through(@layout.lines[i])}
            role="img"
            aria-label="{@drawn[@edges[i].from].card.title} waits for {@drawn[@edges[i].to].card.title}"
          />
        }
        for i, item in @drawn key item.card.id {
          corner = @layout.corners[i]
          <foreignObject
            class="frame"
            x="{corner.x}"
            y="{corner.y}"
            width="{box_width}"
            height="{@box_height}"
            class.faded={@is_focused and not singled_out.any(arrow => touches(arrow, item.card.id))}
          >
            <ItemBox item={item} on.click={on.open(item.card.id)}/>
          </foreignObject>
        }
      </svg>
    </Zoomable>
    <Legend/>
  </figure>
}

view ItemBox(item: OpenItem, ...button) {
  <button
    class="plain box"
    class.stale={item.card.is_stale}
    class.deadlock={item.is_deadlocked}
    ...
  >
    <span class="title"><Isolated text={item.card.title}/></span>
    <small class="owner"><Isolated text={item.card.owner}/></small>
    if item.card.away_through is some(last) { <small class="away">{badges.away_text(last)}</small> }
    <small class="figures">
      <span class="age">{badges.age_text(item.card)}</span>
      if item.held_up > 0 { <b>"Holds up {item.held_up}"</b> }
    </small>
  </button>
}

view Legend() {
  <figcaption>
    <span><i class="line ordinary"></i>"Waits for"</span>
    <span><i class="line circle"></i>"In a circle of people"</span>
    <span><i class="line deadlock"></i>"In a deadlock"</span>
    <span><i class="swatch"></i>"Stale"</span>
  </figcaption>
}
