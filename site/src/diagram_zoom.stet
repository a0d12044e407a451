// The frame in which the diagram is moved and enlarged. On a phone it opens at full size, on one
// box. On a laptop it opens whole, and keeps a box in view as the lead zooms in.
import viewport
import extra/zoomable { Zoom, Zoomable }
import ./diagram_layout { Layout, Point, box_width, column_gap, usual_box_height }

// A phone's frame has a fixed shape, which is its width over its height. A laptop's is at least as
// tall as the drawing.
pub type Screen = phone(shape: Int) | laptop

pub fn screen_of(window_width: Int, window_height: Int) -> Screen {
  if window_height <= 480 and window_width > window_height { return :phone(shape: 3) }
  if window_width <= 640 { :phone(shape: 1) } else { :laptop }
}

// How many of the drawing's pixels the frame is wide, when it shows them all.
fn span(layout: Layout, screen: Screen) -> F64 {
  match screen {
    :phone(shape) => F64(max(layout.width, layout.height * shape))
    :laptop => F64(layout.width)
  }
}

// Zooming can go on until the frame is this many of the drawing's pixels wide, which is one box and
// a little room. So a box can be read however large the drawing is.
const closest_span = 250.0

// Even a small drawing can be enlarged this many times.
const least_enlargement = 4.0

// `opening_box` is the number of the box that a phone opens on.
pub view ZoomFrame(
  screen: Screen,
  layout: Layout,
  box_height: Int,
  opening_box: Int?,
  children: view(),
) {
  var zoom = Zoom()
  var last_scale = 1.0

  // After this the view is the lead's own, and a colleague's change doesn't move it.
  task open_at_a_readable_size {
    restart on screen

    @zoom = match (screen, opening_box) {
      (:phone(shape), some(i)) => zoom_on(layout.corners[i], layout, shape, viewport.width)
      else => Zoom()
    }
  }

  // "Zoom in" or a double click doubles the scale, or nearly so at its limit of 1,000, around a
  // point where there may be no box. A pinch goes in smaller steps, and is left to follow the hand.
  task keep_a_box_in_view {
    restart on @zoom.scale

    if screen is :laptop and @zoom.scale > 1.9 * @last_scale {
      @zoom = with_box_in_view(@zoom, layout, box_height)
    }

    @last_scale = @zoom.scale
  }

  <Zoomable
    label="Diagram of the waits"
    zoom={edit @zoom}
    most={max(least_enlargement, span(layout, screen) / closest_span)}
  >
    children()
  </Zoomable>
}

// ## On a phone

// About what the page's margins take of a phone's width.
const side_margins = 34

// Shows the drawing at its full size, around one box. The box moves off the middle to keep the
// frame filled, though never downward, since the foot of the frame may be off the screen.
fn zoom_on(corner: Point, layout: Layout, shape: Int, window_width: Int) -> Zoom {
  (width, across) = (max(box_width, window_width - side_margins), span(layout, :phone(shape)))
  (spare_x, spare_y) = (max(0, layout.width - width) / 2, max(0, layout.height - width / shape) / 2)
  x = (corner.x + (box_width - layout.width) / 2).clamp(-spare_x, spare_x)
  y = max(corner.y + (usual_box_height - layout.height) / 2, -spare_y)
  Zoom(across / F64(width), 0.5 + F64(x) / across, 0.5 + F64(y * shape) / across)
}

// ## On a laptop

// A box's arrows cross the gap beside it, and shouldn't end on the very edge of the frame.
const room_for_arrows = column_gap + 12

// How far the frame has to move, along one direction, to have a box and the room on each side of
// it. If those don't fit, that's to the box's middle. It's all in the drawing's pixels.
fn move_to_show(start: Int, size: Int, frame_middle: F64, frame_size: F64) -> F64 {
  offset = F64(start) + F64(size) / 2.0 - frame_middle
  spare = max(0.0, (frame_size - F64(size)) / 2.0 - F64(room_for_arrows))
  offset - offset.clamp(-spare, spare)
}

// Moves the frame to the nearest box, unless it shows one with its arrows.
fn with_box_in_view(zoom: Zoom, layout: Layout, box_height: Int) -> Zoom {
  (width, height) = (F64(layout.width), F64(layout.height))
  moves = layout.corners.map(
    corner => (
      move_to_show(corner.x, box_width, zoom.x * width, width / zoom.scale),
      move_to_show(corner.y, box_height, zoom.y * height, height / zoom.scale),
    )
  )
  (right, down) = moves.min_by(((x, y)) => x.abs() + y.abs()) else return zoom
  Zoom(zoom.scale, zoom.x + right / width, zoom.y + down / height)
}
