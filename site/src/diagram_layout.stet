// Places the diagram's boxes, and routes its lines between them. Sizes are in pixels.
import ./diagram_columns { Edge }

pub const box_width = 216
pub const usual_box_height = 92
pub const column_gap = 72

const column_step = box_width + column_gap
const row_gap = 20
const group_gap = 44
const margin = 28

// Small groups share a row, up to this many columns.
const least_columns = 4

pub data Point { x: Int, y: Int }

// `corners` has each box's top left corner, and `lines` has each edge's points, from its start.
pub data Layout { width: Int, height: Int, corners: List<Point>, lines: List<List<Point>> }

// A place in a column, for a box or for a line that's passing through. `hops` are the pieces of
// line that join it to other slots.
data Slot { column: Int, height: Int, top: Int = 0, hops: List<Edge> = [] }

fn Slot.left(self) -> Int { margin + @column * column_step }
fn Slot.middle(self) -> Int { @top + @height / 2 }

pub fn arrange(count: Int, edges: [Edge], box_height: Int = usual_box_height) -> Layout {
  var slots =
    diagram_columns.columns(count, edges).map(column => Slot { column, height: box_height })
  var routes = List<List<Int>>()
  for edge in edges { routes.push(add_route(edit slots, edge)) }

  hops = slots.flat_map(slot => copy slot.hops)
  column_count = max(least_columns, slots.map(slot => slot.column + 1).max() else 0)
  bottom = place_groups(edit slots, diagram_columns.groups(slots.size, hops), column_count)
  Layout {
    width: (column_count - 1) * column_step + box_width + 2 * margin,
    height: bottom + margin,
    corners: slots[..count].map(slot => Point { x: slot.left(), y: slot.top }),
    lines: routes.map(route => line_along(slots, route)),
  }
}

// Returns the slots that an edge goes through. It gets its own in each column that it crosses, so
// that it never runs behind a box.
fn add_route(edit slots: List<Slot>, edge: Edge) -> List<Int> {
  (first, last) = (slots[edge.from].column, slots[edge.to].column)
  var route: List<Int> = [edge.from]
  for step in 1..(last - first).abs() {
    route.push(slots.size)
    slots.push(Slot { column: if first < last { first + step } else { first - step }, height: 0 })
  }

  route.push(edge.to)
  for i in 1..route.size {
    hop = Edge { from: route[i - 1], to: route[i] }
    slots[hop.from].hops.push(hop)
    slots[hop.to].hops.push(hop)
  }

  route
}

// Sets the groups out like words on a page, and returns where the last row of them ends.
fn place_groups(edit slots: List<Slot>, groups: [List<Int>], column_count: Int) -> Int {
  var next_column = 0, top = margin, bottom = margin
  for group in groups {
    width = group.map(slot => slots[slot].column + 1).max() else 0
    var columns = List.filled(width, List<Int>())
    for slot in group { columns[slots[slot].column].push(slot) }

    height = columns.map(column => height_of(slots, column)).max() else 0
    untangle(edit slots, columns, height)

    if next_column + width > column_count { (next_column, top) = (0, bottom + group_gap) }
    for slot in group {
      slots[slot].column += next_column
      slots[slot].top += top
    }

    next_column += width
    bottom = max(bottom, top + height)
  }

  bottom
}

// Sorts each column by where its slots' neighbors are, a few times over, so that few lines cross.
fn untangle(edit slots: List<Slot>, take columns: List<List<Int>>, height: Int) {
  for column in columns { stack(edit slots, column, height) }

  for _ in 0..4 {
    for edit column in columns {
      column.sort_by(slot => middle_of_neighbors(slots, slot))
      stack(edit slots, column, height)
    }
  }
}

fn middle_of_neighbors(slots: [Slot], near: Int) -> Int {
  hops = slots[near].hops
  hops.sum(hop => slots[far_end(hop, near)].middle()) / max(1, hops.size)
}

fn height_of(slots: [Slot], column: [Int]) -> Int {
  column.sum(slot => slots[slot].height + row_gap) - row_gap
}

// Puts a column's slots one under another, in the middle of their group's height.
fn stack(edit slots: List<Slot>, column: [Int], height: Int) {
  var top = (height - height_of(slots, column)) / 2
  for slot in column {
    slots[slot].top = top
    top += slots[slot].height + row_gap
  }
}

fn line_along(slots: [Slot], route: [Int]) -> List<Point> {
  var points = List<Point>()
  for i in 1..route.size {
    hop = Edge { from: route[i - 1], to: route[i] }
    points.extend([port(slots, hop, hop.from), port(slots, hop, hop.to)])
  }

  points
}

fn far_end(hop: Edge, near: Int) -> Int {
  if hop.from == near { hop.to } else { hop.from }
}

// Where a hop meets one of its slots. Those that share a side are spread along it.
fn port(slots: [Slot], hop: Edge, near: Int) -> Point {
  (slot, far_column) = (slots[near], slots[far_end(hop, near)].column)
  sharing = slot.hops
    .filter(it => slots[far_end(it, near)].column == far_column)
    .sorted_by(it => slots[far_end(it, near)].middle())
  place = sharing.find(hop) else panic("this hop is one of them")
  Point {
    x: slot.left() + (if far_column > slot.column { box_width } else { 0 }),
    y: slot.top + slot.height * (place + 1) / (sharing.size + 1),
  }
}
