import random

const box_count = 9

type BoxNumber = Int where 0 <= it < box_count

// The server has each wait once, and no item waits for itself.
fn edges_of(pairs: [(BoxNumber, BoxNumber)]) -> List<Edge> {
  var edges = List<Edge>()
  for (from, to) in Set.of(pairs) {
    if from != to { edges.push(Edge { from, to }) }
  }

  edges
}

// Whether the rectangle from a to b reaches inside the box at `corner`.
fn enters(a: Point, b: Point, corner: Point) -> Bool {
  min(a.x, b.x) < corner.x + box_width
    and max(a.x, b.x) > corner.x
    and min(a.y, b.y) < corner.y + usual_box_height
    and max(a.y, b.y) > corner.y
}

fn is_on_side(point: Point, corner: Point) -> Bool {
  (point.x == corner.x or point.x == corner.x + box_width)
    and corner.y < point.y < corner.y + usual_box_height
}

test "every box is in the picture, and none overlaps another" (
  pairs: List<(BoxNumber, BoxNumber)>,
) {
  layout = arrange(box_count, edges_of(pairs))
  for corner in layout.corners {
    opposite = Point { x: corner.x + box_width, y: corner.y + usual_box_height }
    expect corner.x > 0
      and corner.y > 0
      and opposite.x < layout.width
      and opposite.y < layout.height
    expect layout.corners.count(other => enters(corner, opposite, other)) == 1
  }
}

test "each line joins its own two boxes, and runs behind none" (
  pairs: List<(BoxNumber, BoxNumber)>,
) {
  edges = edges_of(pairs)
  layout = arrange(box_count, edges)
  for number, edge in edges {
    line = layout.lines[number]
    expect is_on_side(line[0], layout.corners[edge.from])
    expect is_on_side(line[line.size - 1], layout.corners[edge.to])
    for i in 1..line.size {
      expect not layout.corners.any(corner => enters(line[i - 1], line[i], corner))
    }
  }
}

test "with no circles, every line runs to the right" (pairs: List<(BoxNumber, BoxNumber)>) {
  edges = edges_of(pairs).filter(edge => edge.from > edge.to)
  for line in arrange(box_count, edges).lines { expect line[0].x < line[line.size - 1].x }
}

test "two items that wait for each other get two separate lines" {
  lines = arrange(2, edges_of([(0, 1), (1, 0)])).lines
  expect lines[0].all(point => not lines[1].has(point))
}

// The lead's tab is frozen while this runs, so don't raise this test's time limit.
test "1,500 lines are laid out quickly, however many boxes they join and however far they reach" {
  (count, has_chain) = (each(80, 400, 1_000), each(false, true))
  var rng = random.new(1), edges = List<Edge>()

  // A chain gives each box a column, so the other lines cross the most columns that they can.
  if has_chain {
    edges = List.filled_by(count - 1, box => Edge { from: box, to: box + 1 })
  }

  while edges.size < 1_500 {
    edge = Edge { from: rng.below(count), to: rng.below(count) }
    if edge.from != edge.to and not edges.has(edge) { edges.push(edge) }
  }

  layout = arrange(count, edges)
  for number, edge in edges {
    expect is_on_side(layout.lines[number][0], layout.corners[edge.from])
  }
}
