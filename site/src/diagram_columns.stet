// The first half of laying out the diagram: which boxes belong together, and each one's column.
// Boxes are known by number.

pub data Edge { from: Int, to: Int }

// Boxes that are joined by edges, whichever way those point. The largest group is first.
pub fn groups(count: Int, edges: [Edge]) -> List<List<Int>> {
  var neighbors = List.filled(count, List<Int>())
  for edge in edges {
    neighbors[edge.from].push(edge.to)
    neighbors[edge.to].push(edge.from)
  }

  var found = List<List<Int>>(), is_seen = List.filled(count, false)
  for start in 0..count {
    if is_seen[start] { continue }
    var group = List<Int>(), to_visit: List<Int> = [start]
    while to_visit.pop() is some(box) {
      if is_seen[box] { continue }
      is_seen[box] = true
      group.push(box)
      to_visit.extend(neighbors[box])
    }

    found.push(group.sorted())
  }

  found.sorted_by(group => -group.size)
}

// Gives each box a column, so that every edge points to the right, unless it closes a circle.
pub fn columns(count: Int, edges: [Edge]) -> List<Int> {
  ranks = ranks_in_flow(count, edges)
  forward = edges
    .map(edge => if ranks[edge.from] < ranks[edge.to] {
      edge
    } else {
      Edge { from: edge.to, to: edge.from }
    })
    .sorted_by(edge => ranks[edge.from])

  var column_of = List.filled(count, 0)
  for edge in forward {
    column_of[edge.to] = max(column_of[edge.to], column_of[edge.from] + 1)
  }

  // Each box then moves up to the nearest one that it points at, which keeps the edges short.
  for edge in forward.reversed() {
    targets = forward.filter(other => other.from == edge.from).map(other => column_of[other.to])
    column_of[edge.from] = (targets.min() else panic("this edge is one of them")) - 1
  }

  column_of
}

// Numbers the boxes by a depth-first search, so that only an edge in a circle leads to a lower one.
fn ranks_in_flow(count: Int, edges: [Edge]) -> List<Int> {
  var ranks = List.filled(count, 0), is_seen = List.filled(count, false), next_rank = count
  for start in 0..count {
    if is_seen[start] { continue }
    var path: List<Int> = [start]
    while path.last() is some(box) {
      is_seen[box] = true
      if edges.first_where(edge => edge.from == box and not is_seen[edge.to]) is some(onward) {
        path.push(onward.to)
      } else {
        next_rank -= 1
        ranks[box] = next_rank
        _ = path.pop()
      }
    }
  }

  ranks
}
