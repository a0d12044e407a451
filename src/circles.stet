// Finds people who are waiting on each other. That's a deadlock if their items wait for each other
// too, since then none of those can go first.
import ./board { Board, Card, Link }
import ./graph { Graph }

pub type Mark = ordinary | circle | deadlock
pub data Arrow { waiting_id: Text, needed_id: Text, mark: Mark }

// Each of the people waits for the next, and the last for the first. `arrows` are those waits. A
// deadlock among one person's own items has just their name.
pub data Circle { key id: Text, is_deadlock: Bool, names: List<Text>, arrows: List<Arrow> }

pub fn is_deadlocked(board: Board, id: Str) -> Bool {
  claim result == board.graph.is_behind(id, id)

  board.graph.behind(id).has(id)
}

fn owners(board: Board, waiting_id: Str, needed_id: Str) -> (Text, Text) {
  (board.card(waiting_id).owner_id, board.card(needed_id).owner_id)
}

// One person waits for another if any item of theirs waits for one of the other's.
fn people_graph(board: Board) -> Graph {
  claim every waiter: Text {
    every needed: Text {
      result.waits_for(waiter, needed) == board.links.any(link => {
        board.cards.get(link.waiting_id)?.owner_id == waiter
          and board.cards.get(link.needed_id)?.owner_id == needed
      })
    }
  }

  Graph(board.links.map(link => owners(board, link.waiting_id, link.needed_id)))
}

// Whether there's an arrow for each wait, the right way round and with the right mark.
pub spec fn are_arrows_of(drawn: [Arrow], board: Board) -> Bool {
  drawn.size == board.links.size and every i, link in board.links {
    drawn[i].waiting_id == link.waiting_id
      and drawn[i].needed_id == link.needed_id
      and is_mark_for(drawn[i].mark, board, people_graph(board), link)
  }
}

// A wait is in a deadlock if a chain of items leads back from what it needs, and otherwise in a
// circle if that item is a colleague's, and a chain of people leads back from them.
spec fn is_mark_for(mark: Mark, board: Board, people: Graph, link: Link) -> Bool {
  if board.graph.is_behind(link.needed_id, link.waiting_id) { return mark is :deadlock }
  waiting = board.cards.get(link.waiting_id) else return false
  needed = board.cards.get(link.needed_id) else return false
  if needed.owner_id != waiting.owner_id and people.is_behind(needed.owner_id, waiting.owner_id) {
    mark is :circle
  } else {
    mark is :ordinary
  }
}

// Every wait, marked by the worst that it's part of.
pub fn arrows(board: Board) -> List<Arrow> {
  claim are_arrows_of(result, board)

  people = people_graph(board)
  board.links.map(link => {
    Arrow {
      waiting_id: link.waiting_id,
      needed_id: link.needed_id,
      mark: mark_for(board, people, link),
    }
  })
}

fn mark_for(board: Board, people: Graph, link: Link) -> Mark {
  claim is_mark_for(result, board, people, link)

  if board.graph.behind(link.waiting_id).has(link.needed_id) { return :deadlock }
  (waiter, needed) = owners(board, link.waiting_id, link.needed_id)
  if waiter != needed and people.behind(waiter).has(needed) { :circle } else { :ordinary }
}

// A tangled team has far too many circles to list. So this gives the deadlocks and then the
// smallest circles, and leaves out any whose waits have all been shown already.
pub fn find(board: Board, all_arrows: [Arrow]) -> List<Circle> {
  people = people_graph(board)
  var candidates = all_arrows.filter_map(arrow => {
    if arrow.mark is :ordinary { return none }
    (waiter, needed) = owners(board, arrow.waiting_id, arrow.needed_id)
    ring = try (board.graph.circle_through(arrow.waiting_id, arrow.needed_id)
      else people.circle_through(waiter, needed))
    some((copy arrow, ring))
  })

  candidates.sort_by(((arrow, ring)) => (arrow.mark is not :deadlock, ring.size))

  var found = List<Circle>()
  for (arrow, ring) in candidates {
    if found.any(circle => circle.arrows.has(arrow)) { continue }
    found.push(
      if arrow.mark is :deadlock {
        of_items(board, ring)
      } else {
        of_people(board, ring, all_arrows)
      }
    )
  }

  found
}

// Each id with the one that it waits for.
fn steps(ring: [Text]) -> List<(Text, Text)> {
  List.filled_by(ring.size, i => (copy ring[i], copy ring[(i + 1) % ring.size]))
}

fn of_items(board: Board, ring: [Text]) -> Circle {
  // Someone is named once for a run of their own items.
  names = steps(ring).filter_map(((waiting_id, needed_id)) => {
    (waiter, needed) = owners(board, waiting_id, needed_id)
    if waiter == needed { none } else { some(copy board.card(waiting_id).owner) }
  })

  Circle {
    id: ring.join(" "),
    is_deadlock: true,
    names: if names.is_empty() { [copy board.card(ring[0]).owner] } else { names },
    arrows: steps(ring)
      .map(((waiting_id, needed_id)) => Arrow { waiting_id, needed_id, mark: :deadlock }),
  }
}

fn of_people(board: Board, ring: [Text], all_arrows: [Arrow]) -> Circle {
  var circle = Circle { id: ring.join(" "), is_deadlock: false, names: [], arrows: [] }
  for step in steps(ring) {
    waits = all_arrows.filter(arrow => owners(board, arrow.waiting_id, arrow.needed_id) == step)
    circle.names.push(board.card(waits[0].waiting_id).owner)
    circle.arrows.append(waits)
  }

  circle
}
