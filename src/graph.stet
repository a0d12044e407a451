// What waits for what, by id. The ids may be of items or of people, and there may be circles.

// `waiters` has the ids that directly wait for each id.
pub type Graph { waiters: Map<Text, List<Text>> = Map() }

pub spec fn Graph.waits_for(self, waiter: Str, needed: Str) -> Bool {
  @waiters.get(needed) is some(ids) and ids.has(waiter)
}

// Whether a chain of at most `steps` waits leads from `waiter` to `needed`.
spec fn Graph.is_within(self, waiter: Str, needed: Str, steps: Int) -> Bool {
  decreases steps

  if steps <= 0 { return false }
  @waits_for(waiter, needed) or any next: Text {
    @waits_for(waiter, next) and @is_within(next, needed, steps - 1)
  }
}

// Whether `waiter` waits for `needed`, directly or down a chain.
pub spec fn Graph.is_behind(self, waiter: Str, needed: Str) -> Bool {
  any steps: Int { @is_within(waiter, needed, steps) }
}

// Each wait is a waiter's id, and then the id that it needs.
pub fn Graph.new(waits: [(Text, Text)]) -> Graph {
  claim every waiter: Text {
    every needed: Text {
      result.waits_for(waiter, needed) == waits.any(wait => wait.0 == waiter and wait.1 == needed)
    }
  }

  var graph = Graph {}
  for (waiter, needed) in waits { graph.waiters.get_or_insert(needed, []).push(waiter) }

  graph
}

// Finds all that's behind `start`, the nearest first. Each id comes with the next one on its
// shortest chain to `start`, which is among them itself if it's in a circle.
pub fn Graph.behind(self, start: Str) -> Map<Text, Text> {
  claim every id: Text { result.has(id) == @is_behind(id, start) }

  var found = Map<Text, Text>(), queue: List<Text> = [start], visited: Size = 0
  while visited < queue.size {
    // All that's found has a chain to `start`, and all that's visited has had its waiters found.
    invariant every id: Text {
      if found.has(id) { @is_within(id, start, visited) }
    }

    invariant every i in 0..visited { @has_waiters_in(found, queue[i]) }

    needed = copy queue[visited]
    waiters = @waiters.get(needed) else []
    prove queue.has(needed)
    prove every id: Text {
      if found.has(id) { @is_within(id, start, visited + 1) }
    } by {
      one_more_step_is_enough(self, id, start, visited)
    }

    for at, waiter in waiters {
      invariant every id: Text { queue.has(id) == (id == start or found.has(id)) }
      invariant every id: Text {
        if found.has(id) { @is_within(id, start, visited + 1) }
      }

      invariant every i in 0..visited { @has_waiters_in(found, queue[i]) }
      invariant every i in 0..at { found.has(waiters[i]) }

      if found.has(waiter) { continue }
      found[waiter] = needed
      queue.push(waiter)
    }

    visited += 1
  }

  // All that's found has now been visited, so no chain can come in from anywhere else.
  prove every id: Text {
    every steps: Int {
      if @is_within(id, start, steps) { found.has(id) }
    }
  } by {
    no_chain_is_missed(self, found, id, start, steps)
  }

  found
}

// The shortest circle that a wait is part of, if there is one. It begins with `waiter` and
// `needed`, each id waits for the next, and the last waits for the first.
pub fn Graph.circle_through(self, waiter: Str, needed: Str) -> List<Text>? {
  claim (result is not none) == @is_behind(needed, waiter)

  next_ids = @behind(waiter)
  if not next_ids.has(needed) { return none }
  var circle: List<Text> = [waiter], id: Text = needed
  while id != waiter {
    circle.push(id)
    id = next_ids.get(id) else panic("each id that's found leads to another")
  }

  circle
}

// ## For the proof of `behind`

spec fn Graph.has_waiters_in(self, found: Map<Text, Text>, needed: Str) -> Bool {
  every waiter: Text {
    if @waits_for(waiter, needed) { found.has(waiter) }
  }
}

proof fn one_more_step_is_enough(graph: Graph, id: Str, start: Str, steps: Int) {
  decreases steps
  claim if graph.is_within(id, start, steps) { graph.is_within(id, start, steps + 1) }

  if steps <= 0 { return }
  prove every next: Text {
    if graph.is_within(next, start, steps - 1) { graph.is_within(next, start, steps) }
  } by {
    one_more_step_is_enough(graph, next, start, steps - 1)
  }
}

proof fn no_chain_is_missed(graph: Graph, found: Map<Text, Text>, id: Str, start: Str, steps: Int) {
  require every needed: Text {
    if needed == start or found.has(needed) { graph.has_waiters_in(found, needed) }
  }

  decreases steps
  claim if graph.is_within(id, start, steps) { found.has(id) }

  if steps <= 0 { return }
  prove every next: Text {
    if graph.is_within(next, start, steps - 1) { found.has(next) }
  } by {
    no_chain_is_missed(graph, found, next, start, steps - 1)
  }
}
