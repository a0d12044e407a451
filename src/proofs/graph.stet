// The proof of `Graph.behind`. It notes the depth at which the search finds each id, which is the
// length of the chain that it came by, and shows at the end that no chain is shorter.
part of graph

spec fn depth_of(depths: SpecMap<Text, Int>, id: Str) -> Int { depths.get(id) else 0 }

// The queue begins with the start itself, at depth 0.
spec fn depth_at(depths: SpecMap<Text, Int>, queue: [Text], at: Int) -> Int {
  if 0 < at < queue.size { depth_of(depths, queue[at]) } else { 0 }
}

// The queue has the start and then all that's found, in order of depth.
spec fn is_queued(
  found: Map<Text, Text>,
  depths: SpecMap<Text, Int>,
  queue: [Text],
  start: Str,
) -> Bool {
  if queue.size != found.size + 1 or queue[0] != start { return false }
  has_found = every i in 1..queue.size {
    found.has(queue[i]) and queue[i] == found.entry_list()[i - 1].key
  }

  has_found and every j in 1..queue.size {
    every i in 1..j { depth_of(depths, queue[i]) <= depth_of(depths, queue[j]) }
  }
}

// All that's found has a chain as long as its depth, whose first step leads to a lesser depth.
spec fn Graph.has_chains(
  self,
  found: Map<Text, Text>,
  depths: SpecMap<Text, Int>,
  start: Str,
) -> Bool {
  every id, next in found {
    @is_within(id, start, depth_of(depths, id))
      and depth_of(depths, id) > 0
      and @waits_for(id, next)
      and (next == start or (found.has(next) and depth_of(depths, next) < depth_of(depths, id)))
  }
}

// All that waits for `needed` has been found, at this depth or less.
spec fn Graph.has_waiters_in(
  self,
  found: Map<Text, Text>,
  depths: SpecMap<Text, Int>,
  needed: Str,
  depth: Int,
) -> Bool {
  every waiter: Text {
    if @waits_for(waiter, needed) { found.has(waiter) and depth_of(depths, waiter) <= depth }
  }
}

// Once all that's found has been visited, no chain can come in from anywhere else.
proof fn search_is_complete(
  graph: Graph,
  found: Map<Text, Text>,
  depths: SpecMap<Text, Int>,
  queue: [Text],
  start: Str,
) {
  require is_queued(found, depths, queue, start) and graph.has_chains(found, depths, start)
  require every i in 0..queue.size {
    graph.has_waiters_in(found, depths, queue[i], depth_at(depths, queue, i) + 1)
  }

  claim every id: Text { found.has(id) == graph.is_behind(id, start) }
  claim every id, next in found { graph.is_best_step(id, next, start) }
  claim every j in 0..found.size {
    every i in 0..j {
      graph.is_as_near(found.entry_list()[i].key, found.entry_list()[j].key, start)
    }
  }

  prove graph.has_waiters_in(found, depths, queue[0], 1)
  prove every i in 0..found.size { queue[i + 1] == found.entry_list()[i].key }
  prove every needed, _ in found {
    graph.has_waiters_in(found, depths, needed, depth_of(depths, needed) + 1)
  }

  prove every id: Text {
    every steps: Int {
      graph.is_within(id, start, steps) == (found.has(id) and depth_of(depths, id) <= steps)
    }
  } by {
    no_chain_is_missed(graph, found, depths, id, start, steps)
    more_steps_are_enough(graph, id, start, depth_of(depths, id), steps)
  }
}

proof fn more_steps_are_enough(graph: Graph, id: Str, start: Str, steps: Int, more: Int) {
  decreases steps
  claim if steps <= more and graph.is_within(id, start, steps) { graph.is_within(id, start, more) }

  if steps <= 0 or more < steps { return }
  prove every next: Text {
    if graph.is_within(next, start, steps - 1) { graph.is_within(next, start, more - 1) }
  } by {
    more_steps_are_enough(graph, next, start, steps - 1, more - 1)
  }
}

proof fn no_chain_is_missed(
  graph: Graph,
  found: Map<Text, Text>,
  depths: SpecMap<Text, Int>,
  id: Str,
  start: Str,
  steps: Int,
) {
  require graph.has_waiters_in(found, depths, start, 1)
  require every needed, _ in found {
    graph.has_waiters_in(found, depths, needed, depth_of(depths, needed) + 1)
  }

  decreases steps
  claim if graph.is_within(id, start, steps) { found.has(id) and depth_of(depths, id) <= steps }

  if steps <= 0 { return }
  prove every next: Text {
    if graph.is_within(next, start, steps - 1) {
      found.has(next) and depth_of(depths, next) < steps
    }
  } by {
    no_chain_is_missed(graph, found, depths, next, start, steps - 1)
  }
}
