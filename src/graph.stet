// What waits for what, by id. The ids may be of items or of people, and there may be circles.
part proofs/graph

// `waiters` has the ids that directly wait for each id.
pub type Graph { waiters: Map<Text, List<Text>> = Map() }

pub spec fn Graph.waits_for(self, waiter: Str, needed: Str) -> Bool {
  @waiters.get(needed) is some(ids) and ids.has(waiter)
}

// Whether a chain of at most `steps` waits leads from `waiter` to `needed`.
pub spec fn Graph.is_within(self, waiter: Str, needed: Str, steps: Int) -> Bool {
  decreases steps

  if steps <= 0 { return false }
  @waits_for(waiter, needed) or any next: Text {
    @waits_for(waiter, next) and @is_within(next, needed, steps - 1)
  }
}

// Whether `waiter` waits for `needed`, directly or down a chain.
pub spec fn Graph.is_behind(self, waiter: Str, needed: Str) -> Bool {
  any steps: Int { @is_within(waiter, needed, steps) }
}

// Each wait is a waiter's id, and then the id that it needs.
pub fn Graph.new(waits: [(Text, Text)]) -> Graph {
  claim every waiter: Text {
    every needed: Text {
      result.waits_for(waiter, needed) == waits.any(wait => wait.0 == waiter and wait.1 == needed)
    }
  }

  var graph = Graph {}
  for (waiter, needed) in waits { graph.waiters.get_or_insert(needed, []).push(waiter) }

  graph
}

// Whether a shortest chain from `id` to `start` begins with its wait for `next`.
pub spec fn Graph.is_best_step(self, id: Str, next: Str, start: Str) -> Bool {
  @waits_for(id, next)
    and (next == start or every steps: Int {
      if @is_within(id, start, steps) { @is_within(next, start, steps - 1) }
    })
}

// Whether `far` has no shorter chain to `start` than `near` has.
pub spec fn Graph.is_as_near(self, near: Str, far: Str, start: Str) -> Bool {
  every steps: Int {
    if @is_within(far, start, steps) { @is_within(near, start, steps) }
  }
}

// Finds all that's behind `start`, the nearest first. Each id comes with the next one on its
// shortest chain to `start`, which is among them itself if it's in a circle.
pub fn Graph.behind(self, start: Str) -> Map<Text, Text> {
  claim every id: Text { result.has(id) == @is_behind(id, start) }
  claim every id, next in result { @is_best_step(id, next, start) }
  claim every j in 0..result.size {
    every i in 0..j {
      @is_as_near(result.entry_list()[i].key, result.entry_list()[j].key, start)
    }
  }

  var found = Map<Text, Text>(), queue: List<Text> = [start], visited: Size = 0
  spec var depths = SpecMap<Text, Int>()
  while visited < queue.size {
    invariant is_queued(found, depths, queue, start)
    invariant @has_chains(found, depths, start)
    invariant every id, _ in found {
      depth_of(depths, id) <= min(visited, depth_at(depths, queue, visited) + 1)
        or visited == queue.size
    }

    invariant every i in 0..visited {
      @has_waiters_in(found, depths, queue[i], depth_at(depths, queue, i) + 1)
    }

    needed = copy queue[visited]
    waiters = @waiters.get(needed) else []
    spec depth = depth_at(depths, queue, visited) + 1

    for at, waiter in waiters {
      invariant is_queued(found, depths, queue, start)
      invariant @has_chains(found, depths, start)
      invariant visited < queue.size
        and queue[visited] == needed
        and depth == depth_at(depths, queue, visited) + 1
      invariant every id, _ in found { depth_of(depths, id) <= depth }
      invariant every i in 0..visited {
        @has_waiters_in(found, depths, queue[i], depth_at(depths, queue, i) + 1)
      }

      invariant every i in 0..at { found.has(waiters[i]) }

      if found.has(waiter) { continue }
      prove @waits_for(waiter, needed)
      prove @is_within(waiter, start, depth)
      found[waiter] = needed
      queue.push(waiter)
      spec depths = depths.with_entry(waiter, depth)
    }

    visited += 1
  }

  proof search_is_complete(self, found, depths, queue, start)
  found
}

// The shortest circle that a wait is part of, if there is one. It begins with `waiter` and
// `needed`, each id waits for the next, and the last waits for the first.
pub fn Graph.circle_through(self, waiter: Str, needed: Str) -> List<Text>? {
  claim (result is not none) == @is_behind(needed, waiter)

  next_ids = @behind(waiter)
  if not next_ids.has(needed) { return none }
  var circle: List<Text> = [waiter], id: Text = needed
  while id != waiter {
    circle.push(id)
    id = next_ids.get(id) else panic("each id that's found leads to another")
  }

  circle
}
