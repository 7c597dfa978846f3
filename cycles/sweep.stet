// Goes along the links in order of rank, to find what's in the way of a new one.

part of deletion

type Direction = up | down

// Turns a rank into a key that grows along each link in this direction, or turns a key back.
fn Direction.orient(self, rank: Rank) -> Rank {
  if self == :down { rank } else { -rank }
}

// A search that goes one way along the links, in order of rank. Its effort counts the resources
// that it has passed, and their links. Effort also spaces them out when they're moved, so one
// that's costly to move gets more room.
type Sweep {
  direction: Direction,
  seen: Set<Id> = Set(),
  queue: SortedMap<(Rank, Int), ()> = SortedMap.new(),  // Each one's key, and its id's number.
  passed: Map<Id, Size> = Map(),                        // The effort just after each was passed.
  effort: Size = 0,
}

fn Sweep.new(ranks: Ranks, direction: Direction, starts: [Id]) -> Sweep {
  claim result.direction == direction and result.is_sorted_by(ranks) and result.passed.is_empty()
  claim every id: Id { result.seen.has(id) == starts.has(id) }

  var sweep = Sweep { direction }
  sweep.see(ranks, starts)
  sweep
}

fn Sweep.key(self, ranks: Ranks, id: Id) -> Rank { @direction.orient(ranks.of(id)) }

fn Sweep.see(edit self, ranks: Ranks, ids: [Id]) {
  proved require @is_sorted_by(ranks)
  claim @is_sorted_by(ranks)
  claim every id: Id { @seen.has(id) == ((old @seen).has(id) or ids.has(id)) }

  for at, id in ids {
    invariant @is_sorted_by(ranks)
    invariant every other: Id {
      @seen.has(other) == ((old @seen).has(other) or ids[..at].has(other))
    }

    if @seen.add(id) { _ = @queue.put((@key(ranks, id), id.number), ()) }
  }
}

fn Sweep.next(self) -> Id? {
  entry = try @queue.first()
  Id { number: entry.key.1 }
}

// Moves past the next resource, whose links lead to these.
fn Sweep.pass(edit self, graph: Graph, ranks: Ranks, next: Id, links: [Id]) {
  proved require graph.is_consistent() and graph.is_ranked_by(ranks)
  proved require @is_right_for(graph, ranks) and @next() == next
  proved require every id: Id { links.has(id) == graph.leads(@direction, next, id) }
  claim @is_right_for(graph, ranks)
  claim every id: Id { @seen.has(id) == ((old @seen).has(id) or links.has(id)) }

  proof next_has_least_key(self, ranks)
  @effort = Size.of(@effort + 1 + links.size) else panic("no link is passed twice")
  @passed[next] = @effort
  _ = @queue.remove((@key(ranks, next), next.number))
  @see(ranks, links)
}

// --- Terms and lemmas, to prove that a sweep misses nothing ---

// Whether a sweep in this direction goes from one resource straight to the other.
spec fn Graph.leads(self, direction: Direction, from: Id, to: Id) -> Bool {
  if direction == :down { @owns(from, to) } else { @owns(to, from) }
}

spec fn Sweep.is_queued(self, id: Id) -> Bool { @seen.has(id) and not @passed.has(id) }

// The queue has what's been seen and not passed, each with its key.
spec fn Sweep.is_sorted_by(self, ranks: Ranks) -> Bool {
  @queue.is_valid()
    and (every id, effort in @passed { @seen.has(id) and 1 <= effort <= @effort })
    and every key: Rank, id: Id {
      @queue.has((key, id.number)) == (@is_queued(id) and key == @key(ranks, id))
    }
}

// A sweep passes resources in order of their keys, and sees all that each one leads to.
spec fn Sweep.is_right_for(self, graph: Graph, ranks: Ranks) -> Bool {
  @is_sorted_by(ranks)
    and (every id in @seen { graph.has(id) })
    and (every early: Id, late: Id {
      if @passed.has(early) and @is_queued(late) { @key(ranks, early) <= @key(ranks, late) }
    })
    and every from: Id, to: Id {
      if @passed.has(from) and graph.leads(@direction, from, to) {
        @seen.has(to) and if @passed.has(to) { @passed[from] < @passed[to] }
      }
    }
}

// These go up and down, and haven't met.
spec fn Graph.are_apart(self, ranks: Ranks, up: Sweep, down: Sweep) -> Bool {
  up.direction == :up
    and down.direction == :down
    and up.is_right_for(self, ranks)
    and down.is_right_for(self, ranks)
    and every id: Id { not (up.seen.has(id) and down.seen.has(id)) }
}

proof fn next_has_least_key(sweep: Sweep, ranks: Ranks) {
  require sweep.is_sorted_by(ranks)
  claim if sweep.next() is some(first) { sweep.is_queued(first) }
  claim every id: Id {
    if sweep.is_queued(id) {
      sweep.next() is some(first) and sweep.key(ranks, first) <= sweep.key(ranks, id)
    }
  }
}
