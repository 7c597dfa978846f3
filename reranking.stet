// Makes way in the ranks for links that go against them, unless those would make a cycle.

part of deletion

const first_search_limit = 64  // A sweep that's this short needs no search beside it.

// Returns the new ranks that would put these owners before a child, or none if it would own itself.
//
// It sweeps up from the owners and down from the child, each in order of rank, until the two meet,
// or there's room between their next resources for all that they've passed. Each turn goes to the
// sweep that will have done less, so the smaller side limits the cost.
fn Graph.plan_ranks(self, ranks: Ranks, child: Id, owners: [Owner]) -> Map<Id, Rank>? {
  proved require @is_consistent() and @is_ranked_by(ranks)
  proved require @has(child) and every owner in owners { @has(owner.id) }
  claim if result is some(moves) {
    @makes_way(ranks, moves, child, owners)
  } else {
    @is_at_or_above(child, owners)
  }

  if owners.all(owner => ranks.of(owner.id) < ranks.of(child)) { return Map() }
  if owners.any(owner => owner.id == child) { return none }

  var up = Sweep.new(ranks, :up, owners.map(owner => owner.id))
  var down = Sweep.new(ranks, :down, [child]), search_limit = first_search_limit
  while up.next() is some(above) and down.next() is some(below) {
    invariant @are_apart(ranks, up, down)
    invariant down.seen.has(child) and every owner in owners { up.seen.has(owner.id) }
    invariant every id: Id {
      if up.seen.has(id) { @is_at_or_above(id, owners) }
    }

    invariant every id: Id {
      if down.seen.has(id) { @is_at_or_below(id, child) }
    }

    proof next_has_least_key(up, ranks)
    proof next_has_least_key(down, ranks)
    if is_roomy(ranks.of(below) - ranks.of(above), up.effort, down.effort) { break }

    up_links = @node(above).owners
    down_links = @node(below).children
    up_cost = up.effort + up_links.size
    down_cost = down.effort + down_links.size

    // A sweep can take the long way round a short cycle, so a search keeps pace with it.
    if min(up_cost, down_cost) > search_limit {
      search_limit = 2 * min(up_cost, down_cost)
      if @finds_short_cycle(child, owners, search_limit) { return none }
    }

    if up_cost < down_cost {
      if up_links.any((id, _) => down.seen.has(id)) { return none }
      up.pass(self, ranks, above, up_links.keys())
    } else {
      if down_links.any(id => up.seen.has(id)) { return none }
      down.pass(self, ranks, below, down_links.keys())
    }
  }

  (middle, step) = place_sweeps(ranks, up, down)
  var moves = Map<Id, Rank>()
  up.spread(ranks, -middle, step, edit moves)
  down.spread(ranks, middle, step, edit moves)
  proof spreading_keeps_order(self, ranks, up, down, middle, step, moves)
  moves
}

// Whether a gap has room for two sweeps. Asking for the square of what they need spreads a crowd so
// thinly that it isn't soon moved again.
fn is_roomy(gap: i128, up_effort: Size, down_effort: Size) -> Bool {
  claim if result { gap > up_effort + down_effort + 1 }

  slots = i128(up_effort) + down_effort + 1
  gap > slots * slots
}

type Step = i128 where 1 <= it <= rank_spacing

// Returns a rank that will part the two sweeps, and how far to go from it for each unit of effort.
fn place_sweeps(ranks: Ranks, up: Sweep, down: Sweep) -> (Rank, Step) {
  proved require up.direction == :up and up.is_sorted_by(ranks)
  proved require down.direction == :down and down.is_sorted_by(ranks)
  proved require if up.next() is some(above) and down.next() is some(below) {
    ranks.of(below) - ranks.of(above) > up.effort + down.effort + 1
  }

  claim up.has_room(ranks, -result.0, result.1) and down.has_room(ranks, result.0, result.1)

  proof next_has_least_key(up, ranks)
  proof next_has_least_key(down, ranks)
  floor = up.next().map(id => ranks.of(id))
  ceiling = down.next().map(id => ranks.of(id))

  // A sweep that has run out sets no bound.
  var step = rank_spacing
  if floor is some(low) and ceiling is some(high) {
    step = min(step, (high - low - 1) / (i128(up.effort) + down.effort + 1))
  }

  middle = if ceiling is some(high) {
    high - step * (down.effort + 1)
  } else {
    (floor else 0) + step * (up.effort + 1)
  }

  (as_rank(middle), step)
}

type Direction = up | down

// Turns a rank into a key that grows along each link in this direction, or turns a key back.
fn Direction.orient(self, rank: Rank) -> Rank {
  if self == :down { rank } else { -rank }
}

// A search that goes one way along the links, in order of rank. Its effort counts the resources
// that it has passed, and their links. Effort also spaces them out when they're moved, so one
// that's costly to move gets more room.
type Sweep {
  direction: Direction,
  seen: Set<Id> = Set(),
  queue: SortedMap<(Rank, Int), ()> = SortedMap.new(),  // Each one's key, and its id's number.
  passed: Map<Id, Size> = Map(),                        // The effort just after each was passed.
  effort: Size = 0,
}

fn Sweep.new(ranks: Ranks, direction: Direction, starts: [Id]) -> Sweep {
  claim result.direction == direction and result.is_sorted_by(ranks) and result.passed.is_empty()
  claim every id: Id { result.seen.has(id) == starts.has(id) }

  var sweep = Sweep { direction }
  sweep.see(ranks, starts)
  sweep
}

fn Sweep.key(self, ranks: Ranks, id: Id) -> Rank { @direction.orient(ranks.of(id)) }

fn Sweep.see(edit self, ranks: Ranks, ids: [Id]) {
  proved require @is_sorted_by(ranks)
  claim @is_sorted_by(ranks)
  claim every id: Id { @seen.has(id) == ((old @seen).has(id) or ids.has(id)) }

  for at, id in ids {
    invariant @is_sorted_by(ranks)
    invariant every other: Id {
      @seen.has(other) == ((old @seen).has(other) or ids[..at].has(other))
    }

    if @seen.add(id) { _ = @queue.put((@key(ranks, id), id.number), ()) }
  }
}

fn Sweep.next(self) -> Id? {
  entry = try @queue.first()
  Id { number: entry.key.1 }
}

// Moves past the next resource, whose links lead to these.
fn Sweep.pass(edit self, graph: Graph, ranks: Ranks, next: Id, links: [Id]) {
  proved require graph.is_consistent() and graph.is_ranked_by(ranks)
  proved require @is_right_for(graph, ranks) and @next() == next
  proved require every id: Id { links.has(id) == graph.leads(@direction, next, id) }
  claim @is_right_for(graph, ranks)
  claim every id: Id { @seen.has(id) == ((old @seen).has(id) or links.has(id)) }

  proof next_has_least_key(self, ranks)
  @effort = Size.of(@effort + 1 + links.size) else panic("no link is passed twice")
  @passed[next] = @effort
  _ = @queue.remove((@key(ranks, next), next.number))
  @see(ranks, links)
}

// Moves what has been passed out beyond the key `start`. Nothing moves against the sweep's
// direction, where it hasn't looked.
fn Sweep.spread(self, ranks: Ranks, start: Rank, step: Step, edit moves: Map<Id, Rank>) {
  proved require every id, _ in @passed { not moves.has(id) }
  claim @is_spread(ranks, start, step, moves)
  claim every id: Id { @passed.has(id) or moves.get(id) == (old moves).get(id) }

  for id, effort in @passed {
    key = as_rank(start + step * effort)
    if key > @key(ranks, id) { moves[id] = @direction.orient(key) }
  }
}
