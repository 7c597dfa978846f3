// Gives new ranks to what two sweeps have passed, to make way for the links between them.

part of deletion

// Returns the moves that put all that `up` has seen before all that `down` has.
fn Graph.plan_moves(self, ranks: Ranks, up: Sweep, down: Sweep) -> Map<Id, Rank> {
  proved require @is_ranked_by(ranks) and @are_apart(ranks, up, down) and have_gap(ranks, up, down)
  claim every id, _ in result { @has(id) }
  claim every owner: Id, child: Id {
    if @owns(owner, child) or (up.seen.has(owner) and down.seen.has(child)) {
      ranks.after(result, owner) < ranks.after(result, child)
    }
  }

  (middle, step) = place_sweeps(ranks, up, down)
  var moves = Map<Id, Rank>()
  up.space_out(ranks, -middle, step, edit moves)
  down.space_out(ranks, middle, step, edit moves)
  proof spacing_keeps_order(self, ranks, up, down, middle, step, moves)
  moves
}

// Whether a gap has room for two sweeps. Asking for the square of what they need spreads a crowd so
// thinly that it isn't soon moved again.
fn is_roomy(gap: i128, up_effort: Size, down_effort: Size) -> Bool {
  claim if result { gap > up_effort + down_effort + 1 }

  slots = i128(up_effort) + down_effort + 1
  gap > slots * slots
}

type Step = i128 where 1 <= it <= rank_spacing

// Returns a rank that will part the two sweeps, and how far to go from it for each unit of effort.
fn place_sweeps(ranks: Ranks, up: Sweep, down: Sweep) -> (Rank, Step) {
  proved require up.direction == :up and up.is_sorted_by(ranks)
  proved require down.direction == :down and down.is_sorted_by(ranks)
  proved require have_gap(ranks, up, down)
  claim up.has_room(ranks, -result.0, result.1) and down.has_room(ranks, result.0, result.1)

  proof next_has_least_key(up, ranks)
  proof next_has_least_key(down, ranks)
  floor = up.next().map(id => ranks.of(id))
  ceiling = down.next().map(id => ranks.of(id))

  // A sweep that has run out sets no bound.
  var step = rank_spacing
  if floor is some(low) and ceiling is some(high) {
    step = min(step, (high - low - 1) / (i128(up.effort) + down.effort + 1))
  }

  middle = if ceiling is some(high) {
    high - step * (down.effort + 1)
  } else {
    (floor else 0) + step * (up.effort + 1)
  }

  (as_rank(middle), step)
}

// Moves what has been passed out beyond the key `start`. Nothing moves against the sweep's
// direction, where it hasn't looked.
fn Sweep.space_out(self, ranks: Ranks, start: Rank, step: Step, edit moves: Map<Id, Rank>) {
  proved require every id, _ in @passed { not moves.has(id) }
  claim @is_spaced_out(ranks, start, step, moves)
  claim every id: Id { @passed.has(id) or moves.get(id) == (old moves).get(id) }

  for id, effort in @passed {
    key = as_rank(start + step * effort)
    if key > @key(ranks, id) { moves[id] = @direction.orient(key) }
  }
}

// --- Terms and lemmas, to prove that every link agrees with the new ranks ---

// All that the sweeps have passed fits between their next resources.
spec fn have_gap(ranks: Ranks, up: Sweep, down: Sweep) -> Bool {
  if up.next() is some(above) and down.next() is some(below) {
    ranks.of(below) - ranks.of(above) > up.effort + down.effort + 1
  }
}

// Each resource that this sweep has passed can go `step` further on than the last, from `start`,
// and still come before all that it has queued.
spec fn Sweep.has_room(self, ranks: Ranks, start: Int, step: Int) -> Bool {
  step >= 1 and every id: Id {
    if @is_queued(id) { start + step * @effort < @key(ranks, id) }
  }
}

spec fn Sweep.is_spaced_out(
  self,
  ranks: Ranks,
  start: Int,
  step: Int,
  moves: Map<Id, Rank>,
) -> Bool {
  every id: Id {
    if @passed.has(id) {
      @direction.orient(ranks.after(moves, id)) == max(@key(ranks, id), start + step * @passed[id])
    }
  }
}

// Whatever moves goes away from the middle, and stays short of what its sweep has queued.
proof fn spacing_keeps_order(
  graph: Graph,
  ranks: Ranks,
  up: Sweep,
  down: Sweep,
  middle: Int,
  step: Int,
  moves: Map<Id, Rank>,
) {
  require graph.is_ranked_by(ranks) and graph.are_apart(ranks, up, down)
  require up.has_room(ranks, -middle, step) and down.has_room(ranks, middle, step)
  require up.is_spaced_out(ranks, -middle, step, moves)
    and down.is_spaced_out(ranks, middle, step, moves)
  require every id, _ in moves { up.passed.has(id) or down.passed.has(id) }
  claim every owner: Id, child: Id {
    if graph.owns(owner, child) or (up.seen.has(owner) and down.seen.has(child)) {
      ranks.after(moves, owner) < ranks.after(moves, child)
    }
  }

  // Each sweep keeps what it has passed in order, on its own side of the middle.
  steps_grow(up, ranks, step)
  steps_grow(down, ranks, step)

  // The middle parts the two sweeps, which settles the new links.
  prove every id: Id {
    (if up.seen.has(id) { ranks.after(moves, id) < middle })
      and if down.seen.has(id) { ranks.after(moves, id) > middle }
  }

  // An old link is only at risk if its owner moves down, or its child moves up.
  prove every owner: Id, child: Id {
    if graph.leads(:down, owner, child) and down.passed.has(owner) {
      ranks.after(moves, owner) < ranks.after(moves, child)
    }
  }

  // This is the second of those.
  prove every owner: Id, child: Id {
    if graph.leads(:up, child, owner) and up.passed.has(child) {
      ranks.after(moves, owner) < ranks.after(moves, child)
    }
  }
}

proof fn steps_grow(sweep: Sweep, ranks: Ranks, step: Int) {
  require sweep.is_sorted_by(ranks) and step >= 1
  claim step * sweep.effort >= 0
  claim every id: Id {
    if sweep.passed.has(id) { 0 < step * sweep.passed[id] <= step * sweep.effort }
  }

  claim every early: Id, late: Id {
    if sweep.passed.has(early)
        and sweep.passed.has(late)
        and sweep.passed[early] < sweep.passed[late] {
      step * sweep.passed[early] < step * sweep.passed[late]
    }
  }
}
