// The steps of the proofs that are too long to stand in the code.

part of deletion

proof fn next_has_least_key(sweep: Sweep, ranks: Ranks) {
  require sweep.is_sorted_by(ranks)
  claim if sweep.next() is some(first) { sweep.is_queued(first) }
  claim every id: Id {
    if sweep.is_queued(id) {
      sweep.next() is some(first) and sweep.key(ranks, first) <= sweep.key(ranks, id)
    }
  }

  if sweep.queue.first() is some(entry) {
    first = Id { number: entry.key.1 }
    prove sweep.queue.has((entry.key.0, first.number))
  }
}

// Whatever moves goes away from the middle, and stays short of what its sweep has queued.
proof fn spreading_keeps_order(
  graph: Graph,
  ranks: Ranks,
  up: Sweep,
  down: Sweep,
  middle: Int,
  step: Int,
  moves: Map<Id, Rank>,
) {
  require graph.is_ranked_by(ranks) and graph.are_apart(ranks, up, down)
  require up.has_room(ranks, -middle, step) and down.has_room(ranks, middle, step)
  require up.is_spread(ranks, -middle, step, moves) and down.is_spread(ranks, middle, step, moves)
  require every id, _ in moves { up.passed.has(id) or down.passed.has(id) }
  claim every owner: Id, child: Id {
    if graph.owns(owner, child) or (up.seen.has(owner) and down.seen.has(child)) {
      ranks.after(moves, owner) < ranks.after(moves, child)
    }
  }

  steps_grow(up, ranks, step)
  steps_grow(down, ranks, step)

  // The middle parts the two sweeps, which settles the new links.
  prove every id: Id {
    (if up.seen.has(id) { ranks.after(moves, id) < middle })
      and if down.seen.has(id) { ranks.after(moves, id) > middle }
  }

  // An old link is only at risk if its owner moves down, or its child moves up.
  prove every owner: Id, child: Id {
    if graph.leads(:down, owner, child) and down.passed.has(owner) {
      ranks.after(moves, owner) < ranks.after(moves, child)
    }
  }

  // This is the second of those.
  prove every owner: Id, child: Id {
    if graph.leads(:up, child, owner) and up.passed.has(child) {
      ranks.after(moves, owner) < ranks.after(moves, child)
    }
  }
}

proof fn steps_grow(sweep: Sweep, ranks: Ranks, step: Int) {
  require sweep.is_sorted_by(ranks) and step >= 1
  claim step * sweep.effort >= 0
  claim every id: Id {
    if sweep.passed.has(id) { 0 < step * sweep.passed[id] <= step * sweep.effort }
  }

  claim every early: Id, late: Id {
    if sweep.passed.has(early)
        and sweep.passed.has(late)
        and sweep.passed[early] < sweep.passed[late] {
      step * sweep.passed[early] < step * sweep.passed[late]
    }
  }
}

// What's ranked before the child has all of its own owners, and these, but not the child.
proof fn way_rules_out_cycle(
  graph: Graph,
  ranks: Ranks,
  moves: Map<Id, Rank>,
  child: Id,
  owners: [Owner],
) {
  require graph.is_consistent() and graph.makes_way(ranks, moves, child, owners)
  require every owner in owners { graph.has(owner.id) }
  claim not graph.is_at_or_above(child, owners)

  earlier = graph.nodes.keys().filter(id => ranks.after(moves, id) < ranks.after(moves, child))
  prove every id: Id {
    earlier.has(id) == (graph.has(id) and ranks.after(moves, id) < ranks.after(moves, child))
  }

  prove graph.covers_ancestors(earlier, owners)
}
