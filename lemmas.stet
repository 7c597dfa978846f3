// The steps of the proofs that are too long to stand in the code.

part of deletion

spec fn only_linked(before: Graph, linked: Graph, child: Id, owners: [Owner]) -> Bool {
  before.is_consistent()
    and linked.is_consistent()
    and before.is_live(child)
    and same_resources(before, linked)
    and same_modes(before, linked)
    and links_added(before, linked, child, owners)
}

proof fn others_keep_their_owners(before: Graph, linked: Graph, child: Id, owners: [Owner]) {
  require only_linked(before, linked, child, owners)
  claim every above: Id, below: Id { below == child or same_link(before, linked, above, below) }
}

proof fn linking_stalls_nothing(before: Graph, linked: Graph, child: Id, owners: [Owner]) {
  require only_linked(before, linked, child, owners)
  claim every id: Id {
    if linked.is_stalled(id) { before.is_stalled(id) }
  }

  prove every id: Id {
    if before.is_blocked_by_any(id) { linked.is_blocked_by_any(id) }
  }
}

// Nothing goes with a resource that has no children.
proof fn leaf_goes_alone(graph: Graph, root: Id) {
  claim if every other: Id { not graph.owns(root, other) } {
    every id: Id {
      if graph.goes_with(id, root, :background) { id == root }
    }
  }

  alone: List<Id> = [root]
  if every other: Id { not graph.owns(root, other) } {
    prove graph.has_all_stranded(alone) and alone.has(root)
  }
}

// What goes with a root doesn't depend on its own owners.
proof fn new_links_keep_plan(before: Graph, linked: Graph, plan: [Id], root: Id, owners: [Owner]) {
  require only_linked(before, linked, root, owners) and before.is_cascade(plan, root, :background)
  claim linked.is_cascade(plan, root, :background)

  prove every id: Id { linked.is_live(id) == before.is_live(id) }
  prove every id: Id {
    id == root or linked.strands(plan, id) == before.strands(plan, id)
  }
}

// A cascade looks the same whether it's judged by the links before its root got more owners, or
// after.
proof fn roots_owners_dont_matter(
  before: Graph,
  linked: Graph,
  after: Graph,
  root: Id,
  owners: [Owner],
) {
  require only_linked(before, linked, root, owners) and spreads(linked, after, root, :background)
  claim spreads(before, after, root, :background)

  others_keep_their_owners(before, linked, root, owners)
  prove every id: Id { linked.is_live(id) == before.is_live(id) }
  prove spares_strangers(before, after, root)
  prove strands_nothing(before, after)
}

// A late child's new owners all stay, so its links to them make no difference to the order.
proof fn new_links_keep_order(
  before: Graph,
  linked: Graph,
  after: Graph,
  removals: [Resource],
  child: Id,
  owners: [Owner],
) {
  require only_linked(before, linked, child, owners) and lists_removals(linked, after, removals)
  require every owner in owners { after.has(owner.id) }
  claim every top: Id {
    if is_foreground_from(linked, after, removals, top) {
      is_foreground_from(before, after, removals, top)
    }
  }

  prove every above: Id, below: Id {
    if before.owns(above, below) { linked.owns(above, below) }
  }

  prove every above: Id, below: Id { after.has(above) or same_link(before, linked, above, below) }
  prove every id: Id {
    if is_foreground_or_went_last(linked, after, removals, id) {
      is_foreground_or_went_last(before, after, removals, id)
    }
  }

  prove every chain: List<Id> {
    if is_deleted_chain(before, after, chain) { is_deleted_chain(linked, after, chain) }
  }
}

proof fn doubling_grows(first_wait: Int, fewer: Int, more: Int) {
  require first_wait >= 0 and fewer <= more
  claim doubled(first_wait, fewer) <= doubled(first_wait, more)
  decreases more - fewer

  if fewer < more { doubling_grows(first_wait, fewer, more - 1) }
}

proof fn next_has_least_key(sweep: Sweep, ranks: Ranks) {
  require sweep.is_sorted_by(ranks)
  claim if sweep.next() is some(first) { sweep.is_queued(first) }
  claim every id: Id {
    if sweep.is_queued(id) {
      sweep.next() is some(first) and sweep.key(ranks, first) <= sweep.key(ranks, id)
    }
  }

  if sweep.queue.first() is some(entry) {
    first = Id { number: entry.key.1 }
    prove sweep.queue.has((entry.key.0, first.number))
  }
}

// Whatever moves goes away from the middle, and stays short of what its sweep has queued.
proof fn spreading_keeps_order(
  graph: Graph,
  ranks: Ranks,
  up: Sweep,
  down: Sweep,
  middle: Int,
  step: Int,
  moves: Map<Id, Rank>,
) {
  require graph.is_ranked_by(ranks) and graph.are_apart(ranks, up, down)
  require up.has_room(ranks, -middle, step) and down.has_room(ranks, middle, step)
  require up.is_spread(ranks, -middle, step, moves) and down.is_spread(ranks, middle, step, moves)
  require every id, _ in moves { up.passed.has(id) or down.passed.has(id) }
  claim every owner: Id, child: Id {
    if graph.owns(owner, child) or (up.seen.has(owner) and down.seen.has(child)) {
      ranks.after(moves, owner) < ranks.after(moves, child)
    }
  }

  steps_grow(up, ranks, step)
  steps_grow(down, ranks, step)

  // The middle parts the two sweeps, which settles the new links.
  prove every id: Id {
    (if up.seen.has(id) { ranks.after(moves, id) < middle })
      and if down.seen.has(id) { ranks.after(moves, id) > middle }
  }

  // An old link is only at risk if its owner moves down, or its child moves up.
  prove every owner: Id, child: Id {
    if graph.leads(:down, owner, child) and down.passed.has(owner) {
      ranks.after(moves, owner) < ranks.after(moves, child)
    }
  }

  // This is the second of those.
  prove every owner: Id, child: Id {
    if graph.leads(:up, child, owner) and up.passed.has(child) {
      ranks.after(moves, owner) < ranks.after(moves, child)
    }
  }
}

proof fn steps_grow(sweep: Sweep, ranks: Ranks, step: Int) {
  require sweep.is_sorted_by(ranks) and step >= 1
  claim step * sweep.effort >= 0
  claim every id: Id {
    if sweep.passed.has(id) { 0 < step * sweep.passed[id] <= step * sweep.effort }
  }

  claim every early: Id, late: Id {
    if sweep.passed.has(early)
        and sweep.passed.has(late)
        and sweep.passed[early] < sweep.passed[late] {
      step * sweep.passed[early] < step * sweep.passed[late]
    }
  }
}

// What's ranked before the child has all of its own owners, and these, but not the child.
proof fn way_rules_out_cycle(
  graph: Graph,
  ranks: Ranks,
  moves: Map<Id, Rank>,
  child: Id,
  owners: [Owner],
) {
  require graph.is_consistent() and graph.makes_way(ranks, moves, child, owners)
  require every owner in owners { graph.has(owner.id) }
  claim not graph.is_at_or_above(child, owners)

  earlier = graph.nodes.keys().filter(id => ranks.after(moves, id) < ranks.after(moves, child))
  prove every id: Id {
    earlier.has(id) == (graph.has(id) and ranks.after(moves, id) < ranks.after(moves, child))
  }

  prove graph.covers_ancestors(earlier, owners)
}

// Nothing is below a resource that has no children.
proof fn leaf_is_above_nothing(graph: Graph, child: Id, owners: [Owner]) {
  require graph.is_consistent() and every owner in owners { graph.has(owner.id) }
  claim if (every other: Id { not graph.owns(child, other) })
      and every owner in owners { owner.id != child } {
    not graph.is_at_or_above(child, owners)
  }

  others = graph.nodes.keys().filter(id => id != child)
  prove every id: Id { others.has(id) == (graph.has(id) and id != child) }
  if (every other: Id { not graph.owns(child, other) })
      and every owner in owners { owner.id != child } {
    prove graph.covers_ancestors(others, owners)
  }
}
