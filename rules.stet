// The terms that the claims are written in. None of this is compiled.

part of deletion

// Whether a live child would have no live owner, and a new one that's taking its children with it.
spec fn Graph.is_late_child(self, child: Id, owners: [Owner]) -> Bool {
  @is_live(child)
    and (every owner: Id { not (@owns(owner, child) and @is_live(owner)) })
    and (every owner in owners { @is_marked(owner.id) })
    and (any owner in owners { @mode(owner.id) != :orphan and not @owns(owner.id, child) })
}

// These are exactly the resources that are no longer live, each once.
spec fn lists_marked(before: Graph, after: Graph, marked: [Resource]) -> Bool {
  (every resource in marked {
    before.has_resource(resource) and is_taken(before, after, resource.id)
  })
    and marked.all_distinct(resource => resource.id)
    and (every id: Id {
      if is_taken(before, after, id) { marked.any(resource => resource.id == id) }
    })
}

// The removals are exactly the resources that have gone, each once.
spec fn lists_removals(before: Graph, after: Graph, removals: [Resource]) -> Bool {
  (every resource in removals { before.has_resource(resource) and not after.has(resource.id) })
    and removals.all_distinct(resource => resource.id)
    and (every id: Id {
      if before.has(id) and not after.has(id) { removals.any(resource => resource.id == id) }
    })
}

spec fn names_hold(cleanups: [Cleanup], id: Id, hold: Str) -> Bool {
  any cleanup in cleanups { cleanup.resource.id == id and cleanup.hold == hold }
}

// Each of these cleanups is due, is for a marked resource, and is listed once, whatever its
// attempt.
spec fn Graph.are_due(self, cleanups: [Cleanup]) -> Bool {
  cleanups.all_distinct(cleanup => (cleanup.resource, cleanup.hold)) and every cleanup in cleanups {
    @has_resource(cleanup.resource)
      and @is_marked(cleanup.resource.id)
      and @is_due(cleanup.resource.id, cleanup.hold)
  }
}

// These are exactly the cleanups that have become due, and none is for a blocked resource.
spec fn hands_out(before: Graph, after: Graph, cleanups: [Cleanup]) -> Bool {
  after.are_due(cleanups)
    and (every cleanup in cleanups { cleanup.attempt == 1 })
    and (every cleanup in cleanups {
      not before.is_cleaning(cleanup.resource.id)
        and not after.is_blocked_by_any(cleanup.resource.id)
    })
    and (every id: Id, hold: Text {
      if after.is_due(id, hold) and not before.is_due(id, hold) { names_hold(cleanups, id, hold) }
    })
}

// If this owner has gone, so has each of its blocking children that wasn't spared, and they come
// before it in the removals.
spec fn went_last(before: Graph, after: Graph, removals: [Resource], owner: Id) -> Bool {
  (every child: Id {
    if before.has_blocking_link(child, owner) and not after.has(owner) {
      not after.is_marked(child)
    }
  })
    and (every i in 0..removals.size {
      every j in 0..removals.size {
        if removals[i].id == owner and before.has_blocking_link(removals[j].id, owner) { j < i }
      }
    })
}

// That holds for every deletion that was already in the foreground.
spec fn children_went_first(before: Graph, after: Graph, removals: [Resource]) -> Bool {
  every owner: Id {
    if before.mode(owner) == :foreground { went_last(before, after, removals, owner) }
  }
}

// This resource is being deleted in the foreground, or has gone as such a deletion should.
spec fn is_foreground_or_went_last(
  before: Graph,
  after: Graph,
  removals: [Resource],
  id: Id,
) -> Bool {
  if after.has(id) { after.mode(id) == :foreground } else { went_last(before, after, removals, id) }
}

// Each of these resources owns one of them. A cycle is a knot, and every knot has a cycle in it.
spec fn Graph.is_knot(self, group: [Id]) -> Bool {
  group.size > 0 and every owner in group {
    any child in group { @owns(owner, child) }
  }
}

spec fn Graph.is_acyclic(self) -> Bool {
  opaque
  every group: List<Id> { not @is_knot(group) }
}

// Each owner comes before its children, and no rank is kept for a resource that has gone.
spec fn Graph.is_ranked_by(self, ranks: Ranks) -> Bool {
  (every owner: Id, child: Id {
    if @owns(owner, child) { ranks.of(owner) < ranks.of(child) }
  }) and every id, _ in ranks.moved { @has(id) }
}

spec fn Ranks.after(self, moves: Map<Id, Rank>, id: Id) -> Rank { moves.get(id) else @of(id) }

// With these moves, every link agrees with the ranks, and so would the child's to these owners.
spec fn Graph.makes_way(
  self,
  ranks: Ranks,
  moves: Map<Id, Rank>,
  child: Id,
  owners: [Owner],
) -> Bool {
  (every above: Id, below: Id {
    if @owns(above, below) { ranks.after(moves, above) < ranks.after(moves, below) }
  })
    and (every owner in owners { ranks.after(moves, owner.id) < ranks.after(moves, child) })
    and every id, _ in moves { @has(id) }
}

// Whether a sweep in this direction goes from one resource straight to the other.
spec fn Graph.leads(self, direction: Direction, from: Id, to: Id) -> Bool {
  if direction == :down { @owns(from, to) } else { @owns(to, from) }
}

spec fn Sweep.is_queued(self, id: Id) -> Bool { @seen.has(id) and not @passed.has(id) }

// The queue has what's been seen and not passed, each with its key.
spec fn Sweep.is_sorted_by(self, ranks: Ranks) -> Bool {
  @queue.is_valid()
    and (every id, effort in @passed { @seen.has(id) and 1 <= effort <= @effort })
    and every key: Rank, id: Id {
      @queue.has((key, id.number)) == (@is_queued(id) and key == @key(ranks, id))
    }
}

// A sweep passes resources in order of their keys, and sees all that each one leads to.
spec fn Sweep.is_right_for(self, graph: Graph, ranks: Ranks) -> Bool {
  @is_sorted_by(ranks)
    and (every id in @seen { graph.has(id) })
    and (every early: Id, late: Id {
      if @passed.has(early) and @is_queued(late) { @key(ranks, early) <= @key(ranks, late) }
    })
    and every from: Id, to: Id {
      if @passed.has(from) and graph.leads(@direction, from, to) {
        @seen.has(to) and if @passed.has(to) { @passed[from] < @passed[to] }
      }
    }
}

// These go up and down, and haven't met.
spec fn Graph.are_apart(self, ranks: Ranks, up: Sweep, down: Sweep) -> Bool {
  up.direction == :up
    and down.direction == :down
    and up.is_right_for(self, ranks)
    and down.is_right_for(self, ranks)
    and every id: Id { not (up.seen.has(id) and down.seen.has(id)) }
}

// Each resource that this sweep has passed can go `step` further on than the last, from `start`,
// and still come before all that it has queued.
spec fn Sweep.has_room(self, ranks: Ranks, start: Int, step: Int) -> Bool {
  step >= 1 and every id: Id {
    if @is_queued(id) { start + step * @effort < @key(ranks, id) }
  }
}

spec fn Sweep.is_spread(self, ranks: Ranks, start: Int, step: Int, moves: Map<Id, Rank>) -> Bool {
  every id: Id {
    if @passed.has(id) {
      @direction.orient(ranks.after(moves, id)) == max(@key(ranks, id), start + step * @passed[id])
    }
  }
}

spec fn Graph.has_all_owners(self, group: [Id]) -> Bool {
  every owner: Id, child: Id {
    if @owns(owner, child) and group.has(child) { group.has(owner) }
  }
}

// This group has these owners, and their owners, and so on up.
spec fn Graph.covers_ancestors(self, group: [Id], owners: [Owner]) -> Bool {
  @has_all_owners(group) and every owner in owners { group.has(owner.id) }
}

// Whether a resource is one of these owners, or an ancestor of one.
spec fn Graph.is_at_or_above(self, id: Id, owners: [Owner]) -> Bool {
  every group: List<Id> {
    if @covers_ancestors(group, owners) { group.has(id) }
  }
}

// A foreground deletion reaches down a chain until it meets a spared or an orphaning resource.
spec fn is_deleted_chain(before: Graph, after: Graph, chain: [Id]) -> Bool {
  before.is_chain(chain)
    and every id in chain { not after.is_live(id) and before.mode(id) != :orphan }
}

// The foreground order holds for this resource and for all that its deletion reaches, whenever and
// however they were marked.
spec fn is_foreground_from(before: Graph, after: Graph, removals: [Resource], top: Id) -> Bool {
  every chain: List<Id> {
    if is_deleted_chain(before, after, chain) and chain[0] == top {
      is_foreground_or_went_last(before, after, removals, chain[chain.size - 1])
    }
  }
}

spec fn extends_foreground(before: Graph, after: Graph, removals: [Resource]) -> Bool {
  every top: Id {
    if before.mode(top) == :foreground { is_foreground_from(before, after, removals, top) }
  }
}

spec fn Graph.is_under_foreground(self, child: Id) -> Bool {
  any owner: Id { @owns(owner, child) and @mode(owner) == :foreground }
}

spec fn Graph.needs_promoting(self, owner: Id, child: Id) -> Bool {
  @owns(owner, child) and @mode(owner) == :foreground and @mode(child) == :background
}

// No child is being deleted in the background while its owner is in the foreground.
spec fn Graph.is_promoted(self) -> Bool {
  every owner: Id, child: Id { not @needs_promoting(owner, child) }
}

// Among the resources that are left, the child has been linked to these owners, and every other
// link is as it was.
spec fn links_added(before: Graph, after: Graph, child: Id, owners: [Owner]) -> Bool {
  (every owner in owners {
    if after.has(owner.id) and after.has(child) {
      after.owns(owner.id, child) and owners.has(Owner {
        id: owner.id,
        is_blocking: after.has_blocking_link(child, owner.id),
      })
    }
  })
    and (every above: Id, below: Id {
      if after.has(above) and after.has(below) {
        (below == child and owners.any(owner => owner.id == above))
          or same_link(before, after, above, below)
      }
    })
}

spec fn Graph.is_blocked_by(self, id: Id, child: Id) -> Bool {
  @mode(id) == :foreground and @has_blocking_link(child, id) and @is_marked(child)
}

spec fn Graph.is_blocked_by_any(self, id: Id) -> Bool {
  @mode(id) == :foreground and any child: Id { @has_blocking_link(child, id) and @is_marked(child) }
}

// Whether a marked resource is neither blocked nor has a cleanup that's due.
spec fn Graph.is_stalled(self, id: Id) -> Bool {
  @is_marked(id)
    and not @is_blocked_by_any(id)
    and (not @is_cleaning(id) or @nodes[id].holds.is_empty())
}

// A blocker is a marked resource, with exactly its holds and the children that block it.
spec fn Graph.is_described_by(self, blocker: Blocker) -> Bool {
  id = blocker.resource.id
  @has_resource(blocker.resource)
    and @is_marked(id)
    and (every hold: Text { blocker.running.has(hold) == @is_due(id, hold) })
    and (every hold: Text {
      blocker.queued.has(hold) == (@has_hold(id, hold) and not @is_due(id, hold))
    })
    and @has_failures(id, blocker.failures)
    and (every child in blocker.children { @has_resource(child) and @is_blocked_by(id, child.id) })
    and (every child: Id {
      if @is_blocked_by(id, child) { blocker.children.any(each => each.id == child) }
    })
}

// These are a resource and all that blocks it, directly or through others, and nothing else.
spec fn Graph.lists_blockers(self, root: Id, ids: [Id]) -> Bool {
  ids.size > 0
    and ids[0] == root
    and (every id in ids {
      every child: Id {
        if @is_blocked_by(id, child) { ids.has(child) }
      }
    })
    and (every at in 1..ids.size {
      any earlier in 0..at { @is_blocked_by(ids[earlier], ids[at]) }
    })
}

// This has a resource's name, its holds, and how far its deletion has got. It leaves out the links.
spec fn Graph.agrees_with(self, saved: SavedResource) -> Bool {
  @is_named(saved.id, saved.name)
    and @mode(saved.id) == saved.mode
    and @is_cleaning(saved.id) == saved.is_cleaning
    and every hold: Text { @has_hold(saved.id, hold) == saved.holds.has(hold) }
}

spec fn Registry.agrees_with(self, saved: SavedRegistry) -> Bool {
  @last_number == saved.last_number
    and @policy == (saved.policy else Policy {})
    and (every id: Id { @protected.has(id) == saved.protected.has(id) })
    and @graph.has_just_setbacks(saved.failures)
    and (every each in saved.resources { @graph.agrees_with(each) })
    and (every each in saved.resources { @graph.has_owners(each.id, each.owners) })
    and (every id: Id {
      if @graph.has(id) { saved.resources.any(each => each.id == id) }
    })
}

// The graph has each of these once, with its name and holds, and has no others.
spec fn Graph.has_just(self, resources: [SavedResource]) -> Bool {
  resources.all_distinct(each => each.id)
    and (every each in resources { @is_named(each.id, each.name) })
    and (every each in resources {
      every hold: Text { @has_hold(each.id, hold) == each.holds.has(hold) }
    })
    and (every id: Id {
      if @has(id) { resources.any(each => each.id == id) }
    })
}
