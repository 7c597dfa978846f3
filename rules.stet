// The terms that the claims are written in. None of this is compiled.

part of deletion

// Each of these resources owns one of them. A cycle is a knot, and every knot has a cycle in it.
spec fn Graph.is_knot(self, group: [Id]) -> Bool {
  group.size > 0 and every owner in group {
    any child in group { @owns(owner, child) }
  }
}

spec fn Graph.is_acyclic(self) -> Bool {
  opaque
  every group: List<Id> { not @is_knot(group) }
}

// Each owner comes before its children, and no rank is kept for a resource that has gone.
spec fn Graph.is_ranked_by(self, ranks: Ranks) -> Bool {
  (every owner: Id, child: Id {
    if @owns(owner, child) { ranks.of(owner) < ranks.of(child) }
  }) and every id, _ in ranks.moved { @has(id) }
}

spec fn Ranks.after(self, moves: Map<Id, Rank>, id: Id) -> Rank { moves.get(id) else @of(id) }

// With these moves, every link agrees with the ranks, and so would the child's to these owners.
spec fn Graph.makes_way(
  self,
  ranks: Ranks,
  moves: Map<Id, Rank>,
  child: Id,
  owners: [Owner],
) -> Bool {
  (every above: Id, below: Id {
    if @owns(above, below) { ranks.after(moves, above) < ranks.after(moves, below) }
  })
    and (every owner in owners { ranks.after(moves, owner.id) < ranks.after(moves, child) })
    and every id, _ in moves { @has(id) }
}

// Whether a sweep in this direction goes from one resource straight to the other.
spec fn Graph.leads(self, direction: Direction, from: Id, to: Id) -> Bool {
  if direction == :down { @owns(from, to) } else { @owns(to, from) }
}

spec fn Sweep.is_queued(self, id: Id) -> Bool { @seen.has(id) and not @passed.has(id) }

// The queue has what's been seen and not passed, each with its key.
spec fn Sweep.is_sorted_by(self, ranks: Ranks) -> Bool {
  @queue.is_valid()
    and (every id, effort in @passed { @seen.has(id) and 1 <= effort <= @effort })
    and every key: Rank, id: Id {
      @queue.has((key, id.number)) == (@is_queued(id) and key == @key(ranks, id))
    }
}

// A sweep passes resources in order of their keys, and sees all that each one leads to.
spec fn Sweep.is_right_for(self, graph: Graph, ranks: Ranks) -> Bool {
  @is_sorted_by(ranks)
    and (every id in @seen { graph.has(id) })
    and (every early: Id, late: Id {
      if @passed.has(early) and @is_queued(late) { @key(ranks, early) <= @key(ranks, late) }
    })
    and every from: Id, to: Id {
      if @passed.has(from) and graph.leads(@direction, from, to) {
        @seen.has(to) and if @passed.has(to) { @passed[from] < @passed[to] }
      }
    }
}

// These go up and down, and haven't met.
spec fn Graph.are_apart(self, ranks: Ranks, up: Sweep, down: Sweep) -> Bool {
  up.direction == :up
    and down.direction == :down
    and up.is_right_for(self, ranks)
    and down.is_right_for(self, ranks)
    and every id: Id { not (up.seen.has(id) and down.seen.has(id)) }
}

// Each resource that this sweep has passed can go `step` further on than the last, from `start`,
// and still come before all that it has queued.
spec fn Sweep.has_room(self, ranks: Ranks, start: Int, step: Int) -> Bool {
  step >= 1 and every id: Id {
    if @is_queued(id) { start + step * @effort < @key(ranks, id) }
  }
}

spec fn Sweep.is_spread(self, ranks: Ranks, start: Int, step: Int, moves: Map<Id, Rank>) -> Bool {
  every id: Id {
    if @passed.has(id) {
      @direction.orient(ranks.after(moves, id)) == max(@key(ranks, id), start + step * @passed[id])
    }
  }
}

spec fn Graph.has_all_owners(self, group: [Id]) -> Bool {
  every owner: Id, child: Id {
    if @owns(owner, child) and group.has(child) { group.has(owner) }
  }
}

// This group has these owners, and their owners, and so on up.
spec fn Graph.covers_ancestors(self, group: [Id], owners: [Owner]) -> Bool {
  @has_all_owners(group) and every owner in owners { group.has(owner.id) }
}

// Whether a resource is one of these owners, or an ancestor of one.
spec fn Graph.is_at_or_above(self, id: Id, owners: [Owner]) -> Bool {
  every group: List<Id> {
    if @covers_ancestors(group, owners) { group.has(id) }
  }
}
