// What an unfinished deletion is blocked by, and why that always ends at a cleanup that's due.

part of deletion

// --- Blocked resources ---

spec fn Graph.is_blocked_by(self, id: Id, child: Id) -> Bool {
  @mode(id) == :foreground and @has_blocking_link(child, id) and @is_marked(child)
}

spec fn Graph.is_blocked_by_any(self, id: Id) -> Bool {
  @mode(id) == :foreground and any child: Id { @has_blocking_link(child, id) and @is_marked(child) }
}

// Whether a marked resource is neither blocked nor has a cleanup that's due.
spec fn Graph.is_stalled(self, id: Id) -> Bool {
  @is_marked(id)
    and not @is_blocked_by_any(id)
    and (not @is_cleaning(id) or @nodes[id].holds.is_empty())
}

// --- Explanations ---

// These are a resource and all that blocks it, directly or through others, and nothing else.
spec fn Graph.lists_blockers(self, root: Id, ids: [Id]) -> Bool {
  ids.size > 0
    and ids[0] == root
    and (every id in ids {
      every child: Id {
        if @is_blocked_by(id, child) { ids.has(child) }
      }
    })
    and (every at in 1..ids.size {
      any earlier in 0..at { @is_blocked_by(ids[earlier], ids[at]) }
    })
}

// A blocker is a marked resource, with exactly its holds and the children that block it.
spec fn Graph.is_described_by(self, blocker: Blocker) -> Bool {
  id = blocker.resource.id
  @has_resource(blocker.resource)
    and @is_marked(id)
    and (every hold: Text { blocker.running.has(hold) == @is_due(id, hold) })
    and (every hold: Text {
      blocker.queued.has(hold) == (@has_hold(id, hold) and not @is_due(id, hold))
    })
    and @has_failures(id, blocker.failures)
    and (every child in blocker.children { @has_resource(child) and @is_blocked_by(id, child.id) })
    and (every child: Id {
      if @is_blocked_by(id, child) { blocker.children.any(each => each.id == child) }
    })
}

// --- Lemmas ---

proof fn nodes_know_if_blocked(graph: Graph) {
  require graph.is_consistent()
  claim every id: Id {
    if graph.has(id) { graph.nodes[id].is_blocked() == graph.is_blocked_by_any(id) }
  }

  prove every id: Id {
    if graph.has(id) and graph.nodes[id].is_blocked() {
      graph.lists_marked_blocking(id, graph.nodes[id].marked_blocking.keys()[0])
    }
  }
}

// If none of these had a cleanup that's due, each would be blocked by another, making a knot.
proof fn blockers_end_at_a_cleanup(graph: Graph, root: Id, ids: List<Id>) {
  require graph.is_acyclic() and graph.lists_blockers(root, ids)
  require every id in ids { graph.is_marked(id) and not graph.is_stalled(id) }
  claim any id in ids {
    any hold: Text { graph.is_due(id, hold) }
  }

  // So one of them isn't blocked, and since it isn't stalled, its cleanups are due.
  prove any id in ids { not graph.is_blocked_by_any(id) }
  prove every id in ids {
    if not graph.is_blocked_by_any(id) { graph.is_due(id, graph.nodes[id].holds.keys()[0]) }
  }
}
