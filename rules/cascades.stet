// What a deletion marks.
//
// There are two descriptions of that, and `delete` and `link` are proved to meet both. `spreads`
// judges what a call did, in the words of the rules: a shared child is spared, and no child is left
// behind. `goes_with` predicts it from the graph before the call, so it can also speak of a call
// that's refused for protection, and marks nothing. Neither is defined by the other. Keep it so,
// since then a slip in one of them fails the proof.

part of deletion

// A call has deleted this live root, and what it marked meets both descriptions.
spec fn marks_cascade(before: Graph, after: Graph, root: Id, mode: Mode) -> Bool {
  spreads(before, after, root, mode)
    and (every id: Id {
      is_taken(before, after, id) == before.goes_with(id, root, mode)
    })
}

// --- What a call has marked ---

// What a deletion of a live resource marks.
spec fn spreads(before: Graph, after: Graph, root: Id, mode: Mode) -> Bool {
  if mode == :orphan {
    takes_only(before, after, root)
  } else {
    is_taken(before, after, root)
      and spares_shared(before, after, root)
      and spares_strangers(before, after, root)
      and strands_nothing(before, after)
  }
}

spec fn takes_only(before: Graph, after: Graph, root: Id) -> Bool {
  every id: Id { is_taken(before, after, id) == (id == root) }
}

// Apart from the root, nothing is taken if any of its owners survives.
spec fn spares_shared(before: Graph, after: Graph, root: Id) -> Bool {
  every owner: Id, child: Id {
    if before.owns(owner, child) and after.is_live(owner) and child != root {
      not is_taken(before, after, child)
    }
  }
}

// Apart from the root, nothing is taken unless one of its owners is.
spec fn spares_strangers(before: Graph, after: Graph, root: Id) -> Bool {
  every child: Id {
    if is_taken(before, after, child) and child != root { has_taken_owner(before, after, child) }
  }
}

spec fn has_taken_owner(before: Graph, after: Graph, child: Id) -> Bool {
  any owner: Id { before.owns(owner, child) and is_taken(before, after, owner) }
}

// A child of something that's taken is only left if it has a surviving owner.
spec fn strands_nothing(before: Graph, after: Graph) -> Bool {
  every owner: Id, child: Id {
    if before.owns(owner, child) and is_taken(before, after, owner) and after.is_live(child) {
      any other: Id { before.owns(other, child) and after.is_live(other) }
    }
  }
}

// What has been marked is in orphan mode just if that was asked for. Its mode decides whether a
// child that appears later is deleted or kept.
spec fn orphans_as_asked(before: Graph, after: Graph, mode: Mode) -> Bool {
  every id: Id {
    if before.is_live(id) and after.is_marked(id) {
      (after.mode(id) == :orphan) == (mode == :orphan)
    }
  }
}

// --- What a call would mark ---

// Whether deleting a live root would mark this resource, if nothing were protected: it's in every
// group that has the root and leaves no child stranded.
spec fn Graph.goes_with(self, id: Id, root: Id, mode: Mode) -> Bool {
  if mode == :orphan { return id == root }
  every group: List<Id> {
    if group.has(root) and @has_all_stranded(group) { group.has(id) }
  }
}

spec fn Graph.has_all_stranded(self, group: [Id]) -> Bool {
  every child: Id {
    if @strands(group, child) { group.has(child) }
  }
}

// Whether marking this group would take a live child's last live owner.
spec fn Graph.strands(self, group: [Id], child: Id) -> Bool {
  @is_live(child) and (any owner in group { @owns(owner, child) }) and every owner: Id {
    if @owns(owner, child) and @is_live(owner) { group.has(owner) }
  }
}

spec fn Registry.would_mark_protected(self, root: Id, mode: Mode) -> Bool {
  any id: Id { @protected.has(id) and @graph.goes_with(id, root, mode) }
}

// --- The plan that marking.stet makes, and lemmas that it meets both descriptions ---

// These are the root, and then the other live resources that its deletion has to mark, each once.
spec fn Graph.is_cascade(self, plan: [Id], root: Id, mode: Mode) -> Bool {
  plan.size > 0
    and plan[0] == root
    and plan.all_distinct(id => id)
    and (every id in plan { @is_live(id) and (id == root or @strands(plan, id)) })
    and if mode == :orphan { plan.size == 1 } else { @has_all_stranded(plan) }
}

// These are the root, and some of what its deletion has to mark.
spec fn Graph.is_partial_cascade(self, taken: [Id], root: Id) -> Bool {
  opaque
  taken.size > 0
    and taken[0] == root
    and (every id in taken { @is_live(id) and (id == root or @strands(taken, id)) })
    and (every id in taken { @goes_with(id, root, :background) })
}

// Exactly the listed resources have been marked, in background mode.
spec fn only_marked(before: Graph, after: Graph, marked: [Id]) -> Bool {
  (every id: Id { marked.has(id) == is_taken(before, after, id) })
    and (every id: Id {
      if is_taken(before, after, id) {
        after.mode(id) == :background
      } else {
        after.mode(id) == before.mode(id)
      }
    })
}

proof fn cascade_grows(graph: Graph, before: [Id], after: [Id], root: Id, child: Id) {
  require graph.is_partial_cascade(before, root) and graph.strands(before, child)
  require after == before + [child]
  claim graph.is_partial_cascade(after, root)
  claim every id: Id {
    if graph.strands(after, id) { graph.strands(before, id) or graph.owns(child, id) }
  }

  prove every group: List<Id> {
    if group.has(root) and graph.has_all_stranded(group) { graph.strands(group, child) }
  }
}

proof fn cascade_ends(graph: Graph, plan: List<Id>, root: Id, mode: Mode) {
  require graph.is_partial_cascade(plan, root) and graph.has_all_stranded(plan)
  require plan.all_distinct(id => id) and mode != :orphan
  claim graph.is_cascade(plan, root, mode)
  claim every id: Id { plan.has(id) == graph.goes_with(id, root, mode) }
}

proof fn cascade_spreads(before: Graph, after: Graph, plan: [Id], mode: Mode) {
  require mode != :orphan and plan.size > 0 and before.is_cascade(plan, plan[0], mode)
  require none_revived(before, after)
    and every id: Id { plan.has(id) == is_taken(before, after, id) }
  claim spreads(before, after, plan[0], mode)

  prove every id: Id {
    if plan.has(id) and id != plan[0] { before.strands(plan, id) }
  }
}
