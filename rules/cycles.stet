// What it means to have no cycle, and for a link to make one. The check itself is in cycles/.

part of deletion

// --- A graph with no cycle ---

// Each of these resources owns one of them. A cycle is a knot, and every knot has a cycle in it.
spec fn Graph.is_knot(self, group: [Id]) -> Bool {
  group.size > 0 and every owner in group {
    any child in group { @owns(owner, child) }
  }
}

spec fn Graph.is_acyclic(self) -> Bool {
  opaque
  every group: List<Id> { not @is_knot(group) }
}

// No resource owns itself, directly or through others.
pub proof fn nothing_owns_itself(registry: Registry, chain: List<Id>) {
  require registry.graph.is_chain(chain)
  claim not registry.graph.owns(chain[chain.size - 1], chain[0])

  if registry.graph.is_knot(chain) { knot_is_cycle(registry.graph, chain) }
  prove every i in 0..chain.size - 1 { registry.graph.owns(chain[i], chain[i + 1]) }
}

proof fn knot_is_cycle(graph: Graph, group: List<Id>) {
  require graph.is_knot(group)
  claim not graph.is_acyclic()
}

// Nothing calls this, but its `about` line has the prover apply it wherever a proof asks whether
// two graphs are acyclic. Without it, the prover has to open up `is_acyclic` and reason about every
// knot, and it runs out of steps before it has shown that `finish` leaves no cycle.
proof fn fewer_links_make_no_cycle(before: Graph, after: Graph) {
  about before.is_acyclic(), after.is_acyclic()
  claim if before.is_acyclic()
      and (every owner: Id, child: Id {
        if after.owns(owner, child) { before.owns(owner, child) }
      }) {
    after.is_acyclic()
  }
}

// --- A link that would make one ---

// Whether a resource is one of these owners, or an ancestor of one.
spec fn Graph.is_at_or_above(self, id: Id, owners: [Owner]) -> Bool {
  every group: List<Id> {
    if @covers_ancestors(group, owners) { group.has(id) }
  }
}

// Whether a resource is `top`, or a descendant of it.
spec fn Graph.is_at_or_below(self, id: Id, top: Id) -> Bool {
  every group: List<Id> {
    if @has_all_owners(group) and group.has(id) { group.has(top) }
  }
}

// This group has these owners, and their owners, and so on up.
spec fn Graph.covers_ancestors(self, group: [Id], owners: [Owner]) -> Bool {
  @has_all_owners(group) and every owner in owners { group.has(owner.id) }
}

spec fn Graph.has_all_owners(self, group: [Id]) -> Bool {
  every owner: Id, child: Id {
    if @owns(owner, child) and group.has(child) { group.has(owner) }
  }
}
