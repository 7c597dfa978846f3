// Keeps cycles out of the links, since a foreground delete of one would wait forever.

part of deletion

fn Graph.would_own_itself(self, child: Id, owners: [Owner]) -> Bool {
  proved require @is_consistent() and every owner in owners { @has(owner.id) }
  claim result == @is_at_or_above(child, owners)

  // Most children are new when they're linked, and then there's no need to visit every ancestor.
  if @node(child).children.is_empty() {
    proof childless_is_above_nothing(self, child, owners)
    return owners.any(owner => owner.id == child)
  }

  @finds_above(child, owners)
}

// Searches up from the owners, nearest first. graph.first_reachable would do, but has no claims.
fn Graph.finds_above(self, goal: Id, owners: [Owner]) -> Bool {
  claim result == @is_at_or_above(goal, owners)

  var found = owners.map(owner => owner.id), done = 0
  var seen = Set.of(found)
  while done < found.size {
    invariant done <= found.size and every owner in owners { seen.has(owner.id) }
    invariant every id: Id { seen.has(id) == found.has(id) }
    invariant every id in found { @is_at_or_above(id, owners) }
    invariant every at in 0..done {
      found[at] != goal and every owner: Id {
        if @owns(owner, found[at]) { seen.has(owner) }
      }
    }

    next = found[done]
    if next == goal { return true }

    spec found_before = found
    links = @node(next).owners
    for above, _ in links {
      invariant every id: Id { seen.has(id) == found.has(id) }
      invariant every id: Id {
        seen.has(id) == (found_before.has(id) or (@owns(id, next) and not _rest.has(id)))
      }

      if seen.add(above) { found.push(above) }
    }

    done += 1
  }

  prove @covers_ancestors(found, owners) and not found.has(goal)
  false
}

proof fn childless_is_above_nothing(graph: Graph, child: Id, owners: [Owner]) {
  require graph.is_consistent() and every owner in owners { graph.has(owner.id) }
  claim if every other: Id { not graph.owns(child, other) } {
    graph.is_at_or_above(child, owners) == owners.any(owner => owner.id == child)
  }

  others = graph.nodes.keys().filter(id => id != child)
  prove every id: Id { others.has(id) == (graph.has(id) and id != child) }
  prove if (every other: Id { not graph.owns(child, other) })
      and not owners.any(owner => owner.id == child) {
    graph.covers_ancestors(others, owners)
  }
}

// The library isn't proved to give a right order, so this checks the one that it gives.
fn Graph.has_cycle(self) -> Bool {
  proved require @is_consistent()
  claim result or @is_acyclic()

  ids = @nodes.keys()
  links = ids.flat_map(id => @nodes[id].owners.map((owner, _) => (owner, id)))
  :sorted(children_first) = dependency_order(ids, links) else return true

  var cleared = Set<Id>()
  for id in children_first {
    invariant every group: List<Id> {
      if @is_knot(group) {
        every member in group { not cleared.has(member) }
      }
    }

    if not cleared.has_all(@node(id).children) { panic("the order has children first") }
    cleared.add(id)
  }

  if not @nodes.all((id, _) => cleared.has(id)) { panic("the order has every resource") }
  prove every group: List<Id> {
    if @is_knot(group) { @has(group[0]) and not cleared.has(group[0]) }
  }

  false
}

proof fn fewer_links_make_no_cycle(before: Graph, after: Graph) {
  about before.is_acyclic(), after.is_acyclic()
  claim if before.is_acyclic()
      and (every owner: Id, child: Id {
        if after.owns(owner, child) { before.owns(owner, child) }
      }) {
    after.is_acyclic()
  }
}

spec fn links_only_from(before: Graph, linked: Graph, above: [Id], child: Id) -> Bool {
  every owner: Id, below: Id {
    if linked.owns(owner, below) {
      before.owns(owner, below) or (below == child and above.has(owner))
    }
  }
}

// Each new link leads out of `above`, and no link leads back in. So the part of a knot that's
// outside it was a knot already, or if there's no such part, the whole was.
proof fn knot_was_there(before: Graph, linked: Graph, above: [Id], child: Id, group: List<Id>) {
  require before.has_all_owners(above) and not above.has(child)
  require links_only_from(before, linked, above, child)
  claim if linked.is_knot(group) { not before.is_acyclic() }

  outside = group.filter(id => not above.has(id))
  if linked.is_knot(group) {
    if outside.size > 0 { knot_is_cycle(before, outside) } else { knot_is_cycle(before, group) }
  }
}

proof fn knot_is_cycle(graph: Graph, group: List<Id>) {
  require graph.is_knot(group)
  claim not graph.is_acyclic()
}

proof fn new_links_make_no_cycle(before: Graph, linked: Graph, child: Id, owners: [Owner]) {
  require only_linked(before, linked, child, owners) and before.is_acyclic()
  require not before.is_at_or_above(child, owners)
  claim linked.is_acyclic()

  prove every above: List<Id>, group: List<Id> {
    if before.covers_ancestors(above, owners) and not above.has(child) { not linked.is_knot(group) }
  } by {
    knot_was_there(before, linked, above, child, group)
  }
}

// No resource owns itself, directly or through others.
pub proof fn nothing_owns_itself(registry: Registry, chain: List<Id>) {
  require registry.graph.is_chain(chain)
  claim not registry.graph.owns(chain[chain.size - 1], chain[0])

  if registry.graph.is_knot(chain) { knot_is_cycle(registry.graph, chain) }
  prove every i in 0..chain.size - 1 { registry.graph.owns(chain[i], chain[i + 1]) }
}
