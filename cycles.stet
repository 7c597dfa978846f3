// Keeps cycles out of the links, since a foreground delete of one would wait forever.

part of deletion

// A breadth-first search, which has followed the links of the first `done` that it found.
type Search { found: List<Id>, seen: Set<Id>, done: Size = 0, links_followed: Size = 0 }
  claim @done <= @found.size and every id: Id { @seen.has(id) == @found.has(id) }

fn Search.new(take starts: List<Id>) -> Search { Search { seen: Set.of(starts), found: starts } }

fn Search.next(self) -> Id? { try @found.get(@done) }

// Moves past the next resource, whose links lead to these.
fn Search.follow(edit self, ids: [Id]) {
  proved require @done < @found.size
  claim @done == old @done + 1
  claim @found.size >= old @found.size and @found[..old @found.size] == old @found
  claim every id: Id { @seen.has(id) == ((old @seen).has(id) or ids.has(id)) }

  for id in ids {
    @links_followed += 1
    if @seen.add(id) { @found.push(id) }
  }

  @done += 1
}

// Searches up from the owners and down from the child, until the two meet or either runs out. Each
// step goes to the one that will have followed fewer links, so only the smaller side sets the cost.
fn Graph.would_own_itself(self, child: Id, owners: [Owner]) -> Bool {
  proved require @is_consistent() and @has(child) and every owner in owners { @has(owner.id) }
  spec is_leaf_under_others = (every other: Id { not @owns(child, other) })
    and every owner in owners { owner.id != child }

  claim result == @is_at_or_above(child, owners)
  claim if is_leaf_under_others { not result }

  proof if is_leaf_under_others { descendants_lack_owners(self, [child], child, owners) }
  var up = Search.new(owners.map(owner => owner.id)), down = Search.new([child])
  while up.next() is some(above) and down.next() is some(below) {
    invariant down.seen.has(child) and every owner in owners { up.seen.has(owner.id) }
    invariant every id: Id {
      if up.seen.has(id) { @is_at_or_above(id, owners) }
    }

    invariant every id: Id {
      if down.seen.has(id) { @is_at_or_below(id, child) }
    }

    invariant every at in 0..up.done {
      up.found[at] != child and every owner: Id {
        if @owns(owner, up.found[at]) { up.seen.has(owner) }
      }
    }

    invariant every at in 0..down.done {
      (every owner in owners { owner.id != down.found[at] }) and every id: Id {
        if @owns(down.found[at], id) { down.seen.has(id) }
      }
    }

    if down.seen.has(above) or up.seen.has(below) { return true }

    up_links = @node(above).owners
    down_links = @node(below).children
    if up.links_followed + up_links.size < down.links_followed + down_links.size {
      up.follow(up_links.keys())
    } else {
      down.follow(down_links.keys())
    }
  }

  proof if up.done == up.found.size {
    prove @covers_ancestors(up.found, owners) and not up.found.has(child)
  } else {
    descendants_lack_owners(self, down.found, child, owners)
  }

  false
}

// Whether a resource is `top`, or a descendant of it.
spec fn Graph.is_at_or_below(self, id: Id, top: Id) -> Bool {
  every group: List<Id> {
    if @has_all_owners(group) and group.has(id) { group.has(top) }
  }
}

// If no link leads down out of a group, then none leads up into it from the other resources.
proof fn descendants_lack_owners(graph: Graph, group: [Id], child: Id, owners: [Owner]) {
  require graph.is_consistent() and group.has(child)
  require every owner in owners { graph.has(owner.id) and not group.has(owner.id) }
  require every above: Id, below: Id {
    if graph.owns(above, below) and group.has(above) { group.has(below) }
  }

  claim not graph.is_at_or_above(child, owners)

  others = graph.nodes.keys().filter(id => not group.has(id))
  prove every id: Id { others.has(id) == (graph.has(id) and not group.has(id)) }
  prove graph.covers_ancestors(others, owners)
}

// The library isn't proved to give a right order, so this checks the one that it gives.
fn Graph.has_cycle(self) -> Bool {
  proved require @is_consistent()
  claim result or @is_acyclic()

  ids = @nodes.keys()
  links = ids.flat_map(id => @nodes[id].owners.map((owner, _) => (owner, id)))
  :sorted(children_first) = dependency_order(ids, links) else return true

  var cleared = Set<Id>()
  for id in children_first {
    invariant every group: List<Id> {
      if @is_knot(group) {
        every member in group { not cleared.has(member) }
      }
    }

    if not cleared.has_all(@node(id).children) { panic("the order has children first") }
    cleared.add(id)
  }

  if not @nodes.all((id, _) => cleared.has(id)) { panic("the order has every resource") }
  prove every group: List<Id> {
    if @is_knot(group) { @has(group[0]) and not cleared.has(group[0]) }
  }

  false
}

proof fn fewer_links_make_no_cycle(before: Graph, after: Graph) {
  about before.is_acyclic(), after.is_acyclic()
  claim if before.is_acyclic()
      and (every owner: Id, child: Id {
        if after.owns(owner, child) { before.owns(owner, child) }
      }) {
    after.is_acyclic()
  }
}

spec fn links_only_from(before: Graph, linked: Graph, above: [Id], child: Id) -> Bool {
  every owner: Id, below: Id {
    if linked.owns(owner, below) {
      before.owns(owner, below) or (below == child and above.has(owner))
    }
  }
}

// Each new link leads out of `above`, and no link leads back in. So the part of a knot that's
// outside it was a knot already, or if there's no such part, the whole was.
proof fn knot_was_there(before: Graph, linked: Graph, above: [Id], child: Id, group: List<Id>) {
  require before.has_all_owners(above) and not above.has(child)
  require links_only_from(before, linked, above, child)
  claim if linked.is_knot(group) { not before.is_acyclic() }

  outside = group.filter(id => not above.has(id))
  if linked.is_knot(group) {
    if outside.size > 0 { knot_is_cycle(before, outside) } else { knot_is_cycle(before, group) }
  }
}

proof fn knot_is_cycle(graph: Graph, group: List<Id>) {
  require graph.is_knot(group)
  claim not graph.is_acyclic()
}

proof fn new_links_make_no_cycle(before: Graph, linked: Graph, child: Id, owners: [Owner]) {
  require only_linked(before, linked, child, owners) and before.is_acyclic()
  require not before.is_at_or_above(child, owners)
  claim linked.is_acyclic()

  prove every above: List<Id>, group: List<Id> {
    if before.covers_ancestors(above, owners) and not above.has(child) { not linked.is_knot(group) }
  } by {
    knot_was_there(before, linked, above, child, group)
  }
}

// No resource owns itself, directly or through others.
pub proof fn nothing_owns_itself(registry: Registry, chain: List<Id>) {
  require registry.graph.is_chain(chain)
  claim not registry.graph.owns(chain[chain.size - 1], chain[0])

  if registry.graph.is_knot(chain) { knot_is_cycle(registry.graph, chain) }
  prove every i in 0..chain.size - 1 { registry.graph.owns(chain[i], chain[i + 1]) }
}
