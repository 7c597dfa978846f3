// Counts the owners that a cascade has taken from each resource, while marking.stet plans it.

part of deletion

// What a cascade would have taken so far, and how many of those own each resource. Counting saves
// going through a child's owners, of which the cascade may touch only a few.
type Tally { taken: Set<Id> = Set(), owners_taken: Map<Id, Int> = Map() }

fn Tally.add(edit self, graph: Graph, id: Id) {
  proved require graph.is_consistent() and graph.is_live(id)
  proved require @is_right_for(graph) and not @taken.has(id)
  claim @is_right_for(graph) and @taken.keys() == (old @taken).keys() + [id]

  @taken.add(id)
  children = graph.node(id).children
  for child in children {
    invariant every other: Id {
      @count(other)
        == (old self).count(other)
          + if graph.owns(id, other) and not _rest.has(other) { 1 } else { 0 }
    }

    @owners_taken.increment(child)
  }

  proof owner_is_counted(graph, old @taken, @taken, id)
}

// Whether a resource is live, and its last live owner has been taken.
fn Tally.strands(self, graph: Graph, id: Id) -> Bool {
  proved require graph.is_consistent() and graph.has(id) and @is_right_for(graph)
  claim result == graph.strands(@taken.keys(), id)

  proof count_finds_stranded(graph, @taken, id)
  node = graph.node(id)
  count = @owners_taken.get(id) else 0
  node.mode is none and count > 0 and count == node.live_owners.size
}

// --- Terms and lemmas, to prove that the counts are right ---

spec fn Tally.is_right_for(self, graph: Graph) -> Bool {
  (every id in @taken { graph.is_live(id) })
    and every id: Id { @count(id) == graph.owners_among(@taken, id) }
}

spec fn Tally.count(self, id: Id) -> Int { @owners_taken.get(id) else 0 }

// How many of a resource's live owners are in this group.
spec fn Graph.owners_among(self, group: Set<Id>, id: Id) -> Int {
  if @has(id) {
    @nodes[id].live_owners.keys().count(owner => group.has(owner))
  } else {
    0
  }
}

proof fn owner_is_counted(graph: Graph, before: Set<Id>, after: Set<Id>, added: Id) {
  require graph.is_consistent() and graph.is_live(added) and not before.has(added)
  require every id: Id { after.has(id) == (before.has(id) or id == added) }
  claim every id: Id {
    graph.owners_among(after, id)
      == graph.owners_among(before, id) + if graph.owns(added, id) { 1 } else { 0 }
  } by {
    if graph.has(id) {
      one_more_is_counted(graph.nodes[id].live_owners.keys(), before, after, added)
    }
  }
}

proof fn one_more_is_counted(ids: [Id], before: Set<Id>, after: Set<Id>, added: Id) {
  require ids.all_distinct(id => id) and not before.has(added)
  require every id: Id { after.has(id) == (before.has(id) or id == added) }
  claim ids.count(id => after.has(id))
    == ids.count(id => before.has(id)) + if ids.has(added) { 1 } else { 0 }

  if ids.size > 0 {
    one_more_is_counted(ids[..ids.size - 1], before, after, added)
  }
}

proof fn count_finds_stranded(graph: Graph, taken: Set<Id>, id: Id) {
  require graph.is_consistent() and graph.has(id)
  require every owner in taken { graph.is_live(owner) }
  claim graph.strands(taken.keys(), id)
    == (graph.is_live(id)
      and 0 < graph.owners_among(taken, id)
      and graph.owners_among(taken, id) == graph.nodes[id].live_owners.size)

  prove every owner: Id {
    graph.nodes[id].live_owners.keys().has(owner) == graph.lists_live_owner(owner, id)
  }
}
