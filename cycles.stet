// Keeps cycles out of the links, since a foreground delete of one would wait forever.

part of deletion

// A breadth-first search, which has followed the links of the first `done` that it found.
type Search { found: List<Id>, seen: Set<Id>, done: Size = 0, links_followed: Size = 0 }
  claim @done <= @found.size and every id: Id { @seen.has(id) == @found.has(id) }

fn Search.new(take starts: List<Id>) -> Search { Search { seen: Set.of(starts), found: starts } }

fn Search.next(self) -> Id? { try @found.get(@done) }

// Moves past the next resource, whose links lead to these.
fn Search.follow(edit self, ids: [Id]) {
  proved require @done < @found.size
  claim every id: Id { @seen.has(id) == ((old @seen).has(id) or ids.has(id)) }

  for id in ids {
    @links_followed += 1
    if @seen.add(id) { @found.push(id) }
  }

  @done += 1
}

// Searches up from the owners and down from the child, nearest first, and says whether the two meet
// before both would follow more than `limit` links.
fn Graph.finds_short_cycle(self, child: Id, owners: [Owner], limit: Int) -> Bool {
  proved require @is_consistent() and @has(child) and every owner in owners { @has(owner.id) }
  claim if result { @is_at_or_above(child, owners) }

  var up = Search.new(owners.map(owner => owner.id)), down = Search.new([child])
  while up.next() is some(above) and down.next() is some(below) {
    invariant every id: Id {
      if up.seen.has(id) { @is_at_or_above(id, owners) }
    }

    invariant every id: Id {
      if down.seen.has(id) { @is_at_or_below(id, child) }
    }

    if down.seen.has(above) or up.seen.has(below) { return true }

    up_links = @node(above).owners
    down_links = @node(below).children
    up_cost = up.links_followed + up_links.size
    down_cost = down.links_followed + down_links.size
    if min(up_cost, down_cost) > limit { break }
    if up_cost < down_cost { up.follow(up_links.keys()) } else { down.follow(down_links.keys()) }
  }

  false
}

// Whether a resource is `top`, or a descendant of it.
spec fn Graph.is_at_or_below(self, id: Id, top: Id) -> Bool {
  every group: List<Id> {
    if @has_all_owners(group) and group.has(id) { group.has(top) }
  }
}

proof fn fewer_links_make_no_cycle(before: Graph, after: Graph) {
  about before.is_acyclic(), after.is_acyclic()
  claim if before.is_acyclic()
      and (every owner: Id, child: Id {
        if after.owns(owner, child) { before.owns(owner, child) }
      }) {
    after.is_acyclic()
  }
}

// The last-ranked resource of a knot would own none of the others.
proof fn ranks_rule_out_cycles(graph: Graph, ranks: Ranks) {
  require graph.is_ranked_by(ranks)
  claim graph.is_acyclic()

  prove every group: List<Id> { not graph.is_knot(group) } by {
    if group.max_by(id => ranks.of(id)) is some(last) {
      prove every child in group { not graph.owns(last, child) }
    }
  }
}

proof fn knot_is_cycle(graph: Graph, group: List<Id>) {
  require graph.is_knot(group)
  claim not graph.is_acyclic()
}

// No resource owns itself, directly or through others.
pub proof fn nothing_owns_itself(registry: Registry, chain: List<Id>) {
  require registry.graph.is_chain(chain)
  claim not registry.graph.owns(chain[chain.size - 1], chain[0])

  if registry.graph.is_knot(chain) { knot_is_cycle(registry.graph, chain) }
  prove every i in 0..chain.size - 1 { registry.graph.owns(chain[i], chain[i + 1]) }
}
