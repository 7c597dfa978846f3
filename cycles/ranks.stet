// Keeps each owner ranked before its children, so that a link which agrees with the ranks needs no
// search for a cycle. Ranks only affect how long a call takes, and aren't saved.

part of deletion

type Rank = i128 where -max_rank <= it <= max_rank

const max_rank: i128 = 1 << 120
const rank_spacing: i128 = 1 << 48  // This leaves room to put resources between others.

fn as_rank(number: i128) -> Rank {
  Rank.of(number) else panic("sweeps would have to pass 2^70 links to use up the ranks")
}

// A resource is ranked by its age until it's moved. Two may tie, unless one is above the other.
type Ranks { moved: Map<Id, Rank> = Map() }

fn Ranks.of(self, id: Id) -> Rank { @moved.get(id) else i128(id.number) * rank_spacing }

fn Ranks.apply(edit self, moves: Map<Id, Rank>) {
  claim every id: Id { @of(id) == (old self).after(moves, id) }
  claim every id, _ in @moved { moves.has(id) or (old @moved).has(id) }

  for id, rank in moves { @moved[id] = rank }
}

// Ranks a whole graph afresh, or returns none if it has a cycle. The library isn't proved to give a
// right order, so this checks the one that it gives.
fn Graph.rank_all(self) -> Ranks? {
  claim if result is some(ranks) { @is_ranked_by(ranks) and @is_acyclic() }

  ids = @nodes.keys()
  links = ids.flat_map(id => @nodes[id].owners.map((owner, _) => (id, owner)))
  :sorted(owners_first) = dependency_order(ids, links) else return none

  var ranks = Ranks {}
  for at, id in owners_first {
    if not @nodes.has(id) { panic("the order has only the resources") }
    ranks.moved[id] = i128(at) * rank_spacing
  }

  if not @nodes.all((id, node) => node.owners.all((owner, _) => ranks.of(owner) < ranks.of(id))) {
    panic("the order has owners first")
  }

  proof ranks_rule_out_cycles(self, ranks)
  ranks
}

// --- Terms and lemmas, to prove that ranks rule out cycles ---

// Each owner comes before its children, and no rank is kept for a resource that has gone.
spec fn Graph.is_ranked_by(self, ranks: Ranks) -> Bool {
  (every owner: Id, child: Id {
    if @owns(owner, child) { ranks.of(owner) < ranks.of(child) }
  }) and every id, _ in ranks.moved { @has(id) }
}

spec fn Ranks.after(self, moves: Map<Id, Rank>, id: Id) -> Rank { moves.get(id) else @of(id) }

// With these moves, every link agrees with the ranks, and so would the child's to these owners.
spec fn Graph.makes_way(
  self,
  ranks: Ranks,
  moves: Map<Id, Rank>,
  child: Id,
  owners: [Owner],
) -> Bool {
  (every above: Id, below: Id {
    if @owns(above, below) { ranks.after(moves, above) < ranks.after(moves, below) }
  })
    and (every owner in owners { ranks.after(moves, owner.id) < ranks.after(moves, child) })
    and every id, _ in moves { @has(id) }
}

// The last-ranked resource of a knot would own none of the others.
proof fn ranks_rule_out_cycles(graph: Graph, ranks: Ranks) {
  require graph.is_ranked_by(ranks)
  claim graph.is_acyclic()

  prove every group: List<Id> { not graph.is_knot(group) } by {
    if group.max_by(id => ranks.of(id)) is some(last) {
      prove every child in group { not graph.owns(last, child) }
    }
  }
}

// What's ranked before the child has all of its own owners, and these, but not the child.
proof fn way_rules_out_cycle(
  graph: Graph,
  ranks: Ranks,
  moves: Map<Id, Rank>,
  child: Id,
  owners: [Owner],
) {
  require graph.is_consistent() and graph.makes_way(ranks, moves, child, owners)
  require every owner in owners { graph.has(owner.id) }
  claim not graph.is_at_or_above(child, owners)

  earlier = graph.nodes.keys().filter(id => ranks.after(moves, id) < ranks.after(moves, child))
  prove every id: Id {
    earlier.has(id) == (graph.has(id) and ranks.after(moves, id) < ranks.after(moves, child))
  }

  prove graph.covers_ancestors(earlier, owners)
}
