// Keeps cycles out of the links, since a foreground delete of one would wait forever. `link` calls
// `plan_ranks`, and the other files in this folder serve that.
//
// - ranks.stet ranks each owner before its children. While every link agrees with the ranks there's
//   no cycle, so most links need no more checking.
// - sweep.stet looks from each end of a link that goes against them. The two sweeps either meet,
//   which shows a cycle, or find all that has to move.
// - placing.stet gives new ranks to what the sweeps found.
// - search.stet only makes some refusals quicker.

part of deletion

// Returns the new ranks that would put these owners before a child, or none if it would own itself.
fn Graph.plan_ranks(self, ranks: Ranks, child: Id, owners: [Owner]) -> Map<Id, Rank>? {
  proved require @is_consistent() and @is_ranked_by(ranks)
  proved require @has(child) and every owner in owners { @has(owner.id) }
  claim if result is some(moves) { @makes_way(ranks, moves, child, owners) }
  claim (result is none) == @is_at_or_above(child, owners) by {
    if result is some(moves) { way_rules_out_cycle(self, ranks, moves, child, owners) }
  }

  if owners.all(owner => ranks.of(owner.id) < ranks.of(child)) { return Map() }
  if owners.any(owner => owner.id == child) { return none }

  (up, down) = try @sweep_both_ways(ranks, child, owners)
  @plan_moves(ranks, up, down)
}

// Sweeps up from the owners and down from the child, until there's room between their next
// resources for all that they've passed. It returns none if the two meet. Each turn goes to the
// sweep that will have done less, so the smaller side limits the cost.
fn Graph.sweep_both_ways(self, ranks: Ranks, child: Id, owners: [Owner]) -> (Sweep, Sweep)? {
  proved require @is_consistent() and @is_ranked_by(ranks)
  proved require @has(child) and every owner in owners { @has(owner.id) and owner.id != child }
  claim if result is some((up, down)) {
    @are_apart(ranks, up, down)
      and have_gap(ranks, up, down)
      and down.seen.has(child)
      and every owner in owners { up.seen.has(owner.id) }
  } else {
    @is_at_or_above(child, owners)
  }

  var up = Sweep.new(ranks, :up, owners.map(owner => owner.id))
  var down = Sweep.new(ranks, :down, [child]), pacer = SearchPacer {}
  while up.next() is some(above) and down.next() is some(below) {
    invariant @are_apart(ranks, up, down)
    invariant down.seen.has(child) and every owner in owners { up.seen.has(owner.id) }
    invariant every id: Id {
      if up.seen.has(id) { @is_at_or_above(id, owners) }
    }

    invariant every id: Id {
      if down.seen.has(id) { @is_at_or_below(id, child) }
    }

    proof next_has_least_key(up, ranks)
    proof next_has_least_key(down, ranks)
    if is_roomy(ranks.of(below) - ranks.of(above), up.effort, down.effort) { break }

    up_links = @node(above).owners
    down_links = @node(below).children
    up_cost = up.effort + up_links.size
    down_cost = down.effort + down_links.size
    if pacer.finds_cycle(self, child, owners, min(up_cost, down_cost)) { return none }

    if up_cost < down_cost {
      if up_links.any((id, _) => down.seen.has(id)) { return none }
      up.pass(self, ranks, above, up_links.keys())
    } else {
      if down_links.any(id => up.seen.has(id)) { return none }
      down.pass(self, ranks, below, down_links.keys())
    }
  }

  (up, down)
}
