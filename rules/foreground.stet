// The order of a foreground deletion: blocking children go before their parent.

part of deletion

// --- The order of removals ---

// If this owner has gone, so has each of its blocking children that wasn't spared, and they come
// before it in the removals.
spec fn went_last(before: Graph, after: Graph, removals: [Resource], owner: Id) -> Bool {
  (every child: Id {
    if before.has_blocking_link(child, owner) and not after.has(owner) {
      not after.is_marked(child)
    }
  })
    and (every i in 0..removals.size {
      every j in 0..removals.size {
        if removals[i].id == owner and before.has_blocking_link(removals[j].id, owner) { j < i }
      }
    })
}

// That holds for every deletion that was already in the foreground.
spec fn children_went_first(before: Graph, after: Graph, removals: [Resource]) -> Bool {
  every owner: Id {
    if before.mode(owner) == :foreground { went_last(before, after, removals, owner) }
  }
}

// This resource is being deleted in the foreground, or has gone as such a deletion should.
spec fn is_foreground_or_went_last(
  before: Graph,
  after: Graph,
  removals: [Resource],
  id: Id,
) -> Bool {
  if after.has(id) { after.mode(id) == :foreground } else { went_last(before, after, removals, id) }
}

// --- How far down that order reaches ---

// A foreground deletion reaches down a chain until it meets a spared or an orphaning resource.
spec fn is_deleted_chain(before: Graph, after: Graph, chain: [Id]) -> Bool {
  before.is_chain(chain)
    and every id in chain { not after.is_live(id) and before.mode(id) != :orphan }
}

// The foreground order holds for this resource and for all that its deletion reaches, whenever and
// however they were marked.
spec fn is_foreground_from(before: Graph, after: Graph, removals: [Resource], top: Id) -> Bool {
  every chain: List<Id> {
    if is_deleted_chain(before, after, chain) and chain[0] == top {
      is_foreground_or_went_last(before, after, removals, chain[chain.size - 1])
    }
  }
}

// That holds from each resource that was already in the foreground.
spec fn extends_foreground(before: Graph, after: Graph, removals: [Resource]) -> Bool {
  every top: Id {
    if before.mode(top) == :foreground { is_foreground_from(before, after, removals, top) }
  }
}

spec fn Graph.is_under_foreground(self, child: Id) -> Bool {
  any owner: Id { @owns(owner, child) and @mode(owner) == :foreground }
}

spec fn Graph.needs_promoting(self, owner: Id, child: Id) -> Bool {
  @owns(owner, child) and @mode(owner) == :foreground and @mode(child) == :background
}

// No child is being deleted in the background while its owner is in the foreground.
spec fn Graph.is_promoted(self) -> Bool {
  every owner: Id, child: Id { not @needs_promoting(owner, child) }
}

// --- Lemmas ---

// The two halves of a deletion: a cascade from `before` to `spread`, and then the removals.
spec fn spread_and_settled(
  before: Graph,
  spread: Graph,
  after: Graph,
  removals: [Resource],
) -> Bool {
  same_resources(before, spread)
    and same_links(before, spread)
    and earlier_marks_stand(before, spread)
    and only_removed(spread, after)
    and lists_removals(spread, after, removals)
    and children_went_first(spread, after, removals)
}

// Of the resources that were already marked, the first to go would have had a hold, or a child that
// had to go earlier still.
proof fn marking_frees_nothing(
  before: Graph,
  spread: Graph,
  after: Graph,
  removals: [Resource],
  count: Int,
) {
  require spread_and_settled(before, spread, after, removals) and 0 <= count <= removals.size
  require every id: Id { not before.is_stalled(id) }
  claim every i in 0..count { not before.is_marked(removals[i].id) }
  decreases count

  if count > 0 {
    marking_frees_nothing(before, spread, after, removals, count - 1)
  }
}

proof fn foreground_reaches_down(before: Graph, spread: Graph, after: Graph, removals: [Resource]) {
  require spread_and_settled(before, spread, after, removals) and spread.is_promoted()
  require every id: Id {
    if spread.mode(id) == :orphan { before.mode(id) == :orphan }
  }

  claim every top: Id {
    if spread.mode(top) == :foreground { is_foreground_from(before, after, removals, top) }
  }

  prove every id: Id {
    if spread.mode(id) == :foreground { is_foreground_or_went_last(before, after, removals, id) }
  }

  prove every chain: List<Id> {
    if is_deleted_chain(before, after, chain) and spread.mode(chain[0]) == :foreground {
      spread.mode(chain[chain.size - 1]) == :foreground
    }
  } by {
    chain_is_promoted(spread, chain)
  }
}

proof fn chain_is_promoted(graph: Graph, chain: [Id]) {
  require graph.is_promoted() and graph.is_chain(chain) and graph.mode(chain[0]) == :foreground
  require every id in chain { not graph.is_live(id) and graph.mode(id) != :orphan }
  claim graph.mode(chain[chain.size - 1]) == :foreground

  if chain.size > 1 { chain_is_promoted(graph, chain[..chain.size - 1]) }
}
