// The steps of the proofs about `link`.

part of deletion

spec fn only_linked(before: Graph, linked: Graph, child: Id, owners: [Owner]) -> Bool {
  before.is_consistent()
    and linked.is_consistent()
    and before.is_live(child)
    and same_resources(before, linked)
    and same_modes(before, linked)
    and links_added(before, linked, child, owners)
}

proof fn others_keep_their_owners(before: Graph, linked: Graph, child: Id, owners: [Owner]) {
  require only_linked(before, linked, child, owners)
  claim every above: Id, below: Id { below == child or same_link(before, linked, above, below) }
}

proof fn linking_stalls_nothing(before: Graph, linked: Graph, child: Id, owners: [Owner]) {
  require only_linked(before, linked, child, owners)
  claim every id: Id {
    if linked.is_stalled(id) { before.is_stalled(id) }
  }

  prove every id: Id {
    if before.waits_for_child(id) { linked.waits_for_child(id) }
  }
}

// A cascade looks the same whether it's judged by the links before its root got more owners, or
// after.
proof fn roots_owners_dont_matter(
  before: Graph,
  linked: Graph,
  after: Graph,
  root: Id,
  owners: [Owner],
) {
  require only_linked(before, linked, root, owners) and spreads(linked, after, root, :background)
  claim spreads(before, after, root, :background)

  others_keep_their_owners(before, linked, root, owners)
  prove every id: Id { linked.is_live(id) == before.is_live(id) }
  prove spares_strangers(before, after, root)
  prove strands_nothing(before, after)
}
