// What `link` changes, and when it brings a child into a deletion that's under way.

part of deletion

// Among the resources that are left, the child has been linked to these owners, and every other
// link is as it was.
spec fn links_added(before: Graph, after: Graph, child: Id, owners: [Owner]) -> Bool {
  (every owner in owners {
    if after.has(owner.id) and after.has(child) {
      after.owns(owner.id, child) and owners.has(Owner {
        id: owner.id,
        is_blocking: after.has_blocking_link(child, owner.id),
      })
    }
  })
    and (every above: Id, below: Id {
      if after.has(above) and after.has(below) {
        (below == child and owners.any(owner => owner.id == above))
          or same_link(before, after, above, below)
      }
    })
}

// Whether a live child would have no live owner, and a new one that's taking its children with it.
spec fn Graph.is_late_child(self, child: Id, owners: [Owner]) -> Bool {
  @is_live(child)
    and (every owner: Id { not (@owns(owner, child) and @is_live(owner)) })
    and (every owner in owners { @is_marked(owner.id) })
    and (any owner in owners { @mode(owner.id) != :orphan and not @owns(owner.id, child) })
}

// --- Lemmas ---

// Nothing has changed but that a live child has been linked to these owners.
spec fn only_linked(before: Graph, linked: Graph, child: Id, owners: [Owner]) -> Bool {
  before.is_consistent()
    and linked.is_consistent()
    and before.is_live(child)
    and same_resources(before, linked)
    and same_modes(before, linked)
    and links_added(before, linked, child, owners)
}

proof fn others_keep_their_owners(before: Graph, linked: Graph, child: Id, owners: [Owner]) {
  require only_linked(before, linked, child, owners)
  claim every above: Id, below: Id { below == child or same_link(before, linked, above, below) }
}

proof fn linking_stalls_nothing(before: Graph, linked: Graph, child: Id, owners: [Owner]) {
  require only_linked(before, linked, child, owners)
  claim every id: Id {
    if linked.is_stalled(id) { before.is_stalled(id) }
  }

  prove every id: Id {
    if before.is_blocked_by_any(id) { linked.is_blocked_by_any(id) }
  }
}

// What goes with a root doesn't depend on its own owners.
proof fn new_links_keep_plan(before: Graph, linked: Graph, plan: [Id], root: Id, owners: [Owner]) {
  require only_linked(before, linked, root, owners) and before.is_cascade(plan, root, :background)
  claim linked.is_cascade(plan, root, :background)

  prove every id: Id { linked.is_live(id) == before.is_live(id) }
  prove every id: Id {
    id == root or linked.strands(plan, id) == before.strands(plan, id)
  }
}

// A cascade looks the same whether it's judged by the links before its root got more owners, or
// after.
proof fn new_links_keep_cascade(
  before: Graph,
  linked: Graph,
  after: Graph,
  plan: [Id],
  root: Id,
  owners: [Owner],
) {
  require only_linked(before, linked, root, owners) and spreads(linked, after, root, :background)
  require every id: Id { plan.has(id) == before.goes_with(id, root, :background) }
  require every id: Id { plan.has(id) == is_taken(linked, after, id) }
  claim marks_cascade(before, after, root, :background)

  others_keep_their_owners(before, linked, root, owners)
  prove every id: Id { linked.is_live(id) == before.is_live(id) }
  prove spares_strangers(before, after, root)
  prove strands_nothing(before, after)
}

// Linking marks, removes and hands out nothing, and the deletion after it makes no links.
proof fn new_links_keep_work(
  before: Graph,
  linked: Graph,
  after: Graph,
  work: Work,
  child: Id,
  owners: [Owner],
) {
  require only_linked(before, linked, child, owners) and lists_work(linked, after, work)
  require same_links_of_remaining(linked, after)
  require every id: Id {
    if after.has(id) { linked.has(id) }
  }

  claim lists_work(before, after, work) and links_added(before, after, child, owners)
}

// A late child's new owners all stay, so its links to them make no difference to the order.
proof fn new_links_keep_order(
  before: Graph,
  linked: Graph,
  after: Graph,
  removals: [Resource],
  child: Id,
  owners: [Owner],
) {
  require only_linked(before, linked, child, owners) and lists_removals(linked, after, removals)
  require every owner in owners { after.has(owner.id) }
  claim every top: Id {
    if is_foreground_from(linked, after, removals, top) {
      is_foreground_from(before, after, removals, top)
    }
  }

  prove every above: Id, below: Id {
    if before.owns(above, below) { linked.owns(above, below) }
  }

  prove every above: Id, below: Id { after.has(above) or same_link(before, linked, above, below) }
  prove every id: Id {
    if is_foreground_or_went_last(linked, after, removals, id) {
      is_foreground_or_went_last(before, after, removals, id)
    }
  }

  prove every chain: List<Id> {
    if is_deleted_chain(before, after, chain) { is_deleted_chain(linked, after, chain) }
  }
}
