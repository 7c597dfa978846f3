// The terms that the claims are written in. None of this is compiled.

part of deletion

spec fn Graph.has(self, id: Id) -> Bool { @nodes.has(id) }

spec fn Graph.mode(self, id: Id) -> Mode? {
  if @has(id) { @nodes[id].mode } else { none }
}

spec fn Graph.is_live(self, id: Id) -> Bool { @has(id) and @nodes[id].mode is none }
spec fn Graph.is_marked(self, id: Id) -> Bool { @has(id) and @nodes[id].mode is not none }

spec fn Graph.has_hold(self, id: Id, hold: Text) -> Bool { @has(id) and @nodes[id].holds.has(hold) }

spec fn Graph.owns(self, owner: Id, child: Id) -> Bool {
  @has(child) and @nodes[child].owners.has(owner)
}

// Whether these two have a blocking link.
spec fn Graph.blocks(self, child: Id, owner: Id) -> Bool {
  @owns(owner, child) and @nodes[child].owners[owner]
}

spec fn Graph.lists_child(self, owner: Id, child: Id) -> Bool {
  @has(owner) and @nodes[owner].children.has(child)
}

spec fn Graph.lists_live_owner(self, owner: Id, child: Id) -> Bool {
  @has(child) and @nodes[child].live_owners.has(owner)
}

spec fn Graph.lists_blocker(self, owner: Id, child: Id) -> Bool {
  @has(owner) and @nodes[owner].blockers.has(child)
}

// No link dangles, and each set that follows from the links is up to date.
spec fn Graph.is_consistent(self) -> Bool {
  (every owner: Id, child: Id { @lists_child(owner, child) == @owns(owner, child) })
    and (every owner: Id, child: Id {
      @lists_live_owner(owner, child) == (@owns(owner, child) and @is_live(owner))
    })
    and (every owner: Id, child: Id {
      @lists_blocker(owner, child) == (@blocks(child, owner) and @is_marked(child))
    })
}

// The resources are the same ones, with the same holds.
spec fn same_resources(before: Graph, after: Graph) -> Bool {
  (every id: Id { after.has(id) == before.has(id) }) and same_holds(before, after)
}

// Each resource that's there afterward was there before, with the same holds.
spec fn same_holds(before: Graph, after: Graph) -> Bool {
  every id: Id {
    if after.has(id) {
      before.has(id) and identical(after.nodes[id].holds, before.nodes[id].holds)
    }
  }
}

spec fn same_modes(before: Graph, after: Graph) -> Bool {
  every id: Id { after.mode(id) == before.mode(id) }
}

spec fn same_link(before: Graph, after: Graph, owner: Id, child: Id) -> Bool {
  after.owns(owner, child) == before.owns(owner, child)
    and after.blocks(child, owner) == before.blocks(child, owner)
}

spec fn same_links(before: Graph, after: Graph) -> Bool {
  every owner: Id, child: Id { same_link(before, after, owner, child) }
}

spec fn none_revived(before: Graph, after: Graph) -> Bool {
  every id: Id {
    if after.is_live(id) { before.is_live(id) }
  }
}

// Nothing has changed but that some marked resources with no holds are gone, with their links.
spec fn only_removed(before: Graph, after: Graph) -> Bool {
  same_holds(before, after)
    and (every id: Id {
      if after.has(id) {
        after.mode(id) == before.mode(id)
      } else if before.has(id) {
        before.is_marked(id) and before.nodes[id].holds.is_empty()
      } else {
        true
      }
    })
    and (every owner: Id, child: Id {
      if after.has(owner) and after.has(child) { same_link(before, after, owner, child) }
    })
}

spec fn Graph.lacks_all(self, resources: [Resource]) -> Bool {
  every resource in resources { not @has(resource.id) }
}

spec fn only_promoted(before: Graph, after: Graph) -> Bool {
  every id: Id {
    after.mode(id) == before.mode(id)
      or (before.mode(id) == :background and after.mode(id) == :foreground)
  }
}

// No hold has come or gone, so nothing that had one has been removed.
spec fn keeps_holds(before: Graph, after: Graph) -> Bool {
  every id: Id, hold: Text { after.has_hold(id, hold) == before.has_hold(id, hold) }
}
