// The terms that describe one graph. Every other file in rules/ builds on these.

part of deletion

// --- Resources and their holds ---

spec fn Graph.has(self, id: Id) -> Bool { @nodes.has(id) }

spec fn Graph.is_named(self, id: Id, name: Str) -> Bool { @has(id) and @nodes[id].name == name }

spec fn Graph.has_resource(self, resource: Resource) -> Bool {
  @is_named(resource.id, resource.name)
}

// Each name leads to the resource that has it, so no two can have the same one.
spec fn Graph.is_indexed_by(self, ids: Map<Text, Id>) -> Bool {
  every id: Id, name: Text { (ids.get(name) == id) == @is_named(id, name) }
}

spec fn Graph.mode(self, id: Id) -> Mode? {
  if @has(id) { @nodes[id].mode } else { none }
}

spec fn Graph.is_live(self, id: Id) -> Bool { @has(id) and @nodes[id].mode is none }

spec fn Graph.is_marked(self, id: Id) -> Bool { @has(id) and @nodes[id].mode is not none }

spec fn Graph.is_cleaning(self, id: Id) -> Bool { @has(id) and @nodes[id].is_cleaning }

spec fn Graph.cleans_only_marked(self) -> Bool {
  every id: Id {
    if @is_cleaning(id) { @is_marked(id) }
  }
}

spec fn Graph.has_hold(self, id: Id, hold: Str) -> Bool { @has(id) and @nodes[id].holds.has(hold) }

// Whether this hold's cleanup has been handed out, and not finished.
spec fn Graph.is_due(self, id: Id, hold: Str) -> Bool { @is_cleaning(id) and @has_hold(id, hold) }

// --- Links ---

spec fn Graph.owns(self, owner: Id, child: Id) -> Bool {
  @has(child) and @nodes[child].owners.has(owner)
}

spec fn Graph.has_blocking_link(self, child: Id, owner: Id) -> Bool {
  @owns(owner, child) and @nodes[child].owners[owner]
}

// These are all of a resource's owners and no others, and each link is listed as it is.
spec fn Graph.has_owners(self, child: Id, owners: [Owner]) -> Bool {
  (every owner in owners { @owns(owner.id, child) })
    and (every id: Id {
      if @owns(id, child) {
        owners.has(Owner { id, is_blocking: @has_blocking_link(child, id) })
      }
    })
}

// Each of these resources owns the next.
spec fn Graph.is_chain(self, chain: [Id]) -> Bool {
  chain.size > 0 and every i in 1..chain.size { @owns(chain[i - 1], chain[i]) }
}

// --- What a Node keeps to save searching ---

spec fn Graph.lists_child(self, owner: Id, child: Id) -> Bool {
  @has(owner) and @nodes[owner].children.has(child)
}

spec fn Graph.lists_live_owner(self, owner: Id, child: Id) -> Bool {
  @has(child) and @nodes[child].live_owners.has(owner)
}

spec fn Graph.lists_marked_blocking(self, owner: Id, child: Id) -> Bool {
  @has(owner) and @nodes[owner].marked_blocking.has(child)
}

// No link dangles, and the schedule and each set that follows from the links are up to date.
spec fn Graph.is_consistent(self) -> Bool {
  (every owner: Id, child: Id { @lists_child(owner, child) == @owns(owner, child) })
    and (every owner: Id, child: Id {
      @lists_live_owner(owner, child) == (@owns(owner, child) and @is_live(owner))
    })
    and (every owner: Id, child: Id {
      @lists_marked_blocking(owner, child)
        == (@has_blocking_link(child, owner) and @is_marked(child))
    })
    and @is_scheduled()
}
