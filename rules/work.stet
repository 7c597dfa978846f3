// What the Work that a call returns has to list.

part of deletion

spec fn lists_work(before: Graph, after: Graph, work: Work) -> Bool {
  lists_marked(before, after, work.marked)
    and lists_removals(before, after, work.removals)
    and hands_out(before, after, work.cleanups)
}

// These are exactly the resources that are no longer live, each once.
spec fn lists_marked(before: Graph, after: Graph, marked: [Resource]) -> Bool {
  (every resource in marked {
    before.has_resource(resource) and is_taken(before, after, resource.id)
  })
    and marked.all_distinct(resource => resource.id)
    and (every id: Id {
      if is_taken(before, after, id) { marked.any(resource => resource.id == id) }
    })
}

// The removals are exactly the resources that have gone, each once.
spec fn lists_removals(before: Graph, after: Graph, removals: [Resource]) -> Bool {
  (every resource in removals { before.has_resource(resource) and not after.has(resource.id) })
    and removals.all_distinct(resource => resource.id)
    and (every id: Id {
      if before.has(id) and not after.has(id) { removals.any(resource => resource.id == id) }
    })
}

// These are exactly the cleanups that have become due, and none is for a blocked resource.
spec fn hands_out(before: Graph, after: Graph, cleanups: [Cleanup]) -> Bool {
  after.are_due(cleanups)
    and (every cleanup in cleanups { cleanup.attempt == 1 })
    and (every cleanup in cleanups {
      not before.is_cleaning(cleanup.resource.id)
        and not after.is_blocked_by_any(cleanup.resource.id)
    })
    and (every id: Id, hold: Text {
      if after.is_due(id, hold) and not before.is_due(id, hold) { names_hold(cleanups, id, hold) }
    })
}

// Each of these cleanups is due, is for a marked resource, and is listed once, whatever its
// attempt.
spec fn Graph.are_due(self, cleanups: [Cleanup]) -> Bool {
  cleanups.all_distinct(cleanup => (cleanup.resource, cleanup.hold)) and every cleanup in cleanups {
    @has_resource(cleanup.resource)
      and @is_marked(cleanup.resource.id)
      and @is_due(cleanup.resource.id, cleanup.hold)
  }
}

spec fn names_hold(cleanups: [Cleanup], id: Id, hold: Str) -> Bool {
  any cleanup in cleanups { cleanup.resource.id == id and cleanup.hold == hold }
}
