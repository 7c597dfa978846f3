// The terms that say what a call leaves alone, by comparing the graph before it with the one after.
//
// `same_X` says that no X differs at all. `same_X_except` leaves out the one that's named, and
// `same_X_of_remaining` leaves out the resources that the call removed.

part of deletion

// --- Resources ---

spec fn same_names_of_remaining(before: Graph, after: Graph) -> Bool {
  every id: Id {
    if before.has(id) and after.has(id) { after.nodes[id].name == before.nodes[id].name }
  }
}

// The resources are the same ones, with the same names, holds and setbacks, and no cleanup was
// handed out.
spec fn same_resources(before: Graph, after: Graph) -> Bool {
  (every id: Id { after.has(id) == before.has(id) })
    and same_names_of_remaining(before, after)
    and same_holds_of_remaining(before, after)
    and same_cleaning_of_remaining(before, after)
    and same_setbacks(before, after)
}

spec fn removes_nothing(before: Graph, after: Graph) -> Bool {
  every id: Id {
    if before.has(id) { after.has(id) }
  }
}

// Nothing that was already marked has been removed.
spec fn removes_only_newly_marked(before: Graph, after: Graph) -> Bool {
  every id: Id {
    if before.is_marked(id) { after.has(id) }
  }
}

// Nothing has changed but that some marked resources with no holds are gone, with their links.
spec fn only_removed(before: Graph, after: Graph) -> Bool {
  same_names_of_remaining(before, after)
    and same_holds_of_remaining(before, after)
    and same_setbacks(before, after)
    and (every id: Id {
      if after.has(id) {
        after.mode(id) == before.mode(id)
      } else if before.has(id) {
        before.is_marked(id) and before.nodes[id].holds.is_empty()
      } else {
        true
      }
    })
    and same_links_of_remaining(before, after)
}

// --- Holds and cleanups ---

// No hold has come or gone, so nothing that had one has been removed.
spec fn same_holds(before: Graph, after: Graph) -> Bool {
  every id: Id, hold: Text { after.has_hold(id, hold) == before.has_hold(id, hold) }
}

spec fn same_holds_except(before: Graph, after: Graph, id: Id, hold: Str) -> Bool {
  every other: Id, name: Text {
    (other == id and name == hold) or after.has_hold(other, name) == before.has_hold(other, name)
  }
}

// Each resource that's there afterward was there before, with the same holds.
spec fn same_holds_of_remaining(before: Graph, after: Graph) -> Bool {
  every id: Id {
    if after.has(id) {
      before.has(id) and identical(after.nodes[id].holds, before.nodes[id].holds)
    }
  }
}

spec fn same_cleaning_of_remaining(before: Graph, after: Graph) -> Bool {
  every id: Id {
    if after.has(id) { after.is_cleaning(id) == before.is_cleaning(id) }
  }
}

// A cleanup that was handed out is never taken back, so it can't be handed out again.
spec fn never_stops_cleaning(before: Graph, after: Graph) -> Bool {
  every id: Id {
    if before.is_cleaning(id) and after.has(id) { after.is_cleaning(id) }
  }
}

spec fn same_setbacks(before: Graph, after: Graph) -> Bool {
  every id: Id, hold: Text { after.setback(id, hold) == before.setback(id, hold) }
}

spec fn same_setbacks_except(before: Graph, after: Graph, id: Id, hold: Str) -> Bool {
  every other: Id, name: Text {
    (other == id and name == hold) or after.setback(other, name) == before.setback(other, name)
  }
}

// --- Links ---

spec fn same_link(before: Graph, after: Graph, owner: Id, child: Id) -> Bool {
  after.owns(owner, child) == before.owns(owner, child)
    and after.has_blocking_link(child, owner) == before.has_blocking_link(child, owner)
}

spec fn same_links(before: Graph, after: Graph) -> Bool {
  every owner: Id, child: Id { same_link(before, after, owner, child) }
}

// Links only go with one of their ends.
spec fn same_links_of_remaining(before: Graph, after: Graph) -> Bool {
  every owner: Id, child: Id {
    if after.has(owner) and after.has(child) { same_link(before, after, owner, child) }
  }
}

// --- Marks ---

spec fn same_modes(before: Graph, after: Graph) -> Bool {
  every id: Id { after.mode(id) == before.mode(id) }
}

// Each mode is as it was, or has been promoted from background to foreground.
spec fn only_promoted(before: Graph, after: Graph) -> Bool {
  every id: Id {
    after.mode(id) == before.mode(id)
      or (before.mode(id) == :background and after.mode(id) == :foreground)
  }
}

// This is `only_promoted` for just the resources that were already marked, and remain.
spec fn earlier_marks_stand(before: Graph, after: Graph) -> Bool {
  every id: Id {
    if before.is_marked(id) and after.has(id) {
      after.mode(id) == before.mode(id)
        or (before.mode(id) == :background and after.mode(id) == :foreground)
    }
  }
}

spec fn none_revived(before: Graph, after: Graph) -> Bool {
  every id: Id {
    if after.is_live(id) { before.is_live(id) }
  }
}

// Whether a call has marked this resource. It may have gone on to remove it too.
spec fn is_taken(before: Graph, after: Graph, id: Id) -> Bool {
  before.is_live(id) and not after.is_live(id)
}

spec fn takes_nothing(before: Graph, after: Graph) -> Bool {
  every id: Id { not is_taken(before, after, id) }
}
