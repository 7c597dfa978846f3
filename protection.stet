// Keeps the resources that the caller protects out of every deletion.

part of deletion

// Protects a live resource: until that's lifted, any call that would mark it is refused.
pub fn Registry.protect(edit self, id: Id) fails Problem {
  claim succeeds == (old @graph).is_live(id)
  claim if succeeds { @protected.has(id) } else { identical(self, old self) }
  claim identical(@graph, old @graph)
  claim every other: Id {
    other == id or @protected.has(other) == (old @protected).has(other)
  }

  @check_live(id)
  @protected.add(id)
}

// Lifts a live resource's protection, if it has any.
pub fn Registry.unprotect(edit self, id: Id) fails Problem {
  claim succeeds == (old @graph).is_live(id)
  claim if succeeds { not @protected.has(id) } else { identical(self, old self) }
  claim identical(@graph, old @graph)
  claim every other: Id {
    other == id or @protected.has(other) == (old @protected).has(other)
  }

  @check_live(id)
  @protected.swap_remove(id)
}

// Says whether a resource is protected. A marked or removed one never is.
pub fn Registry.is_protected(self, id: Id) -> Bool fails Problem {
  claim succeeds == (1 <= id.number <= @last_number)
  claim if succeeds { result == @protected.has(id) }

  @check_known(id)
  @protected.has(id)
}

// Returns what deleting a live resource would mark, or fails if any of that is protected. To skip
// a protected child instead would leave it behind with no live owner.
fn Registry.plan_deletion(self, root: Id, mode: Mode) -> List<Id> fails Problem {
  proved require @graph.is_live(root)
  claim fails == @would_mark_protected(root, mode)
  claim if succeeds {
    @graph.is_cascade(result, root, mode)
      and every id: Id { result.has(id) == @graph.goes_with(id, root, mode) }
  }

  if @protected.has(root) { fail :protected(@graph.resource(root)) }

  plan = @graph.plan_cascade(root, mode)

  // The plan's order can change with a restart, so it doesn't decide which one is named.
  if plan.filter(id => @protected.has(id)).min_by(id => id.number) is some(oldest) {
    fail :protected(@graph.resource(oldest))
  }

  plan
}
