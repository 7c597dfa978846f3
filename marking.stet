// Spreads a deletion from the resource that was asked for to those that go with it.

part of deletion

// Whether linking a child to these owners puts it in a deletion that's under way. A link that's
// already there doesn't count, since its deletion has spared the child once.
fn Graph.joins_deletion(self, child: Id, owners: [Owner]) -> Bool {
  proved require @is_consistent() and every owner in owners { @has(owner.id) }
  claim result == @is_late_child(child, owners)

  @is_unowned(child)
    and owners.all(owner => @node(owner.id).mode is not none)
    and owners.any(
      owner => @node(owner.id).mode != :orphan and not @node(child).owners.has(owner.id)
    )
}

// Returns a live resource and all that would go with it, with owners before children.
fn Graph.plan_cascade(self, root: Id, mode: Mode) -> List<Id> {
  proved require @is_consistent() and @is_live(root)
  claim @is_cascade(result, root, mode)
  claim every id: Id { result.has(id) == @goes_with(id, root, mode) }

  if mode == :orphan { return [root] }

  var tally = Tally {}, candidates = @child_ids(root), done = 0
  tally.add(self, root)
  while done < candidates.size {
    invariant tally.is_right_for(self) and @is_partial_cascade(tally.taken.keys(), root)
    invariant every id in candidates { @has(id) }
    invariant every id: Id {
      if @strands(tally.taken.keys(), id) { tally.taken.has(id) or candidates[done..].has(id) }
    }

    child = candidates[done]
    spec before = tally.taken.keys()

    done += 1
    if tally.strands(self, child) and not tally.taken.has(child) {
      tally.add(self, child)
      proof cascade_grows(self, before, tally.taken.keys(), root, child)
      candidates.append(@child_ids(child))
    }
  }

  plan = tally.taken.into_list()
  proof cascade_ends(self, plan, root, mode)
  plan
}

// Marks all of a plan in one go, so a live owner is never one that a deletion has yet to reach.
fn Graph.cascade(edit self, plan: [Id], mode: Mode) {
  proved require @is_consistent() and plan.size > 0 and @is_cascade(plan, plan[0], mode)
  claim @is_consistent() and same_resources(old self, self) and same_links(old self, self)
  claim none_revived(old self, self) and spreads(old self, self, plan[0], mode)
  claim every id: Id { plan.has(id) == is_taken(old self, self, id) }
  claim earlier_marks_stand(old self, self) and if (old self).is_promoted() { @is_promoted() }
  claim every id: Id {
    if mode == :foreground and is_taken(old self, self, id) { @mode(id) == :foreground }
  }

  claim every id: Id {
    if is_taken(old self, self, id) { (@mode(id) == :orphan) == (mode == :orphan) }
  }

  if mode == :orphan {
    @mark(plan[0], :orphan)
    return
  }

  for at, id in plan {
    invariant @is_consistent() and same_resources(old self, self) and same_links(old self, self)
    invariant only_marked(old self, self, plan[..at])

    @mark(id, :background)
  }

  spec spread = self

  // A child is part of an earlier foreground delete if it came late to it, or was spared till now.
  for at, id in plan {
    invariant @is_consistent() and same_resources(old self, self) and same_links(old self, self)
    invariant only_promoted(spread, self)
    invariant every i in 0..at {
      if mode == :foreground { @mode(plan[i]) == :foreground }
    }

    invariant every owner: Id, child: Id {
      if (old self).is_promoted() and @needs_promoting(owner, child) {
        plan.has(child) and not plan[..at].has(child)
      }
    }

    if mode == :foreground or @has_foreground_owner(@nodes[id]) { @promote(id) }
  }

  proof cascade_spreads(old self, self, plan, mode)
}

fn Graph.mark(edit self, id: Id, mode: Mode) {
  proved require @is_consistent() and @is_live(id)
  claim @is_consistent() and same_resources(old self, self) and same_links(old self, self)
  claim every other: Id {
    @mode(other) == if other == id { mode } else { (old self).mode(other) }
  }

  @nodes[id].mode = mode
  spec start = self
  children = @nodes[id].children
  for child in children {
    invariant same_resources(start, self) and same_modes(start, self) and same_links(start, self)
    invariant @is_scheduled()
    invariant every above: Id, below: Id {
      @lists_child(above, below) == start.lists_child(above, below)
        and @lists_marked_blocking(above, below) == start.lists_marked_blocking(above, below)
        and @lists_live_owner(above, below)
          == (start.lists_live_owner(above, below) and (above != id or _rest.has(below)))
    }

    @nodes[child].live_owners.swap_remove(id)
  }

  spec midway = self
  owners = @nodes[id].owners
  for owner, is_blocking in owners {
    invariant same_resources(start, self) and same_modes(start, self) and same_links(start, self)
    invariant @is_scheduled()
    invariant every above: Id, below: Id {
      @lists_child(above, below) == start.lists_child(above, below)
        and @lists_live_owner(above, below) == midway.lists_live_owner(above, below)
        and @lists_marked_blocking(above, below)
          == (start.lists_marked_blocking(above, below)
            or (below == id and start.has_blocking_link(id, above) and not _rest.has(above)))
    }

    if is_blocking {
      @nodes[owner].marked_blocking.add(id)
      @update_held_back(owner)
    }
  }
}

// Moves a background deletion to the foreground, along with those below it. That includes the ones
// that began earlier, or a parent could go while its blocking grandchildren were still there.
fn Graph.promote(edit self, root: Id) {
  proved require @is_consistent()
  claim @is_consistent() and same_resources(old self, self) and same_links(old self, self)
  claim only_promoted(old self, self) and @mode(root) != :background
  claim every owner: Id, child: Id {
    if @needs_promoting(owner, child) { (old self).needs_promoting(owner, child) }
  }

  var to_visit: List<Id> = [root]
  while to_visit.pop() is some(id) {
    invariant @is_consistent() and same_resources(old self, self) and same_links(old self, self)
    invariant only_promoted(old self, self) and if @mode(root) == :background { to_visit.has(root) }
    invariant every owner: Id, child: Id {
      if @needs_promoting(owner, child) {
        (old self).needs_promoting(owner, child) or to_visit.has(child)
      }
    }

    if @node(id).mode == :background {
      @nodes[id].mode = :foreground
      @update_held_back(id)
      to_visit.append(@child_ids(id))
    }
  }
}
