// Spreads a deletion from the resource that was asked for to those that go with it.

part of deletion

// Marks a live resource and all that goes with it, and returns them with owners before children.
// That's done in one go, so a live owner is never one that a deletion has yet to reach.
fn Graph.cascade(edit self, root: Id, mode: Mode) -> List<Id> {
  proved require @is_consistent() and @is_live(root)
  claim @is_consistent() and same_resources(old self, self) and same_links(old self, self)
  claim none_revived(old self, self)

  if mode == :orphan {
    @mark(root, :orphan)
    return [root]
  }

  marked = @mark_with_descendants(root)
  if mode == :foreground { @promote(root) }

  // A child is part of an earlier foreground delete if it came late to it, or was spared till now.
  for id in marked {
    invariant @is_consistent() and same_resources(old self, self) and same_links(old self, self)
    invariant none_revived(old self, self)

    if @has_foreground_owner(@nodes[id]) { @promote(id) }
  }

  marked
}

fn Graph.mark_with_descendants(edit self, root: Id) -> List<Id> {
  proved require @is_consistent() and @is_live(root)
  claim @is_consistent() and same_resources(old self, self) and same_links(old self, self)
  claim none_revived(old self, self)

  @mark(root, :background)
  var marked: List<Id> = [root], done = 0
  while done < marked.size {
    invariant @is_consistent() and same_resources(old self, self) and same_links(old self, self)
    invariant none_revived(old self, self)

    for child in @nodes[marked[done]].children.keys() {
      invariant @is_consistent() and same_resources(old self, self) and same_links(old self, self)
      invariant none_revived(old self, self)

      if @nodes[child].mode is none and @nodes[child].live_owners.is_empty() {
        @mark(child, :background)
        marked.push(child)
      }
    }

    done += 1
  }

  marked
}

fn Graph.mark(edit self, id: Id, mode: Mode) {
  proved require @is_consistent() and @is_live(id)
  claim @is_consistent() and same_resources(old self, self) and same_links(old self, self)
  claim every other: Id {
    @mode(other) == if other == id { mode } else { (old self).mode(other) }
  }

  @nodes[id].mode = mode
  spec start = self
  children = @nodes[id].children
  for child in children {
    invariant same_resources(start, self) and same_modes(start, self) and same_links(start, self)
    invariant every above: Id, below: Id {
      @lists_child(above, below) == start.lists_child(above, below)
        and @lists_blocker(above, below) == start.lists_blocker(above, below)
        and @lists_live_owner(above, below)
          == (start.lists_live_owner(above, below) and (above != id or _rest.has(below)))
    }

    @nodes[child].live_owners.swap_remove(id)
  }

  spec midway = self
  owners = @nodes[id].owners
  for owner, is_blocking in owners {
    invariant same_resources(start, self) and same_modes(start, self) and same_links(start, self)
    invariant every above: Id, below: Id {
      @lists_child(above, below) == start.lists_child(above, below)
        and @lists_live_owner(above, below) == midway.lists_live_owner(above, below)
        and @lists_blocker(above, below)
          == (start.lists_blocker(above, below)
            or (below == id and start.blocks(id, above) and not _rest.has(above)))
    }

    if is_blocking { @nodes[owner].blockers.add(id) }
  }
}

// Moves a background deletion to the foreground, along with those below it. That includes the ones
// that began earlier, or a parent could go while its blocking grandchildren were still there.
fn Graph.promote(edit self, root: Id) {
  proved require @is_consistent()
  claim @is_consistent() and same_resources(old self, self) and same_links(old self, self)
  claim only_promoted(old self, self)

  var to_visit: List<Id> = [root]
  while to_visit.pop() is some(id) {
    invariant @is_consistent() and same_resources(old self, self) and same_links(old self, self)
    invariant only_promoted(old self, self)

    if @nodes[id].mode == :background {
      @nodes[id].mode = :foreground
      to_visit.append(@nodes[id].children.keys())
    }
  }
}
