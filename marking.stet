// Spreads a deletion from the resource that was asked for to those that go with it.

part of deletion

// Marks a live resource and all that goes with it, and returns them with owners before children.
// That's done in one go, so a live owner is never one that a deletion has yet to reach.
fn Graph.cascade(edit self, root: Id, mode: Mode) -> List<Id> {
  if mode == :orphan {
    @mark(root, :orphan)
    return [root]
  }

  marked = @mark_with_descendants(root)
  if mode == :foreground { @promote(root) }

  // A child is part of an earlier foreground delete if it came late to it, or was spared till now.
  for id in marked {
    if @has_foreground_owner(@nodes[id]) { @promote(id) }
  }

  marked
}

fn Graph.mark_with_descendants(edit self, root: Id) -> List<Id> {
  @mark(root, :background)
  var marked: List<Id> = [root], done = 0
  while done < marked.size {
    for child in @nodes[marked[done]].children.keys() {
      if @nodes[child].mode is none and @nodes[child].live_owners.is_empty() {
        @mark(child, :background)
        marked.push(child)
      }
    }

    done += 1
  }

  marked
}

fn Graph.mark(edit self, id: Id, mode: Mode) {
  @nodes[id].mode = mode
  for child in @nodes[id].children.keys() { @nodes[child].live_owners.swap_remove(id) }
  for owner, is_blocking in copy @nodes[id].owners {
    if is_blocking { @nodes[owner].blockers.add(id) }
  }
}

// Moves a background deletion to the foreground, along with those below it. That includes the ones
// that began earlier, or a parent could go while its blocking grandchildren were still there.
fn Graph.promote(edit self, root: Id) {
  var to_visit: List<Id> = [root]
  while to_visit.pop() is some(id) {
    if @nodes[id].mode == :background {
      @nodes[id].mode = :foreground
      to_visit.append(@nodes[id].children.keys())
    }
  }
}
