// Spreads a deletion from the resource that was asked for to those that go with it.

part of deletion

// Marks a live resource and all that goes with it, and returns them with owners before children.
// That's done in one go, so a live owner is never one that a deletion has yet to reach.
fn Graph.cascade(edit self, root: Id, mode: Mode) -> List<Id> {
  @mark(root, mode)
  var marked: List<Id> = [root], done = 0
  if mode == :orphan { return marked }

  while done < marked.size {
    for child in @nodes[marked[done]].children.keys() {
      if @nodes[child].mode is none and @nodes[child].live_owners.is_empty() {
        @mark(child, :background)
        marked.push(child)
      }
    }

    done += 1
  }

  marked
}

fn Graph.mark(edit self, id: Id, mode: Mode) {
  @nodes[id].mode = mode
  for child in @nodes[id].children.keys() { @nodes[child].live_owners.swap_remove(id) }
}
