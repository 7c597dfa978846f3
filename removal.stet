// Takes marked resources through cleanup to their removal.

part of deletion

// Removes a marked resource if it has no holds, and otherwise hands out its cleanups, once.
fn Graph.advance(edit self, id: Id, edit work: Work) {
  if @nodes[id].holds.is_empty() {
    work.removals.push(@resource(id))
    @remove(id)
  } else if not @nodes[id].is_cleaning {
    work.cleanups.append(@cleanups(id))
    @nodes[id].is_cleaning = true
  }
}

fn Graph.remove(edit self, id: Id) {
  for owner in @nodes[id].owners.keys() { @disconnect(id, owner) }
  for child in @nodes[id].children.keys() { @disconnect(child, id) }
  @nodes.swap_remove(id)
}
