// Takes marked resources through cleanup to their removal.

part of deletion

// Removes a marked resource if it has no holds, and otherwise hands out its cleanups, once.
fn Graph.advance(edit self, id: Id, edit work: Work) {
  if @nodes[id].holds.is_empty() {
    work.removals.push(@resource(id))
    @nodes.swap_remove(id)
  } else if not @nodes[id].is_cleaning {
    work.cleanups.append(@cleanups(id))
    @nodes[id].is_cleaning = true
  }
}
