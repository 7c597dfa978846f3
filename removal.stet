// Takes marked resources through cleanup to their removal.

part of deletion

// Takes these resources as far as they can go, and then each owner that was waiting for them.
fn Graph.settle(edit self, changed: [Id], edit work: Work) {
  var to_visit = copy changed, done = 0
  while done < to_visit.size {
    id = to_visit[done]
    done += 1
    node = @nodes.get(id) else continue  // An owner is visited once for each child that goes.
    if node.mode is none or node.is_waiting() { continue }

    if node.holds.is_empty() {
      to_visit.append(node.owners.keys())
      work.removals.push(@resource(id))
      @remove(id)
    } else if not node.is_cleaning {
      work.cleanups.append(@cleanups(id))
      @nodes[id].is_cleaning = true
    }
  }
}

fn Graph.remove(edit self, id: Id) {
  for owner in @nodes[id].owners.keys() { @disconnect(id, owner) }
  for child in @nodes[id].children.keys() { @disconnect(child, id) }
  @nodes.swap_remove(id)
}
