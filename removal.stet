// Takes marked resources through cleanup to their removal.

part of deletion

// Takes these resources as far as they can go, and then each owner that they were blocking.
fn Graph.settle(edit self, changed: [Id], edit work: Work) {
  proved require @is_consistent() and work.removals.is_empty() and work.cleanups.is_empty()
  proved require @cleans_only_marked()
  proved require every id: Id {
    if @is_stalled(id) { changed.has(id) }
  }

  claim @is_consistent()
    and only_removed(old self, self)
    and lists_removals(old self, self, work.removals)
  claim children_went_first(old self, self, work.removals)
  claim every id: Id { not @is_stalled(id) }
  claim hands_out(old self, self, work.cleanups)
  claim never_stops_cleaning(old self, self) and @cleans_only_marked()
  claim identical(work.marked, (old work).marked)

  var to_visit = copy changed, done = 0
  while done < to_visit.size {
    invariant @is_consistent()
      and only_removed(old self, self)
      and lists_removals(old self, self, work.removals)
    invariant hands_out(old self, self, work.cleanups)
    invariant never_stops_cleaning(old self, self) and @cleans_only_marked()
    invariant children_went_first(old self, self, work.removals)
    invariant every other: Id {
      if @is_stalled(other) { to_visit[done..].has(other) }
    }

    id = to_visit[done]
    spec previous = self

    done += 1
    node = @nodes.get(id) else continue  // An owner is visited once for each child that goes.
    if node.mode is none or @is_blocked(id) { continue }

    if node.holds.is_empty() {
      prove every child: Id {
        if (old self).mode(id) == :foreground and (old self).has_blocking_link(child, id) {
          not @is_marked(child)
        }
      }

      owners = node.owners.keys()
      prove every other: Id {
        if @owns(other, id) { owners.has(other) }
      }

      to_visit.extend(owners)
      work.removals.push(@resource(id))
      @remove(id)
      prove every other: Id {
        if @is_stalled(other) {
          other != id and (previous.is_stalled(other) or previous.owns(other, id))
        }
      }
    } else if not node.is_cleaning {
      @nodes[id].is_cleaning = true
      work.cleanups.append(@running_cleanups(id))
      prove same_links(previous, self)
        and same_modes(previous, self)
        and same_holds_of_remaining(previous, self)
    }
  }
}

fn Graph.remove(edit self, id: Id) {
  proved require @is_consistent() and @is_marked(id) and @nodes[id].holds.is_empty()
  claim @is_consistent()
    and only_removed(old self, self)
    and same_cleaning_of_remaining(old self, self)
  claim every other: Id { @has(other) == ((old self).has(other) and other != id) }

  owners = @nodes[id].owners
  for owner, _ in owners {
    invariant @is_consistent() and same_resources(old self, self) and same_modes(old self, self)
    invariant every above: Id, below: Id { below == id or same_link(old self, self, above, below) }
    invariant every above: Id { @owns(above, id) == _rest.has(above) }

    @disconnect(id, owner)
  }

  children = @nodes[id].children
  for child in children {
    invariant @is_consistent() and same_resources(old self, self) and same_modes(old self, self)
    invariant every above: Id, below: Id {
      above == id or below == id or same_link(old self, self, above, below)
    }

    invariant every other: Id {
      not @owns(other, id) and @owns(id, other) == _rest.has(other)
    }

    @disconnect(child, id)
  }

  @nodes.swap_remove(id)
}
