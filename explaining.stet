// Says what an unfinished deletion is waiting for.

part of deletion

// A marked resource that stands in a deletion's way, and what keeps it from being removed.
pub data Blocker {
  resource: Resource,
  running: List<Text>,       // Holds whose cleanups have been handed out, and not finished.
  queued: List<Text>,        // Holds whose cleanups will be handed out once the children are gone.
  children: List<Resource>,  // The children that have to go first.
}

// The resource that was asked about, and then all that it waits for, nearest first. Each is listed
// once, since with shared children there can be exponentially many chains.
pub type Explanation { pub readonly blockers: List<Blocker>, reached_from: Map<Id, Resource> }

// Returns each resource that's marked and not yet removed, oldest first.
pub fn Registry.unfinished(self) -> List<Resource> {
  ids = @graph.nodes.filter_map((id, node) => if node.mode is none { none } else { some(id) })
  oldest_first(ids).map(id => @graph.resource(id))
}

// Says why a marked resource hasn't been removed. A live or removed one has no blockers.
pub fn Registry.explain(self, id: Id) -> Explanation fails Problem {
  var blockers = List<Blocker>(), reached_from = Map<Id, Resource>(), to_visit = Deque<Id>()
  if @status(id) is :deleting(_) { to_visit.push_back(id) }
  while to_visit.pop_front() is some(next) {
    blocker = @graph.blocker(next)
    for child in blocker.children {
      if reached_from.has(child.id) { continue }
      reached_from[child.id] = blocker.resource
      to_visit.push_back(child.id)
    }

    blockers.push(blocker)
  }

  Explanation { blockers, reached_from }
}

// Returns a shortest chain from the resource that was asked about down to one of its blockers, with
// both ends. Each waits for the next.
pub fn Explanation.chain_to(self, blocker: Blocker) -> List<Resource> {
  var chain: List<Resource> = [blocker.resource]
  while @reached_from.get(chain[chain.size - 1].id) is some(parent) { chain.push(parent) }
  chain.reversed()
}

fn Graph.blocker(self, id: Id) -> Blocker {
  proved require @is_consistent()

  node = @node(id)
  holds = node.hold_list()
  children: List<Id> = if @is_waiting(id) { oldest_first(node.blockers.keys()) } else { [] }
  Blocker {
    resource: @resource(id),
    running: if node.is_cleaning { holds } else { [] },
    queued: if node.is_cleaning { [] } else { holds },
    children: children.map(child => @resource(child)),
  }
}

Blocker is Shown {
  fn text(self) -> Text {
    waits = @running.map(hold => "cleanup {hold}") + @children.map(child => child.name)
    later = @queued.map(hold => "cleanup {hold}").join(", ")
    "{@resource.name} waits for {waits.join(", ")}{if later == "" { "" } else { ", then {later}" }}"
  }
}

// There's a line for each blocker.
pub Explanation is Shown {
  fn text(self) -> Text {
    if @blockers.is_empty() { return "nothing to wait for" }
    @blockers.map(blocker => blocker.text()).join("\n")
  }
}
