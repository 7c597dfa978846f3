// The resources that haven't been removed yet, the links between them, and their failed cleanups.

part of deletion

type Graph { nodes: Map<Id, Node> = Map(), schedule: Schedule = Schedule {} }

type Node {
  name: Text,
  holds: Set<Text>,
  mode: Mode? = none,             // This is none while the resource is live.
  is_cleaning: Bool = false,      // Its cleanups have been handed out.
  owners: Map<Id, Bool> = Map(),  // The value says whether the link is blocking.
  children: Set<Id> = Set(),

  // These follow from the links, and save searching them all each time that one of many goes.
  live_owners: Set<Id> = Set(),
  marked_blocking: Set<Id> = Set(),  // The children that are marked and have a blocking link.
}

// A resource is *blocked* while its cleanups and its removal are put off for some of its children.
// Names in the code keep *waiting* for a cleanup that's waiting for a retry.
fn Node.is_blocked(self) -> Bool { @mode == :foreground and not @marked_blocking.is_empty() }

fn Node.hold_list(self) -> List<Text> {
  claim result.all_distinct(hold => hold)
    and every hold: Text { result.has(hold) == @holds.has(hold) }

  @holds.keys().sorted()
}

fn Node.owner_list(self) -> List<Owner> {
  claim result.all_distinct(owner => owner.id)
  claim every owner: Owner {
    result.has(owner) == (@owners.get(owner.id) == owner.is_blocking)
  }

  @owners.map((id, is_blocking) => Owner { id, is_blocking }).sorted_by(owner => owner.id.number)
}

fn Graph.node(self, id: Id) -> read Node {
  @nodes.get(id) else panic("an id is checked where it comes in, or else comes from a link")
}

fn Graph.has_foreground_owner(self, node: Node) -> Bool {
  claim result == any owner: Id { node.owners.has(owner) and @mode(owner) == :foreground }

  node.owners.any((owner, _) => @node(owner).mode == :foreground)
}

fn Graph.is_blocked(self, id: Id) -> Bool {
  proved require @is_consistent()
  claim result == @is_blocked_by_any(id)

  @node(id).is_blocked()
}

// Tells the schedule whether a resource is blocked, after a change that may have started or ended
// that.
fn Graph.update_held_back(edit self, id: Id) {
  claim identical(@nodes, old @nodes) and same_setbacks(old self, self)
  claim every hold: Text {
    if @setback(id, hold) is not none { @schedule.is_held_back(id) == @nodes[id].is_blocked() }
  }

  claim every other: Id {
    other == id or @schedule.is_held_back(other) == (old @schedule).is_held_back(other)
  }

  @schedule.set_held_back(id, @node(id).is_blocked())
}

// Whether a resource is live, and has no live owner.
fn Graph.is_unowned(self, id: Id) -> Bool {
  proved require @is_consistent()
  claim result == (@is_live(id) and every owner: Id { not (@owns(owner, id) and @is_live(owner)) })

  node = @node(id)
  node.mode is none and node.live_owners.is_empty()
}

fn Graph.child_ids(self, id: Id) -> List<Id> {
  proved require @is_consistent()
  claim every child: Id { result.has(child) == @owns(id, child) }

  @node(id).children.keys()
}

fn Graph.cleaning_ids(self) -> List<Id> {
  claim result.all_distinct(id => id) and every id: Id { result.has(id) == @is_cleaning(id) }

  var ids = List<Id>()
  for id, node in @nodes {
    invariant ids.all_distinct(other => other)

    if node.is_cleaning { ids.push(id) }
  }

  oldest_first(ids)
}

fn Graph.resource(self, id: Id) -> Resource { Resource { id, name: @node(id).name } }

fn Graph.resources(self, ids: [Id]) -> List<Resource> {
  claim every resource in result { @has_resource(resource) and ids.has(resource.id) }
  claim every id in ids { result.any(resource => resource.id == id) }

  ids.map(id => @resource(id))
}

fn Graph.running_cleanups(self, id: Id) -> List<Cleanup> {
  proved require @is_cleaning(id)
  claim result.all_distinct(cleanup => (cleanup.resource, cleanup.hold))
  claim every cleanup in result {
    cleanup.resource.id == id and @has_resource(cleanup.resource) and @is_running_attempt(cleanup)
  }

  claim every hold: Text {
    if @is_running(id, hold) { names_hold(result, id, hold) }
  }

  @node(id).hold_list().filter_map(hold => {
    Cleanup { resource: @resource(id), hold, attempt: try @schedule.running_attempt(id, hold) }
  })
}

fn Graph.connect_all(edit self, child: Id, owners: [Owner]) {
  proved require @is_consistent() and @is_live(child) and every owner in owners { @has(owner.id) }
  claim @is_consistent() and same_resources(old self, self) and same_modes(old self, self)
  claim links_added(old self, self, child, owners)

  for at, owner in owners {
    invariant links_added(old self, self, child, owners[..at])

    @connect(child, owner)
  }
}

fn Graph.connect(edit self, child: Id, owner: Owner) {
  proved require @is_consistent() and @is_live(child) and @has(owner.id)
  claim @is_consistent() and same_resources(old self, self) and same_modes(old self, self)
  claim @owns(owner.id, child) and @has_blocking_link(child, owner.id) == owner.is_blocking
  claim every above: Id, below: Id {
    (above == owner.id and below == child) or same_link(old self, self, above, below)
  }

  @nodes[child].owners[owner.id] = owner.is_blocking
  @nodes[owner.id].children.add(child)
  if @nodes[owner.id].mode is none { @nodes[child].live_owners.add(owner.id) }
}

fn Graph.disconnect(edit self, child: Id, owner: Id) {
  proved require @is_consistent() and @owns(owner, child)
  claim @is_consistent() and same_resources(old self, self) and same_modes(old self, self)
  claim not @owns(owner, child)
  claim every above: Id, below: Id {
    (above == owner and below == child) or same_link(old self, self, above, below)
  }

  @nodes[child].owners.swap_remove(owner)
  @nodes[owner].children.swap_remove(child)
  @nodes[child].live_owners.swap_remove(owner)
  @nodes[owner].marked_blocking.swap_remove(child)
  @update_held_back(owner)
}

fn oldest_first(ids: [Id]) -> List<Id> {
  claim every id: Id { result.has(id) == ids.has(id) }

  ids.sorted_by(id => id.number)
}
