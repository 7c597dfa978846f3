// Lets a Registry be written as JSON or as bytes, so that its deletions outlive a restart.

part of deletion

// The last number is kept even if its resource is gone, so that no id from before the save is given
// out again.
pub data SavedRegistry is Bytes {
  last_number: Size,
  resources: List<SavedResource>,
  policy: Policy? = none,  // This is none for the default.
  failures: List<SavedFailure> = [],
  protected: List<Id> = [],
}

// With no failures, nothing protected and the default policy, the JSON is as it was before those.
SavedRegistry is Json { omits_defaults = true }

pub data SavedResource {
  id: Id,
  name: Text,
  mode: Mode?,
  is_cleaning: Bool,
  holds: List<Text>,
  owners: List<Owner>,
}

// Despite its name, this saves a cleanup's Setback, and not a Failure.
pub data SavedFailure { id: Id, hold: Text, latest: Setback }

pub Registry is StandIn {
  fn stand_in(self) -> SavedRegistry {
    claim @agrees_with(result)
    claim every each in result.resources { each.owners.all_distinct(owner => owner.id) }

    ids = oldest_first(@graph.nodes.keys())
    resources = ids.map(id => @graph.saved(id))
    policy: Policy? = if @policy == Policy {} { none } else { @policy }
    SavedRegistry {
      last_number: @last_number,
      resources,
      policy,
      failures: @graph.saved_setbacks(),
      protected: oldest_first(@protected.keys()),
    }
  }

  rejection = "must have distinct ids and names, a valid policy, and no missing owner, cycle, stalled deletion, stray failure or stray protection"

  fn from_stand_in(take saved: SavedRegistry) -> Registry? {
    claim if result is some(registry) { registry.agrees_with(saved) }

    policy = saved.policy else Policy {}
    if not policy.is_valid() { return none }

    var graph = Graph {}
    ids = try graph.load_resources(saved)
    if not graph.load_links_and_marks(saved.resources) { return none }
    ranks = try graph.rank_all()
    if not graph.nodes.all((id, _) => graph.is_at_rest(id)) { return none }
    if not graph.load_setbacks(saved.failures) { return none }
    if not saved.protected.all(id => graph.nodes.get(id) is some(node) and node.mode is none) {
      return none
    }

    protected = Set.of(saved.protected)
    Registry { graph, ids, last_number: saved.last_number, ranks, protected, policy }
  }
}

fn Graph.saved(self, id: Id) -> SavedResource {
  claim result.id == id and @agrees_with(result)
  claim @has_owners(id, result.owners) and result.owners.all_distinct(owner => owner.id)

  node = @node(id)
  SavedResource {
    id,
    name: node.name,
    mode: node.mode,
    is_cleaning: node.is_cleaning,
    holds: node.hold_list(),
    owners: node.owner_list(),
  }
}

fn Graph.saved_setbacks(self) -> List<SavedFailure> {
  claim @has_just_setbacks(result)

  @schedule.keys()
    .map(((id, hold)) => SavedFailure { id, hold, latest: @existing_setback(id, hold) })
}

// Adds the resources, live and unlinked, and returns their ids by name. It returns none if an id is
// out of range, or an id or a name is repeated.
fn Graph.load_resources(edit self, saved: SavedRegistry) -> Map<Text, Id>? {
  proved require @nodes.is_empty() and @is_scheduled()
  claim same_setbacks(old self, self)
  claim every owner: Id, child: Id { not @owns(owner, child) }
  claim if result is some(ids) {
    @is_consistent()
      and @is_indexed_by(ids)
      and @has_just(saved.resources)
      and (every id: Id {
        if @has(id) { @is_live(id) and 1 <= id.number <= saved.last_number }
      })
  }

  var ids = Map<Text, Id>()
  for at, each in saved.resources {
    invariant @is_consistent() and @is_indexed_by(ids)
    invariant @has_just(saved.resources[..at])
    invariant every owner: Id, child: Id { not @owns(owner, child) }
    invariant every id: Id {
      if @has(id) { @is_live(id) and 1 <= id.number <= saved.last_number }
    }

    if not 1 <= each.id.number <= saved.last_number { return none }
    if @nodes.has(each.id) or ids.has(each.name) { return none }
    @nodes[each.id] = Node { name: each.name, holds: Set.of(each.holds) }
    ids[each.name] = each.id
  }

  ids
}

// Returns false if an owner is missing.
fn Graph.load_links_and_marks(edit self, resources: [SavedResource]) -> Bool {
  proved require @is_consistent() and @has_just(resources)
  proved require every each in resources { @is_live(each.id) }
  proved require every owner: Id, child: Id { not @owns(owner, child) }
  claim @is_consistent()
    and same_names_of_remaining(old self, self)
    and same_setbacks(old self, self)
  claim every id: Id { @has(id) == (old self).has(id) }
  claim if result {
    every each in resources { @agrees_with(each) }
  }

  claim if result {
    every each in resources { @has_owners(each.id, each.owners) }
  }

  for at, each in resources {
    // The prover can find these itself, but takes minutes.
    invariant @is_consistent()
      and same_names_of_remaining(old self, self)
      and same_setbacks(old self, self)
    invariant every id: Id { @has(id) == (old self).has(id) }
    invariant every i in at..resources.size { @is_live(resources[i].id) }
    invariant every i in at..resources.size {
      every owner: Id { not @owns(owner, resources[i].id) }
    }

    invariant every i in 0..at { @has_owners(resources[i].id, resources[i].owners) }
    invariant every i in 0..at {
      @mode(resources[i].id) == resources[i].mode
        and @is_cleaning(resources[i].id) == resources[i].is_cleaning
    }

    if not each.owners.all(owner => @nodes.has(owner.id)) { return false }
    spec unlinked = self
    @connect_all(each.id, each.owners)
    if each.mode is some(mode) { @mark(each.id, mode) }
    prove every hold: Text { @setback(each.id, hold) is none }  // It was live until now.
    @nodes[each.id].is_cleaning = each.is_cleaning

    // Only this resource has gained owners, so the earlier ones still have just theirs.
    prove @has_owners(each.id, each.owners)
    prove every above: Id, below: Id { below == each.id or same_link(unlinked, self, above, below) }
  }

  true
}

// Returns false if a setback's cleanup isn't due, or is listed twice.
fn Graph.load_setbacks(edit self, saved: [SavedFailure]) -> Bool {
  proved require @is_consistent() and @cleans_only_marked() and @has_just_setbacks([])
  claim @is_consistent() and identical(@nodes, old @nodes)
  claim if result { @has_just_setbacks(saved) }

  for at, each in saved {
    invariant @is_consistent() and identical(@nodes, old @nodes)
    invariant @has_just_setbacks(saved[..at])

    node = @nodes.get(each.id) else return false
    if not node.is_cleaning or not node.holds.has(each.hold) { return false }
    if @schedule.get(each.id, each.hold) is not none { return false }
    @record_setback(each.id, each.hold, each.latest)
  }

  true
}

// Whether a call could have left a resource like this. If one were due to move on, nothing would
// come along to move it.
fn Graph.is_at_rest(self, id: Id) -> Bool {
  proved require @is_consistent()

  node = @node(id)
  if node.mode is none { return not node.is_cleaning }
  if node.mode == :background and @has_foreground_owner(node) { return false }
  @is_blocked(id) or (node.is_cleaning and not node.holds.is_empty())
}
