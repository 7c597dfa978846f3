// Lets a Registry be written as JSON or as bytes, so that its deletions outlive a restart.

part of deletion

// The last number is kept even if its resource is gone, so that no id is given out twice.
pub data SavedRegistry is Bytes, Json { last_number: Size, resources: List<SavedResource> }

pub data SavedResource {
  id: Id,
  name: Text,
  mode: Mode?,
  is_cleaning: Bool,
  holds: List<Text>,
  owners: List<Owner>,
}

pub Registry is StandIn {
  fn stand_in(self) -> SavedRegistry {
    resources = oldest_first(@graph.nodes.keys()).map(id => {
      node = @graph.nodes[id]
      SavedResource {
        id,
        name: node.name,
        mode: node.mode,
        is_cleaning: node.is_cleaning,
        holds: node.hold_list(),
        owners: node.owner_list(),
      }
    })

    SavedRegistry { last_number: @last_number, resources }
  }

  rejection = "must have distinct ids and names, no missing owner or cycle, and no stalled deletion"

  fn from_stand_in(take saved: SavedRegistry) -> Registry? {
    var graph = Graph {}, ids = Map<Text, Id>()
    for at, each in saved.resources {
      invariant graph.is_consistent() and graph.is_indexed_by(ids)
      invariant every i in 0..at { graph.is_live(saved.resources[i].id) }
      invariant every j in 0..at {
        every i in 0..j { saved.resources[i].id != saved.resources[j].id }
      }

      invariant every id: Id {
        if graph.has(id) { 1 <= id.number <= saved.last_number }
      }

      if not 1 <= each.id.number <= saved.last_number { return none }
      if graph.nodes.has(each.id) or ids.has(each.name) { return none }
      graph.nodes[each.id] = Node { name: each.name, holds: Set.of(each.holds) }
      ids[each.name] = each.id
    }

    spec added = graph
    for at, each in saved.resources {
      invariant graph.is_consistent() and every id: Id { graph.has(id) == added.has(id) }
      invariant same_names(added, graph)
      invariant every i in at..saved.resources.size { graph.is_live(saved.resources[i].id) }

      if not each.owners.all(owner => graph.nodes.has(owner.id)) { return none }
      graph.connect_all(each.id, each.owners)
      if each.mode is some(mode) { graph.mark(each.id, mode) }
      graph.nodes[each.id].is_cleaning = each.is_cleaning
    }

    if graph.has_cycle() or not graph.nodes.all((id, _) => graph.is_at_rest(id)) { return none }
    Registry { graph, ids, last_number: saved.last_number }
  }
}

// Whether a call could have left a resource like this. If one were due to move on, nothing would
// come along to move it.
fn Graph.is_at_rest(self, id: Id) -> Bool {
  proved require @is_consistent()

  node = @node(id)
  if node.mode is none { return not node.is_cleaning }
  if node.mode == :background and @has_foreground_owner(node) { return false }
  @is_waiting(id) or (node.is_cleaning and not node.holds.is_empty())
}
