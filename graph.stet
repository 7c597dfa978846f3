// The resources that haven't been removed yet.

part of deletion

type Graph { nodes: Map<Id, Node> = Map() }

type Node {
  name: Text,
  holds: Set<Text>,
  is_marked: Bool = false,
  is_cleaning: Bool = false,  // Its cleanups have been handed out.
}

fn Graph.resource(self, id: Id) -> Resource { Resource { id, name: @nodes[id].name } }

fn Graph.cleanups(self, id: Id) -> List<Cleanup> {
  @nodes[id].holds.keys().sorted().map(hold => Cleanup { resource: @resource(id), hold })
}
