// Carries owned resources through marking, cleanup and final removal.
//
// A Registry only keeps the books. It runs no cleanup and removes no record itself, but says which
// ones are due.

pub module

part graph

// Stands for one resource of one Registry, which never gives out the same number twice. So a late
// report about a removed resource can't touch a new one that has the same name.
pub data Id { number: Int }

pub type Problem =
  | name_taken(Text)
  | unknown(Id)  // This registry never gave out that id.

Problem is Shown {
  fn text(self) -> Text {
    match self {
      :name_taken(name) => "there's already a resource named {name}"
      :unknown(id) => "there has never been a resource {id.number}"
    }
  }
}

pub type Registry { graph: Graph, ids: Map<Text, Id>, last_number: Size }

pub fn Registry.new() -> Registry { Registry { graph: Graph {}, ids: Map(), last_number: 0 } }

// Registers a live resource that has no owners yet. Its name is taken until it's removed.
pub fn Registry.add(edit self, name: Str, holds: [Str] = []) -> Id fails Problem {
  if @ids.has(name) { fail :name_taken(name) }

  @last_number += 1
  id = Id { number: @last_number }
  @ids[name] = id
  @graph.nodes[id] = Node { name, holds: Set.of(holds.map(hold => Text(hold))) }
  id
}

// Returns the id of the resource that has this name now.
pub fn Registry.find(self, name: Str) -> Id? { try @ids.get(name) }

// Adds a hold, unless the resource already has one of that name.
pub fn Registry.add_hold(edit self, id: Id, hold: Str) fails Problem {
  @check_known(id)
  @graph.nodes[id].holds.add(hold)
}

// Drops a hold whose cleanup is no longer needed, if the resource has it.
pub fn Registry.drop_hold(edit self, id: Id, hold: Str) fails Problem {
  @check_known(id)
  @graph.nodes[id].holds.swap_remove(hold)
}

// Returns the names of a resource's holds, in sorted order.
pub fn Registry.holds(self, id: Id) -> List<Text> fails Problem {
  @check_known(id)
  @graph.nodes[id].holds.keys().sorted()
}

fn Registry.check_known(self, id: Id) fails Problem {
  if not 1 <= id.number <= @last_number { fail :unknown(id) }
}
