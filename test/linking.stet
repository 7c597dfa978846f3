// Links large registries, and fails if the searches for a cycle grow with the square of the size.

import deletion { Id, Owner, Registry }
import random
import ./support/trial { Trial }

const size = 200_000
const time_limit = 60s  // A shape takes about a second, or else many minutes.

type Shape = top_down | bottom_up | shuffled | owners_first | children_first

type Builder { trial: Trial, registry: Registry }

fn Builder.new(title: Str) -> Builder {
  Builder { trial: Trial.new(title, time_limit), registry: Registry.new() }
}

fn Builder.link(edit self, child: Id, owner: Id) {
  _ = @registry.link(child, [Owner { id: owner }])
  @trial.check_time()
}

// Adds a folder that already has a file in it.
fn Builder.add_folder(edit self, name: Str) -> Id {
  folder = @registry.add(name)
  @link(@registry.add("{name}/file"), folder)
  folder
}

// Returns the links to make in turn, as the positions of a child and its owner. They form a chain,
// or else give one folder many owners and many children.
fn plan(shape: Shape) -> List<(Int, Int)> {
  var chain = List.filled_by(size, at => (at + 1, at)), rng = random.new(1)
  owners = List.filled_by(size / 2, at => (size, at))
  children = List.filled_by(size / 2, at => (size / 2 + at, size))
  match shape {
    :top_down => {}
    :bottom_up => chain.reverse()
    :shuffled => rng.shuffle(edit chain)
    :owners_first => return owners + children
    :children_first => return children + owners
  }

  chain
}

fn main() {
  for shape in Shape.all {
    var builder = Builder.new("{size} links, {shape.name}")
    folders = List.filled_by(size + 1, n => builder.add_folder("folder {n}"))
    for (child, owner) in plan(shape) { builder.link(folders[child], folders[owner]) }
    builder.trial.end()
  }
}
