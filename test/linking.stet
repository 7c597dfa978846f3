// Links large registries, and fails if the searches for a cycle grow with the square of the size.

import deletion { Id, Owner, Registry }

const size = 200_000
const time_limit = 60s  // A shape takes about a second, or else many minutes.

type Builder { registry: Registry, deadline: MonotonicTime }

fn Builder.new() -> Builder {
  Builder { registry: Registry.new(), deadline: Clock.monotonic() + time_limit }
}

fn Builder.link(edit self, child: Id, owner: Id) {
  _ = @registry.link(child, [Owner { id: owner }])
  if Clock.monotonic() > @deadline { panic("linking took too long") }
}

// Adds a folder that already has a file in it.
fn Builder.add_folder(edit self, name: Str) -> Id {
  folder = @registry.add(name)
  @link(@registry.add("{name}/file"), folder)
  folder
}

fn main() {
  var builder = Builder.new()
  folders = List.filled_by(size + 1, n => builder.add_folder("folder {n}"))
  for at in 0..size { builder.link(folders[at + 1], folders[at]) }
}
