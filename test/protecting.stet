// Deletes among many protected resources, and fails if a call looks at more than it would mark.

import deletion { Id, Owner, Registry }
import ../tests/forms { Form }
import ./support/trial { Trial, insist }

const size = 200_000

// A shape takes a second or two, or else many minutes. The first limit is a requirement.
table Shape    | time_limit: Duration {
  every_second | 10s
  many_owners  | 60s
  long_chain   | 60s
}

// Asks for a deletion, and returns the protected resource that stops it, if any.
fn obstacle(edit registry: Registry, id: Id) -> Id? {
  _ = registry.delete(id, :foreground) catch :protected(resource) { return resource.id }
  none
}

fn delete_every_second(edit registry: Registry) {
  ids = List.filled_by(size, n => registry.add("resource {n}"))
  for at in 1..size by 2 { registry.protect(ids[at]) }

  refused = ids.count(id => obstacle(edit registry, id) == id)
  removed = ids.count(id => registry.status(id) == :removed)
  insist(refused == size / 2 and removed == size / 2, "the wrong removals")
}

// Each deletion has to see that the protected child still has an owner, without listing them.
fn delete_many_owners(edit registry: Registry) {
  db = registry.add("db")
  registry.protect(db)
  teams = List.filled_by(size, n => registry.add("team {n}"))
  _ = registry.link(db, teams.map(id => Owner { id }))

  refused = teams.filter(team => obstacle(edit registry, team) == db)
  insist(refused == [teams[size - 1]], "the wrong refusals")
}

// A protected resource is refused without a look at what's below it.
fn delete_long_chain(edit registry: Registry) {
  ids = List.filled_by(size, n => registry.add("folder {n}"))
  for at in 1..size { _ = registry.link(ids[at], [Owner { id: ids[at - 1] }]) }
  for id in ids { registry.protect(id) }

  registry = Form.json.reload(registry)
  registry = Form.bytes.reload(registry)
  insist(ids.all(id => obstacle(edit registry, id) == id), "the wrong refusals")

  (top, bottom) = (ids[0], ids[size - 1])
  for id in ids[..size - 1] { registry.unprotect(id) }
  insist(obstacle(edit registry, top) == bottom, "a cascade that wasn't refused")

  project = registry.add("project", holds: ["bill"])
  _ = registry.delete(project, :foreground)
  _ = registry.link(top, [Owner { id: project }]) catch :protected(_) {}
  insist(registry.unfinished().size == 1, "a link that wasn't refused")

  registry.unprotect(bottom)
  insist(registry.link(top, [Owner { id: project }]).removals.size == size, "the wrong removals")
}

fn main() {
  for shape in Shape.all {
    trial = Trial.new("{size} resources, {shape.name}", shape.time_limit)
    var registry = Registry.new()
    match shape {
      :every_second => delete_every_second(edit registry)
      :many_owners => delete_many_owners(edit registry)
      :long_chain => delete_long_chain(edit registry)
    }

    trial.end()
  }
}
