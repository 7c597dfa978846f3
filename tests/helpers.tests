import codec
import deletion { Cleanup, Id, Mode, Outlook, Owner, Registry, Resource, Work }
import ./forms { Form }

// Puts work on one line, as in "mark a, mark b, remove a, clean b/erase".
pub fn summary(work: Work) -> Text {
  marked = work.marked.map(resource => "mark {resource.name}")
  removals = work.removals.map(resource => "remove {resource.name}")
  cleanups = work.cleanups.map(cleanup => "clean {cleanup.resource.name}/{cleanup.hold}")
  (marked + removals + cleanups).join(", ")
}

// Reports a cleanup, whether or not it was handed out, and returns a summary of what follows.
pub fn finish(edit registry: Registry, name: Str, hold: Str) -> Text {
  id: Id = registry.find(name) else panic("there's no {name}")
  summary(registry.finish(Cleanup { resource: Resource { id, name }, hold }))
}

// Adds a resource with a blocking link to each of these live owners.
pub fn add_child(edit registry: Registry, name: Str, owners: [Id], holds: [Str] = []) -> Id {
  child = registry.add(name, holds)
  expect registry.link(child, owners.map(id => Owner { id })) == Work {}
  child
}

// Adds a file with the hold erase, which joins the deletion that its owner is in.
pub fn add_late_file(edit registry: Registry, name: Str, owner: Id) {
  work = registry.link(registry.add(name, holds: ["erase"]), [Owner { id: owner }])
  expect summary(work) == "mark {name}, clean {name}/erase"
}

// Adds a resource with one hold, deletes it in the foreground, and returns the first attempt.
pub fn start_cleanup(edit registry: Registry, name: Str, hold: Str) -> Cleanup {
  registry.delete(registry.add(name, holds: [hold]), :foreground).cleanups[0]
}

pub fn outlooks(registry: Registry) -> List<Outlook> {
  registry.failures().map(failure => failure.outlook)
}

// Puts attempts on one line, as in "a/erase 2, b/erase 3".
pub fn attempts(cleanups: [Cleanup]) -> Text {
  cleanups.map(each => "{each.resource.name}/{each.hold} {each.attempt}").join(", ")
}

// Asks for a deletion, and returns the text of its refusal.
pub fn refusal(edit registry: Registry, id: Id, mode: Mode = :foreground) -> Text {
  work = registry.delete(id, mode) catch problem { return "{problem}" }
  "accepted: {summary(work)}"
}

// Saves and loads a registry, in each form.
pub fn reloaded(registry: Registry) -> Registry { each(Form.all).reload(registry) }

// Loads what an older version saved, in each form.
pub fn load_older(saved_json: Str, saved_hex: Str) -> Registry {
  saved_bytes = codec.from_hex(saved_hex) else panic("it's hex")
  each(Form.json.load(saved_json), Form.bytes.load(saved_bytes))
}
