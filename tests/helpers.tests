import deletion { Cleanup, Id, Registry, Resource, Work }

// Puts work on one line, as in "mark a, mark b, remove a, clean b/erase".
pub fn summary(work: Work) -> Text {
  marked = work.marked.map(resource => "mark {resource.name}")
  removals = work.removals.map(resource => "remove {resource.name}")
  cleanups = work.cleanups.map(cleanup => "clean {cleanup.resource.name}/{cleanup.hold}")
  (marked + removals + cleanups).join(", ")
}

// Reports a cleanup, whether or not it was handed out, and returns a summary of what follows.
pub fn finish(edit registry: Registry, name: Str, hold: Str) -> Text {
  id: Id = registry.find(name) else panic("there's no {name}")
  summary(registry.finish(Cleanup { resource: Resource { id, name }, hold }))
}
