import deletion { Id, Registry, Work }
import ./helpers { finish, summary }

test "a resource with no holds is removed at once" {
  var registry = Registry.new()
  file = registry.add("file")
  expect registry.status(file) == :live
  expect summary(registry.delete(file, :background)) == "mark file, remove file"
  expect registry.status(file) == :removed and registry.find("file") is none
}

test "a resource stays until its last cleanup has finished" {
  var registry = Registry.new()
  file = registry.add("file", holds: ["unindex", "erase"])
  work = registry.delete(file, :background)
  expect summary(work) == "mark file, clean file/erase, clean file/unindex"
  expect registry.pending_cleanups() == work.cleanups

  expect finish(edit registry, "file", "unindex") == ""
  expect registry.status(file) == :deleting(:background)
    and registry.pending_cleanups() == [work.cleanups[0]]
  expect finish(edit registry, "file", "erase") == "remove file"
  expect registry.holds(file).is_empty() and registry.pending_cleanups().is_empty()
}

test "a repeated request or report does nothing" {
  var registry = Registry.new()
  file = registry.add("file", holds: ["erase", "unindex"])
  for cleanup in registry.delete(file, :background).cleanups {
    _ = registry.finish(cleanup)
    expect registry.finish(cleanup) == Work {}
    expect registry.delete(file, :background) == Work {}
  }
}

test "a late report doesn't touch a new resource of the same name" {
  var registry = Registry.new()
  first = registry.add("file", holds: ["erase"])
  cleanup = registry.delete(first, :background).cleanups[0]
  expect registry.add("file") fails :name_taken(_)
  _ = registry.finish(cleanup)

  second = registry.add("file", holds: ["erase"])
  _ = registry.delete(second, :background)
  expect registry.finish(cleanup) == Work {}
  expect registry.status(first) == :removed and registry.holds(second) == ["erase"]
}

test "a cleanup can't be reported before it's due" {
  var registry = Registry.new()
  file = registry.add("file", holds: ["erase"])
  expect finish(edit registry, "file", "erase") fails :not_due(_)
  expect registry.holds(file) == ["erase"]
}

test "once a resource is marked, only its cleanups change its holds" {
  var registry = Registry.new()
  file = registry.add("file", holds: ["erase"])
  _ = registry.delete(file, :background)
  expect registry.add_hold(file, "audit") fails :being_deleted(_)
  expect registry.drop_hold(file, "erase") fails :being_deleted(_)

  _ = finish(edit registry, "file", "erase")
  expect registry.add_hold(file, "audit") fails :removed(_)
}

test "an unknown id isn't taken for a removed one" {
  var registry = Registry.new()
  expect registry.delete(Id { number: 1 }, :background) fails :unknown(_)
  expect registry.status(Id { number: 1 }) fails :unknown(_)
}
