import deletion { Mode, Registry, Work }
import ./helpers { add_child, finish, summary }

test "a background delete takes every descendant, and waits for none" {
  var registry = Registry.new()
  project = registry.add("project")
  folder = add_child(edit registry, "folder", [project])
  _ = add_child(edit registry, "file", [folder], ["erase"])
  expect summary(registry.delete(project, :background))
    == "mark project, mark folder, mark file, remove project, remove folder, clean file/erase"
  expect finish(edit registry, "file", "erase") == "remove file"
}

test "a shared child is spared, with its own children, until its last owner is deleted" {
  var registry = Registry.new()
  project = registry.add("project", holds: ["bill"])
  team = registry.add("team")
  folder = add_child(edit registry, "folder", [project, team])
  _ = add_child(edit registry, "file", [folder])
  expect summary(registry.delete(project, :background)) == "mark project, clean project/bill"

  // The project is still there, but it isn't going to survive.
  expect summary(registry.delete(team, :background))
    == "mark team, mark folder, mark file, remove team, remove folder, remove file"
}

test "an owner that the same cascade takes doesn't save a child" {
  var registry = Registry.new()
  project = registry.add("project")
  outer = add_child(edit registry, "outer", [project])
  inner = add_child(edit registry, "inner", [outer])
  file = add_child(edit registry, "file", [project, inner])
  _ = registry.delete(project, :background)
  expect registry.status(file) == :removed
}

test "an orphaning delete runs its own cleanups, and leaves its children" {
  var registry = Registry.new()
  project = registry.add("project", holds: ["bill"])
  file = add_child(edit registry, "file", [project], ["erase"])
  expect summary(registry.delete(project, :orphan)) == "mark project, clean project/bill"
  expect finish(edit registry, "project", "bill") == "remove project"
  expect registry.status(file) == :live and registry.owners(file).is_empty()
}

test "a spared child stays when its other owner lets it go" {
  var registry = Registry.new()
  project = registry.add("project", holds: ["bill"])
  team = registry.add("team")
  file = add_child(edit registry, "file", [project, team])
  _ = registry.delete(project, :background)
  if each(true, false) { registry.unlink(file, team) } else { _ = registry.delete(team, :orphan) }
  expect registry.delete(project, :background) == Work {}
  expect finish(edit registry, "project", "bill") == "remove project"
  expect registry.status(file) == :live
}

test "a deletion can't change its mind about keeping the children" {
  var registry = Registry.new()
  project = registry.add("project", holds: ["bill"])
  cascading = each(Mode.foreground, Mode.background)
  (first, second) = each((Mode.orphan, cascading), (cascading, Mode.orphan))
  _ = registry.delete(project, first)
  expect registry.delete(project, second) fails :other_mode(_, _)
  expect registry.status(project) == :deleting(first)
}

test "an owner that's being deleted in orphan mode doesn't save a child" {
  var registry = Registry.new()
  a = registry.add("a", holds: ["close"])
  b = registry.add("b")
  _ = add_child(edit registry, "file", [a, b], ["erase"])
  expect summary(registry.delete(a, :orphan)) == "mark a, clean a/close"
  expect summary(registry.delete(b, :foreground)) == "mark b, mark file, clean file/erase"
  expect finish(edit registry, "a", "close") == "remove a"
  expect finish(edit registry, "file", "erase") == "remove file, remove b"
}
