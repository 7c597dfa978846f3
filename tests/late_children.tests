import deletion { Mode, Owner, Registry, Work }
import ./helpers { add_child, add_late_file, attempts, finish, reloaded, start_cleanup, summary }

test "a child that appears midway joins a foreground delete, and is waited for" {
  var registry = Registry.new()
  project = registry.add("project", holds: ["bill"])
  expect summary(registry.delete(project, :foreground)) == "mark project, clean project/bill"

  folder = registry.add("folder")
  _ = add_child(edit registry, "file", [folder], ["erase"])
  expect summary(registry.link(folder, [Owner { id: project }]))
    == "mark folder, mark file, clean file/erase"
  expect finish(edit registry, "project", "bill") == ""
  expect finish(edit registry, "file", "erase") == "remove file, remove folder, remove project"
}

test "a late child with no holds goes at once, after its own blocking children" {
  var registry = Registry.new()
  project = registry.add("project", holds: ["bill"])
  _ = registry.delete(project, :foreground)

  folder = registry.add("folder")
  _ = add_child(edit registry, "file", [folder])
  expect summary(registry.link(folder, [Owner { id: project, is_blocking: each(true, false) }]))
    == "mark folder, mark file, remove file, remove folder"
}

test "a child that appears midway joins a background delete" {
  var registry = Registry.new()
  project = registry.add("project", holds: ["bill"])
  _ = registry.delete(project, :background)
  add_late_file(edit registry, "file", project)
  expect finish(edit registry, "project", "bill") == "remove project"
}

test "a child that appears midway through an orphaning delete stays" {
  var registry = Registry.new()
  project = registry.add("project", holds: ["bill"])
  _ = registry.delete(project, :orphan)
  file = registry.add("file")
  expect registry.link(file, [Owner { id: project }]) == Work {}
  expect finish(edit registry, "project", "bill") == "remove project"
  expect registry.status(file) == :live
}

test "a late child with a surviving owner is spared, even if its link is repeated" {
  var registry = Registry.new()
  project = registry.add("project", holds: ["bill"])
  team = registry.add("team")
  _ = registry.delete(project, each(Mode.all))
  file = registry.add("file")
  expect registry.link(file, [Owner { id: project }, Owner { id: team }]) == Work {}

  registry.unlink(file, team)
  expect registry.link(file, [Owner { id: project }]) == Work {}
  expect finish(edit registry, "project", "bill") == "remove project"
  expect registry.status(file) == :live
}

test "a child that comes after its owner has gone is refused, and can still be cleaned up" {
  var registry = Registry.new()
  project = registry.add("project")
  _ = registry.delete(project, each(Mode.all))
  file = registry.add("file", holds: ["erase"])
  expect registry.link(file, [Owner { id: project }]) fails :removed(_)
  expect summary(registry.delete(file, :background)) == "mark file, clean file/erase"
}

test "a parent's cleanup stays pending beside a late child's, even after a restart" {
  var registry = Registry.new()
  project = start_cleanup(edit registry, "project", "bill").resource.id
  add_late_file(edit registry, "file", project)

  registry = reloaded(registry)
  expect attempts(registry.pending_cleanups()) == "project/bill 1, file/erase 1"
  expect finish(edit registry, "project", "bill") == ""
  expect "{registry.explain(project)}".lines()[0] == "project waits for file"
  expect finish(edit registry, "file", "erase") == "remove file, remove project"
}
