import deletion { Owner, Registry, Work }
import ./helpers { add_child, finish, summary }

test "a parent's cleanups and removal wait for its blocking descendants" {
  var registry = Registry.new()
  project = registry.add("project", holds: ["bill"])
  folder = add_child(edit registry, "folder", [project])
  _ = add_child(edit registry, "file", [folder], ["erase"])
  expect summary(registry.delete(project, :foreground))
    == "mark project, mark folder, mark file, clean file/erase"
  expect finish(edit registry, "project", "bill") fails :not_due(_)
  expect finish(edit registry, "file", "erase") == "remove file, remove folder, clean project/bill"
  expect finish(edit registry, "project", "bill") == "remove project"
}

test "with no holds, the removals come at once, children first" {
  var registry = Registry.new()
  project = registry.add("project")
  folder = add_child(edit registry, "folder", [project])
  file = add_child(edit registry, "file", [project, folder])
  expect registry.delete(project, :foreground).removals.map(r => r.id) == [file, folder, project]
}

test "a child that isn't blocking is deleted, but not waited for" {
  var registry = Registry.new()
  project = registry.add("project")
  log = registry.add("log", holds: ["archive"])
  expect registry.link(log, [Owner { id: project, is_blocking: false }]) == Work {}
  expect summary(registry.delete(project, :foreground))
    == "mark project, mark log, remove project, clean log/archive"
}

test "a spared child isn't waited for" {
  var registry = Registry.new()
  project = registry.add("project")
  team = registry.add("team")
  file = add_child(edit registry, "file", [project, team])
  expect summary(registry.delete(project, :foreground)) == "mark project, remove project"
  expect registry.owners(file) == [Owner { id: team }]
}

test "a spared child that's marked later is waited for after all" {
  var registry = Registry.new()
  project = registry.add("project", holds: ["bill"])
  team = registry.add("team")
  folder = add_child(edit registry, "folder", [project, team])
  _ = add_child(edit registry, "file", [folder], ["erase"])
  _ = registry.delete(project, :foreground)
  _ = registry.delete(each(team, folder), :background)
  expect finish(edit registry, "project", "bill") == ""
  expect finish(edit registry, "file", "erase") == "remove file, remove folder, remove project"
}

test "what a background delete adds to a foreground one goes children first" {
  var registry = Registry.new()
  project = registry.add("project", holds: ["bill"])
  team = registry.add("team")
  folder = add_child(edit registry, "folder", [project, team])
  _ = add_child(edit registry, "file", [folder])
  _ = registry.delete(project, :foreground)
  expect summary(registry.delete(team, :background))
    == "mark team, mark folder, mark file, remove team, remove file, remove folder"
}

test "a foreground delete takes over a background one that's under way" {
  var registry = Registry.new()
  project = registry.add("project")
  folder = add_child(edit registry, "folder", [project], ["unmount"])
  _ = add_child(edit registry, "file", [folder], ["erase"])
  _ = registry.delete(folder, :background)
  expect registry.delete(each(project, folder), :foreground).cleanups.is_empty()
  expect registry.delete(folder, :background) == Work {}
  expect registry.status(folder) == :deleting(:foreground)
  expect finish(edit registry, "folder", "unmount") == ""
}

test "a foreground delete waits for an orphaning child, whose own children stay" {
  var registry = Registry.new()
  project = registry.add("project")
  folder = add_child(edit registry, "folder", [project], ["unmount"])
  file = add_child(edit registry, "file", [folder])
  _ = registry.delete(folder, :orphan)
  expect summary(registry.delete(project, :foreground)) == "mark project"
  expect finish(edit registry, "folder", "unmount") == "remove folder, remove project"
  expect registry.status(file) == :live
}

test "a foreground delete can't reach past what a background one has already removed" {
  var registry = Registry.new()
  project = registry.add("project", holds: ["bill"])
  folder = add_child(edit registry, "folder", [project])
  file = add_child(edit registry, "file", [folder], ["erase"])
  expect summary(registry.delete(project, :background))
    == "mark project, mark folder, mark file, remove folder, clean project/bill, clean file/erase"

  expect registry.delete(project, :foreground) == Work {}
  expect "{registry.explain(project)}" == "project waits for cleanup bill"
  expect finish(edit registry, "project", "bill") == "remove project"
  expect registry.unfinished().map(resource => resource.id) == [file]
}
