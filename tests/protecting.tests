import deletion { Cleanup, Id, Mode, Owner, Problem, Registry, Resource }
import json
import ./helpers { add_child, finish, refusal, summary }

test "a protected resource can't be deleted in any mode, until its protection is lifted" {
  var registry = Registry.new()
  db = registry.add("db", holds: ["snapshot"])
  resource = Resource { id: db, name: "db" }
  expect not registry.is_protected(db)

  registry.protect(db)
  registry.protect(db)
  for mode in Mode.all {
    expect registry.delete(db, mode) fails Problem.protected(resource)
    expect refusal(edit registry, db, mode) == "db is protected"
  }

  expect registry.status(db) == :live and registry.is_protected(db)
  expect registry.holds(db) == ["snapshot"]
  expect registry.pending_cleanups().is_empty() and registry.unfinished().is_empty()

  registry.unprotect(db)
  work = registry.delete(db, :foreground)
  expect work.marked == [resource]
  expect work.cleanups == [Cleanup { resource, hold: "snapshot", attempt: 1 }]
}

test "a protected resource's holds and links can still change" {
  var registry = Registry.new()
  team = registry.add("team")
  db = registry.add("my db")
  registry.unprotect(db)
  expect not registry.is_protected(db)

  registry.protect(db)
  registry.add_hold(db, "x")
  registry.add_hold(db, "y")
  registry.drop_hold(db, "x")
  expect summary(registry.link(db, [Owner { id: team }])) == ""
  registry.unlink(db, team)
  expect registry.holds(db) == ["y"]
  expect refusal(edit registry, db) == `"my db" is protected`
  expect not registry.is_protected(team)
}

test "a child doesn't inherit protection" {
  var registry = Registry.new()
  project = registry.add("project")
  registry.protect(project)
  file = add_child(edit registry, "file", [project], ["erase"])
  expect not registry.is_protected(file)
  expect summary(registry.delete(file, :foreground)) == "mark file, clean file/erase"
  expect finish(edit registry, "file", "erase") == "remove file"
  expect registry.status(project) == :live and registry.is_protected(project)
}

test "a protected owner keeps a shared child" {
  var registry = Registry.new()
  team = registry.add("team")
  project = registry.add("project")
  registry.protect(team)
  file = add_child(edit registry, "file", [team, project])
  expect summary(registry.delete(project, :foreground)) == "mark project, remove project"
  expect registry.status(file) == :live and registry.owners(file) == [Owner { id: team }]
}

test "only a live resource's protection can change" {
  var registry = Registry.new()
  file = registry.add("file", holds: ["erase"])
  _ = registry.delete(file, :foreground)
  being_deleted = Problem.being_deleted(Resource { id: file, name: "file" })
  expect "{being_deleted}" == "file is being deleted"
  expect registry.protect(file) fails being_deleted
  expect registry.unprotect(file) fails being_deleted
  expect not registry.is_protected(file)

  _ = finish(edit registry, "file", "erase")
  expect registry.protect(file) fails Problem.removed(file)
  expect registry.unprotect(file) fails Problem.removed(file)
  expect not registry.is_protected(file)

  stranger = Id { number: 99 }
  expect registry.protect(stranger) fails Problem.unknown(stranger)
  expect registry.unprotect(stranger) fails Problem.unknown(stranger)
  expect registry.is_protected(stranger) fails Problem.unknown(stranger)
}

test "a cascade that would reach a protected resource is refused as a whole" {
  var registry = Registry.new()
  project = registry.add("project", holds: ["bill"])
  outer = add_child(edit registry, "outer", [project])
  inner = add_child(edit registry, "inner", [outer])
  db = add_child(edit registry, "db", [project])
  _ = registry.link(db, [Owner { id: inner, is_blocking: each(true, false) }])
  registry.protect(db)

  mode = each(Mode.foreground, Mode.background)
  before = copy registry
  expect refusal(edit registry, project, mode) == "db is protected"
  expect json.encode(registry) == json.encode(before)

  registry.unprotect(db)
  expect registry.delete(project, mode).marked.size == 4
}

test "an orphaning delete leaves a protected child" {
  var registry = Registry.new()
  project = registry.add("project")
  db = add_child(edit registry, "db", [project])
  registry.protect(db)
  expect summary(registry.delete(project, :orphan)) == "mark project, remove project"
  expect registry.status(db) == :live and registry.is_protected(db)
}

test "a protected resource only stops the deletion of its last live owner" {
  var registry = Registry.new()
  project = registry.add("project", holds: ["bill"])
  team = registry.add("team")
  folder = add_child(edit registry, "folder", [project, team])
  db = add_child(edit registry, "db", [folder])
  registry.protect(each(folder, db))

  mode = each(Mode.all)
  expect summary(registry.delete(project, mode)) == "mark project, clean project/bill"
  expect registry.delete(team, :background) fails :protected(_)
  expect summary(registry.delete(project, mode)) == ""
  expect finish(edit registry, "project", "bill") == "remove project"
}

test "a refusal names the resource that was asked for, or else the oldest that's in the way" {
  var registry = Registry.new()
  team = registry.add("team")
  spared = add_child(edit registry, "spared", [team])
  db = registry.add("db")
  project = registry.add("project")
  folder = add_child(edit registry, "folder", [project])
  _ = registry.link(spared, [Owner { id: project }])
  _ = registry.link(db, [Owner { id: folder }])
  for id in [folder, db, spared] { registry.protect(id) }
  expect refusal(edit registry, project) == "db is protected"
  expect refusal(edit registry, folder) == "folder is protected"
}

test "a link is refused if it would bring a protected resource into a deletion" {
  var registry = Registry.new()
  project = registry.add("project", holds: ["bill"])
  _ = registry.delete(project, each(Mode.foreground, Mode.background))
  folder = registry.add("folder")
  db = add_child(edit registry, "db", [folder])
  resource = each(Resource { id: folder, name: "folder" }, Resource { id: db, name: "db" })
  registry.protect(resource.id)

  before = json.encode(registry)
  expect registry.link(folder, [Owner { id: project }]) fails Problem.protected(resource)
  expect json.encode(registry) == before

  registry.unprotect(resource.id)
  expect registry.link(folder, [Owner { id: project }]).marked.size == 2
}

test "a protected child can be linked to a marked owner if it would be spared" {
  var registry = Registry.new()
  project = registry.add("project", holds: ["bill"])
  team = registry.add("team")
  db = registry.add("db")
  registry.protect(db)

  mode = each(Mode.all)
  _ = registry.delete(project, mode)
  survivors: List<Owner> = if mode == :orphan { [] } else { [Owner { id: team }] }
  expect summary(registry.link(db, [Owner { id: project }] + survivors)) == ""

  registry.unlink(db, team)
  expect summary(registry.link(db, [Owner { id: project }])) == ""
  expect finish(edit registry, "project", "bill") == "remove project"
  expect registry.status(db) == :live and registry.is_protected(db)
}
