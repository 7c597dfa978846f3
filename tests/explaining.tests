import deletion { Id, Owner, Policy, Registry }
import ./helpers { add_child, add_late_file, finish, start_cleanup }

test "an explanation leads down to the cleanups that are running" {
  var registry = Registry.new()
  project = registry.add("project", holds: ["bill"])
  folder = add_child(edit registry, "folder", [project])
  _ = add_child(edit registry, "address", [project], ["release"])
  _ = add_child(edit registry, "file", [folder], ["unindex", "erase"])
  _ = registry.delete(project, :foreground)

  why = registry.explain(project)
  expect "{why}" == """
    project waits for folder, address, then cleanup bill
    folder waits for file
    address waits for cleanup release
    file waits for cleanup erase, cleanup unindex
    """
  expect why.chain_to(why.blockers[3]).map(r => r.name) == ["project", "folder", "file"]
  expect why.chain_to(why.blockers[0]).map(r => r.name) == ["project"]
}

test "only what's waited for is blamed" {
  var registry = Registry.new()
  project = registry.add("project", holds: ["bill"])
  team = registry.add("team", holds: ["notify"])
  _ = add_child(edit registry, "shared", [project, team], ["erase"])
  log = registry.add("log", holds: ["archive"])
  _ = registry.link(log, [Owner { id: project, is_blocking: false }])
  _ = registry.delete(project, :foreground)
  expect "{registry.explain(project)}" == "project waits for cleanup bill"
  expect registry.explain(team).blockers.is_empty()

  // The project's cleanup is already running when the shared file starts to block it.
  _ = registry.delete(team, :background)
  expect "{registry.explain(team)}" == "team waits for cleanup notify"
  expect "{registry.explain(project).blockers[0]}" == "project waits for cleanup bill, shared"
}

test "what a background delete leaves behind is listed as unfinished" {
  var registry = Registry.new()
  project = registry.add("project")
  file = add_child(edit registry, "file", [project], ["erase"])
  _ = registry.delete(project, :background)
  expect "{registry.explain(project)}" == "nothing to wait for"
  expect registry.unfinished().map(resource => resource.id) == [file]

  _ = finish(edit registry, "file", "erase")
  expect registry.unfinished().is_empty()
}

test "a shared blocker is listed once, however many chains lead to it" {
  var registry = Registry.new()
  top = registry.add("top")
  var layer: List<Id> = [top]
  for depth in 0..60 {
    left = add_child(edit registry, "left {depth}", layer)
    right = add_child(edit registry, "right {depth}", layer)
    layer = [left, right]
  }

  _ = add_child(edit registry, "bottom", layer, ["erase"])
  _ = registry.delete(top, :foreground)
  why = registry.explain(top)
  expect why.blockers.size == 122 and why.chain_to(why.blockers[121]).size == 62
}

test "there's no chain to a blocker that has since gone" {
  var registry = Registry.new()
  project = registry.add("project", holds: ["bill"])
  _ = add_child(edit registry, "file", [project], ["erase"])
  _ = registry.delete(project, :foreground)
  file = registry.explain(project).blockers[1]

  _ = finish(edit registry, "file", "erase")
  expect registry.explain(project).chain_to(file) == []
}

test "a name can't add a line to an explanation, or pass for a cleanup or two children" {
  var registry = Registry.new()
  project = registry.add("project")
  for name in ["a\nb", "cleanup bill", "c, d"] {
    _ = add_child(edit registry, name, [project], ["erase"])
  }

  _ = registry.delete(project, :foreground)
  expect "{registry.explain(project)}".lines() == [
    `project waits for "a\nb", "cleanup bill", "c, d"`,
    `"a\nb" waits for cleanup erase`,
    `"cleanup bill" waits for cleanup erase`,
    `"c, d" waits for cleanup erase`,
  ]
}

test "an explanation shows a cleanup's latest failure, and what comes next" {
  var registry = Registry.new()
  registry.set_policy(Policy { limit: 2 })
  erase = start_cleanup(edit registry, "file", "erase")
  file = erase.resource.id
  registry.report_failure(erase, "disk full", 100)
  expect "{registry.explain(file)}"
    == `file waits for cleanup erase (attempt 1 failed: "disk full"; retry at 110)`
  expect registry.explain(file).blockers[0].failures == registry.failures()

  retry = registry.take_retries(110, 100)[0]
  expect "{registry.explain(file)}"
    == `file waits for cleanup erase (attempt 1 failed: "disk full"; attempt 2 running)`

  registry.report_failure(retry, "down", 115)
  expect "{registry.explain(file)}"
    == `file waits for cleanup erase (attempt 2 failed: "down"; parked)`
}

test "an explanation shows a retry that's held back, and the child that it waits for" {
  var registry = Registry.new()
  bill = start_cleanup(edit registry, "project", "bill")
  registry.report_failure(bill, "busy", 0)
  add_late_file(edit registry, "file", bill.resource.id)
  expect "{registry.explain(bill.resource.id)}".lines() == [
    `project waits for cleanup bill (attempt 1 failed: "busy"; held back), file`,
    `file waits for cleanup erase`,
  ]
}

test "a failure is shown beside its own hold" {
  var registry = Registry.new()
  file = registry.add("file", holds: ["a", "b", "c"])
  registry.report_failure(registry.delete(file, :foreground).cleanups[1], "", -20)
  expect "{registry.explain(file)}"
    == `file waits for cleanup a, cleanup b (attempt 1 failed: ""; retry at -10), cleanup c`
}
