import deletion { Owner, Registry, Work }
import ./helpers { add_child, summary }

test "a link is seen from both ends, and can be changed or ended" {
  var registry = Registry.new()
  project = registry.add("project")
  team = registry.add("team")
  file = add_child(edit registry, "file", [team, project])
  expect registry.children(project).map(child => child.name) == ["file"]

  expect registry.link(file, [Owner { id: team, is_blocking: false }]) == Work {}
  expect registry.owners(file) == [Owner { id: project }, Owner { id: team, is_blocking: false }]

  for owner in [project, team, team] { registry.unlink(file, owner) }
  expect registry.owners(file).is_empty() and registry.children(project).is_empty()
  expect registry.status(file) == :live
}

test "nothing can own itself, and a refused call makes none of its links" {
  var registry = Registry.new()
  other = registry.add("other")
  top = registry.add("top")
  middle = add_child(edit registry, "middle", [top])
  bottom = add_child(edit registry, "bottom", [middle])

  (child, owner) = each((top, top), (bottom, bottom), (top, middle), (top, bottom))
  expect registry.link(child, [Owner { id: other }, Owner { id: owner }]) fails :cycle(_)
  expect registry.children(other).is_empty()
}

test "a marked child can't be adopted or let go" {
  var registry = Registry.new()
  project = registry.add("project")
  team = registry.add("team")
  file = add_child(edit registry, "file", [project], ["erase"])
  _ = registry.delete(file, :background)
  expect registry.link(file, [Owner { id: team }]) fails :being_deleted(_)
  expect registry.unlink(file, project) fails :being_deleted(_)
}

test "a removed resource takes its links with it" {
  var registry = Registry.new()
  top = registry.add("top")
  middle = add_child(edit registry, "middle", [top])
  bottom = add_child(edit registry, "bottom", [top, middle])
  _ = registry.delete(middle, :background)
  expect registry.children(top).map(child => child.id) == [bottom]
  expect registry.owners(bottom) == [Owner { id: top }]
  expect registry.link(bottom, [Owner { id: middle }]) fails :removed(_)
}

test "a link that made a cycle is accepted once the cycle is broken" {
  var registry = Registry.new()
  a = registry.add("a")
  b = add_child(edit registry, "b", [a])
  c = add_child(edit registry, "c", [b])
  expect registry.link(a, [Owner { id: c }]) fails :cycle(_)

  registry.unlink(c, b)
  expect registry.link(a, [Owner { id: c }]) == Work {}
  expect registry.link(c, [Owner { id: b }]) fails :cycle(_)
}

test "if one call names an owner twice, the last entry says whether the link is blocking" {
  var registry = Registry.new()
  project = registry.add("project")
  log = registry.add("log", holds: ["archive"])
  not_blocking = Owner { id: project, is_blocking: false }
  expect registry.link(log, [Owner { id: project }, not_blocking]) == Work {}
  expect registry.owners(log) == [not_blocking]
  expect summary(registry.delete(project, :foreground))
    == "mark project, mark log, remove project, clean log/archive"
}
