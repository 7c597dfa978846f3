import deletion { Id, Registry }

test "a resource is found by its name, which no other can have" {
  var registry = Registry.new()
  file = registry.add("file")
  expect registry.find("file") == file and registry.find("disk") is none
  expect registry.add("file") fails :name_taken("file")
  expect registry.add("disk") != file
}

test "a resource has each hold once" {
  var registry = Registry.new()
  file = registry.add("file", holds: ["unindex", "erase", "erase"])
  registry.add_hold(file, "erase")
  registry.add_hold(file, "audit")
  expect registry.holds(file) == ["audit", "erase", "unindex"]

  registry.drop_hold(file, "erase")
  registry.drop_hold(file, "erase")
  expect registry.holds(file) == ["audit", "unindex"]
}

test "an id that was never given out is refused" {
  var registry = Registry.new()
  _ = registry.add("file")
  id = Id { number: each(Int.min_value(), 0, 2, Int.max_value()) }
  expect registry.holds(id) fails :unknown(_)
  expect registry.add_hold(id, "erase") fails :unknown(_)
  expect registry.drop_hold(id, "erase") fails :unknown(_)
}
