import deletion { Registry }
import ./helpers { add_child, add_late_file, attempts, finish, outlooks, start_cleanup, summary }

test "a retry is held back while its resource waits for a child, and keeps its time" {
  var registry = Registry.new()
  bill = start_cleanup(edit registry, "project", "bill")
  is_child_first = each(false, true)
  if is_child_first { add_late_file(edit registry, "file", bill.resource.id) }
  registry.report_failure(bill, "busy", 0)
  if not is_child_first { add_late_file(edit registry, "file", bill.resource.id) }
  expect registry.take_retries(50, 100).is_empty() and registry.next_retry_time() is none
  expect outlooks(registry) == [:held_back]

  expect finish(edit registry, "file", "erase") == "remove file"
  expect registry.next_retry_time() == 10
  expect attempts(registry.take_retries(50, 100)) == "project/bill 2"
}

test "a retry is held back until the last child has gone, and others pass it" {
  var registry = Registry.new()
  bill = start_cleanup(edit registry, "project", "bill")
  registry.report_failure(bill, "busy", 0)
  registry.report_failure(start_cleanup(edit registry, "log", "archive"), "busy", 5)
  for name in ["first", "second"] { add_late_file(edit registry, name, bill.resource.id) }

  _ = finish(edit registry, "first", "erase")
  expect registry.next_retry_time() == 15
  expect attempts(registry.take_retries(50, 100)) == "log/archive 2"
  _ = finish(edit registry, "second", "erase")
  expect registry.next_retry_time() == 10
}

test "a foreground delete holds back the retries of a background one that it takes over" {
  var registry = Registry.new()
  project = registry.add("project")
  folder = add_child(edit registry, "folder", [project], ["unmount"])
  _ = add_child(edit registry, "file", [folder], ["erase"])
  registry.report_failure(registry.delete(folder, :background).cleanups[0], "busy", 0)
  expect registry.next_retry_time() == 10

  _ = registry.delete(each(project, folder), :foreground)
  expect registry.next_retry_time() is none and outlooks(registry) == [:held_back]
}

test "a spared child holds back a retry only once it's marked" {
  var registry = Registry.new()
  project = registry.add("project", holds: ["bill"])
  team = registry.add("team")
  _ = add_child(edit registry, "file", [project, team], ["erase"])
  registry.report_failure(registry.delete(project, :foreground).cleanups[0], "busy", 0)
  expect registry.next_retry_time() == 10

  _ = registry.delete(team, :background)
  expect registry.next_retry_time() is none
}

test "a success releases a cleanup that's held back" {
  var registry = Registry.new()
  bill = start_cleanup(edit registry, "project", "bill")
  registry.report_failure(bill, "busy", 0)
  add_late_file(edit registry, "file", bill.resource.id)
  expect summary(registry.finish(bill)) == "" and registry.failures().is_empty()
  expect finish(edit registry, "file", "erase") == "remove file, remove project"
  expect registry.next_retry_time() is none
}
