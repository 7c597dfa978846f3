// Checks which problem a refused call fails with, and how that prints.

import deletion { Cleanup, Id, Owner, Registry, Resource }
import ./helpers { add_child, finish, refusal }

// Makes a call, and returns the text of its refusal.
fn problem_of<T, E: Shown>(call: fn() -> T fails E) -> Text {
  _ = call() catch problem { return "{problem}" }
  "accepted"
}

test "a link with several faults is refused for a removed owner, then a cycle, then protection" {
  var registry = Registry.new()
  db = registry.add("db")
  registry.protect(db)
  table_id = add_child(edit registry, "table", [db], ["erase"])
  _ = registry.delete(table_id, :foreground)
  expect problem_of(() => registry.link(db, [Owner { id: table_id }]))
    == "db would own itself, directly or through others"

  removed = registry.add("old")
  expect removed == Id { number: 3 }
  _ = registry.delete(removed, :foreground)
  expect problem_of(() => registry.link(db, [Owner { id: table_id }, Owner { id: removed }]))
    == "resource 3 has been removed"
  expect registry.status(db) == :live and registry.is_protected(db)
  expect registry.owners(db).is_empty()
}

test "a refusal says what's wrong, at each stage of a deletion" {
  var registry = Registry.new()
  file = registry.add("file", holds: ["erase"])
  erase = Cleanup { resource: Resource { id: file, name: "file" }, hold: "erase" }
  expect problem_of(() => registry.finish(erase)) == "the cleanup erase of file isn't due"

  _ = registry.delete(file, :orphan)
  expect refusal(edit registry, file, :background) == "file is already being deleted in orphan mode"
  expect problem_of(() => registry.report_failure(Cleanup { ..erase, attempt: 3 }, "down", 0))
    == "attempt 3 at the cleanup erase of file isn't due"

  expect finish(edit registry, "file", "erase") == "remove file"
  expect problem_of(() => registry.add_hold(file, "audit")) == "resource 1 has been removed"
  expect refusal(edit registry, Id { number: 9 }) == "there has never been a resource 9"
}
