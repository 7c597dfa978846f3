import deletion { Id, Registry, SavedRegistry }
import json
import ./helpers { add_child, finish, reloaded, summary }

fn midway() -> Registry {
  var registry = Registry.new()
  project = registry.add("project", holds: ["bill"])
  _ = add_child(edit registry, "file", [project], ["erase"])
  _ = registry.add("team")
  _ = registry.delete(registry.add("draft"), :background)
  _ = registry.delete(project, :foreground)
  registry
}

test "a deletion carries on after a restart, and no id is given out again" {
  var registry = reloaded(midway())
  expect registry.pending_cleanups().map(cleanup => cleanup.hold) == ["erase"]
  expect finish(edit registry, "file", "erase") == "remove file, clean project/bill"
  expect registry.add("draft") == Id { number: 5 }
}

test "an id is unknown to a save that was made before its resource was added" {
  var registry = Registry.new()
  keep = registry.add("keep")
  var first = reloaded(registry)
  draft = registry.add("draft")
  expect draft == Id { number: 2 }

  expect first.find("keep") == keep and first.find("draft") is none
  expect first.delete(draft, :foreground) fails :unknown(_)
}

test "an id stays good if the save was made after its resource was added" {
  var registry = Registry.new()
  _ = registry.add("keep")
  draft = registry.add("draft")

  registry = reloaded(registry)
  db = registry.add("db")
  registry.protect(db)
  expect db == Id { number: 3 }

  registry.unprotect(draft)
  expect summary(registry.delete(draft, :foreground)) == "mark draft, remove draft"
  expect registry.is_protected(db)

  registry = reloaded(registry)
  expect registry.add("next") == Id { number: 4 }
}

test "a report from before a crash doesn't release another resource that now has its id" {
  var registry = Registry.new()
  before_crash = reloaded(registry)
  lost = registry.delete(registry.add("draft", holds: ["erase"]), :background).cleanups[0]

  registry = before_crash
  due = registry.delete(registry.add("photo", holds: ["erase"]), :background).cleanups
  expect registry.finish(lost) fails :not_due(_)
  expect registry.pending_cleanups() == due
}

test "the saved form stays the same" {
  expect json.encode(midway())
    == `{"last_number":4,"resources":[`
      + `{"id":{"number":1},"name":"project","mode":"foreground","is_cleaning":false,`
      + `"holds":["bill"],"owners":[]},`
      + `{"id":{"number":2},"name":"file","mode":"foreground","is_cleaning":true,`
      + `"holds":["erase"],"owners":[{"id":{"number":1},"is_blocking":true}]},`
      + `{"id":{"number":3},"name":"team","is_cleaning":false,"holds":[],"owners":[]}]}`
}

test "a damaged registry is refused" {
  (sound, damaged) = each(
    (`"last_number":4`, `"last_number":2`),
    (`{"number":3}`, `{"number":2}`),
    (`"team"`, `"file"`),
    (`{"number":1},"is_blocking"`, `{"number":4},"is_blocking"`),
    (`["bill"],"owners":[]`, `["bill"],"owners":[{"id":{"number":2}}]`),
    (`[],"owners":[]`, `[],"owners":[{"id":{"number":3}}]`),
    (`"is_cleaning":true`, `"is_cleaning":false`),
    (`["erase"]`, `[]`),
    (`"team","is_cleaning":false`, `"team","is_cleaning":true`),
    (`"file","mode":"foreground"`, `"file","mode":"background"`),
  )

  expect json.decode<Registry>(json.encode(midway()).replace(sound, damaged)) fails json.Error {
    ..,
  }
}

test "whatever is accepted can be deleted to the end" (saved: SavedRegistry) {
  var registry = Registry.from_stand_in(saved) else return
  for id in saved.protected { registry.unprotect(id) }
  for resource in saved.resources {
    if registry.status(resource.id) == :live { _ = registry.delete(resource.id, :foreground) }
  }

  for failure in registry.failures() { _ = registry.finish(failure.cleanup) }
  while registry.pending_cleanups().first() is some(cleanup) { _ = registry.finish(cleanup) }
  expect saved.resources.all(resource => registry.status(resource.id) == :removed)
}

test "a registry that has run out of ids refuses to add, and still deletes" {
  (last_number, room) = each((72057594037927936, 0), (72057594037927934, 2))
  saved = json.encode(midway()).replace(`"last_number":4`, "\"last_number\":{last_number}")
  var registry = json.decode<Registry>(saved)
  for n in 1..=room {
    expect registry.add("extra {n}") == Id { number: last_number + n }
  }

  full = json.encode(registry)
  expect registry.add("one too many") fails :out_of_ids
  expect json.encode(registry) == full

  registry = json.decode<Registry>(full)
  expect finish(edit registry, "file", "erase") == "remove file, clean project/bill"
}
