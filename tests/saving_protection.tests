import deletion { Id, Registry }
import json
import ./helpers { load_older, refusal, reloaded, start_cleanup, summary }

test "protection outlives a restart" {
  var registry = Registry.new()
  (a, b, c) = (registry.add("a"), registry.add("b"), registry.add("c"))
  registry.protect(a)
  registry.protect(b)
  registry.unprotect(b)

  registry = reloaded(registry)
  expect [a, b, c].filter(id => registry.is_protected(id)) == [a]
  expect refusal(edit registry, a) == "a is protected"
  expect summary(registry.delete(b, :foreground)) == "mark b, remove b"
}

// The version before protection wrote these.
const old_json = `{"last_number":2,"resources":[`
  + `{"id":{"number":1},"name":"db","is_cleaning":false,"holds":[],"owners":[]},`
  + `{"id":{"number":2},"name":"file","mode":"foreground","is_cleaning":true,`
  + `"holds":["erase"],"owners":[]}],"failures":[{"id":{"number":2},"hold":"erase",`
  + `"latest":{"attempt":1,"reason":"down","count":1,"state":{"waiting":10}}}]}`

const old_hex = "847f10bf3410c727cf02e0a1033603d85d7ee484c74a8d64baa645e4c172e80a0144646f776e0181"
  + "766b02456572617365a2067c0cdf30ec437852d85db770e0426462006081766b0160c0fa8d446669"
  + "6c65016081766b0261456572617365"

test "an older save loads with nothing protected" {
  var registry = load_older(old_json, old_hex)
  (db, file) = (Id { number: 1 }, Id { number: 2 })
  expect not registry.is_protected(db) and not registry.is_protected(file)
  expect registry.next_retry_time() == 10 and json.encode(registry) == old_json

  registry.protect(db)
  expect refusal(edit registry, db) == "db is protected"
}

// Resources 1 and 2 are protected, 3 is marked, and 4 has been removed.
fn guarded() -> Registry {
  var registry = Registry.new()
  (db, log) = (registry.add("db"), registry.add("log"))
  registry.protect(log)
  registry.protect(db)
  _ = start_cleanup(edit registry, "file", "erase")
  _ = registry.delete(registry.add("draft"), :foreground)
  registry
}

test "the saved form of protection stays the same" {
  expect json.encode(guarded()).ends_with(`}],"protected":[{"number":1},{"number":2}]}`)
}

test "a save that protects a marked, removed or unknown resource is refused" {
  number = each(3, 4, 5, 0)
  saved = json.encode(guarded()).replace(`[{"number":1},`, "[\{\"number\":{number}},")
  expect json.decode<Registry>(saved) fails json.Error { .. }
}
