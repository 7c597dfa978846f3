import deletion { Cleanup, Id, Policy, Registry }
import json
import ./helpers { add_late_file, attempts, finish, load_older, outlooks, reloaded, start_cleanup }

const file = Id { number: 1 }

// Its holds p, q and r are running again, waiting and parked.
fn troubled() -> Registry {
  var registry = Registry.new()
  registry.set_policy(Policy { first_wait: 5, longest_wait: 50, limit: 3 })
  due = registry.delete(registry.add("file", holds: ["p", "q", "r"]), :foreground).cleanups
  registry.report_failure(due[0], "down", 0)
  registry.report_failure(due[2], "two\nlines", 0, is_permanent: true)
  registry.report_failure(due[1], "busy", 3)
  expect attempts(registry.take_retries(5, 100)) == "file/p 2"
  registry
}

test "the policy, attempts, counts and retry times outlive a restart" {
  var registry = reloaded(troubled())
  why = "{registry.explain(file)}"
  expect why == "{troubled().explain(file)}" and why.lines().size == 1
  expect registry.policy == troubled().policy
  expect attempts(registry.pending_cleanups()) == "file/p 2" and registry.next_retry_time() == 8

  registry.report_failure(registry.pending_cleanups()[0], "down", 20)
  expect outlooks(registry) == [:retry_at(30), :retry_at(8), :parked]
}

test "a retry is still held back after a restart" {
  var registry = troubled()
  add_late_file(edit registry, "part", file)
  registry = reloaded(registry)
  expect registry.next_retry_time() is none

  _ = finish(edit registry, "part", "erase")
  expect registry.next_retry_time() == 8
}

// The version before retries wrote these.
const old_json = `{"last_number":1,"resources":[{"id":{"number":1},"name":"file",`
  + `"mode":"foreground","is_cleaning":true,"holds":["erase"],"owners":[]}]}`

const old_hex = "827f1027cf01a1067c0cdf30ec437852d85db770c0fa8d4466696c65016081766b0161456572617365"

test "an older save has the default policy, and its due cleanup is running as attempt 1" {
  var registry = load_older(old_json, old_hex)
  expect registry.policy == Policy {} and attempts(registry.pending_cleanups()) == "file/erase 1"
  registry.report_failure(registry.pending_cleanups()[0], "down", 0)
  expect registry.next_retry_time() == 10
}

test "the saved form of failures stays the same" {
  expect json.encode(troubled())
    == `{"last_number":1,"resources":[{"id":{"number":1},"name":"file","mode":"foreground",`
      + `"is_cleaning":true,"holds":["p","q","r"],"owners":[]}],`
      + `"policy":{"first_wait":5,"longest_wait":50,"limit":3},"failures":[`
      + `{"id":{"number":1},"hold":"p",`
      + `"latest":{"attempt":1,"reason":"down","count":1,"state":"running"}},`
      + `{"id":{"number":1},"hold":"q",`
      + `"latest":{"attempt":1,"reason":"busy","count":1,"state":{"waiting":8}}},`
      + `{"id":{"number":1},"hold":"r",`
      + `"latest":{"attempt":1,"reason":"two\nlines","count":1,"state":"parked"}}]}`
}

test "a damaged policy or failure is refused" {
  (sound, damaged) = each(
    (`"first_wait":5`, `"first_wait":0`),
    (`"hold":"q"`, `"hold":"s"`),
    (`"hold":"q"`, `"hold":"p"`),
    (`{"number":1},"hold"`, `{"number":2},"hold"`),
    (`"mode":"foreground","is_cleaning":true`, `"is_cleaning":false`),
    (`"attempt":1`, `"attempt":0`),
    (`"attempt":1`, `"attempt":9223372036854775807`),
    (`"count":1`, `"count":-1`),
    (`"count":1`, `"count":2`),
  )

  saved = json.encode(troubled()).replace(sound, damaged)
  expect json.decode<Registry>(saved) fails json.Error { .. }
}

test "a cleanup that has run out of attempt numbers stays running until it succeeds" {
  var registry = Registry.new()
  erase = start_cleanup(edit registry, "file", "erase")
  registry.report_failure(erase, "down", 0)
  saved = json.encode(registry).replace(`"attempt":1`, `"attempt":9223372036854775806`)
  registry = json.decode<Registry>(saved)

  last = Cleanup { ..erase, attempt: Int.max_value() }
  expect registry.take_retries(10, 100) == [last]
  expect registry.report_failure(last, "down", 10) fails :out_of_attempts
  expect reloaded(registry).pending_cleanups() == [last]
  expect finish(edit registry, "file", "erase") == "remove file"
}
