import deletion { Cleanup, Id, Mode, Owner, Registry }
import ./helpers { add_child, add_late_file, attempts, finish, outlooks, start_cleanup }

// Deletes a project with the hold bill, and parks the cleanup of its file.
fn park_file(edit registry: Registry, mode: Mode) -> Id {
  project = registry.add("project", holds: ["bill"])
  _ = add_child(edit registry, "file", [project], ["erase"])
  erase = registry.delete(project, mode).cleanups.last() else panic("erase is handed out")
  registry.report_failure(erase, "denied", 0, is_permanent: true)
  expect erase.hold == "erase" and outlooks(registry) == [:parked]
  project
}

test "resuming starts the count again, and the attempt numbers go on" {
  var registry = Registry.new(), now = 0
  var erase = start_cleanup(edit registry, "file", "erase")
  for _ in 1..8 {
    registry.report_failure(erase, "down", now)
    now = registry.next_retry_time() else panic("it's under the limit")
    erase = registry.take_retries(now, 100)[0]
  }

  registry.report_failure(erase, "down", now)
  expect "{registry.explain(erase.resource.id)}"
    == `file waits for cleanup erase (attempt 8 failed: "down"; parked)`

  registry.resume(erase.resource.id, 2000)
  expect registry.pending_cleanups().is_empty()
  expect attempts(registry.take_retries(2000, 100)) == "file/erase 9"
  registry.report_failure(Cleanup { ..erase, attempt: 9 }, "down", 2000)
  expect registry.next_retry_time() == 2010
}

test "resuming reaches what a deletion waits for, and never makes a retry later" {
  var registry = Registry.new()
  project = park_file(edit registry, :foreground)
  registry.resume(project, 7)
  registry.resume(project, 9)
  expect registry.next_retry_time() == 7

  registry.resume(project, 3)
  expect registry.next_retry_time() == 3
}

test "resuming doesn't reach what a background deletion has left behind" {
  var registry = Registry.new()
  project = park_file(edit registry, :background)
  registry.resume(project, 7)
  expect finish(edit registry, "project", "bill") == "remove project"
  registry.resume(project, 7)
  expect outlooks(registry) == [:parked]
  expect finish(edit registry, "file", "erase") == "remove file"
}

test "resuming leaves a running cleanup and its count alone" {
  var registry = Registry.new()
  erase = start_cleanup(edit registry, "file", "erase")
  registry.report_failure(erase, "down", 0)
  retry = registry.take_retries(10, 100)[0]
  registry.resume(erase.resource.id, 10)
  expect registry.pending_cleanups() == [retry] and registry.next_retry_time() is none

  registry.report_failure(retry, "down", 10)
  expect registry.next_retry_time() == 30
}

test "a resumed cleanup is still held back while its resource waits for a child" {
  var registry = Registry.new()
  bill = start_cleanup(edit registry, "project", "bill")
  registry.report_failure(bill, "denied", 0, is_permanent: true)
  add_late_file(edit registry, "file", bill.resource.id)
  expect outlooks(registry) == [:parked]

  registry.resume(bill.resource.id, 7)
  expect outlooks(registry) == [:held_back] and registry.next_retry_time() is none
  _ = finish(edit registry, "file", "erase")
  expect registry.next_retry_time() == 7
}

test "resuming a live resource does nothing, and an unknown id is refused" {
  var registry = Registry.new()
  project = registry.add("project")
  file = add_child(edit registry, "file", [project], ["erase"])
  registry.report_failure(registry.delete(file, :foreground).cleanups[0], "down", 0)
  registry.resume(project, 0)
  expect registry.resume(Id { number: 3 }, 0) fails :unknown(_)
  expect outlooks(registry) == [:retry_at(10)]
}

test "resuming doesn't reach a child whose link isn't blocking" {
  var registry = Registry.new()
  project = registry.add("project", holds: ["bill"])
  log = registry.add("log", holds: ["archive"])
  _ = registry.link(log, [Owner { id: project, is_blocking: false }])
  cleanups = registry.delete(project, :foreground).cleanups
  expect attempts(cleanups) == "project/bill 1, log/archive 1"
  registry.report_failure(cleanups[1], "denied", 0, is_permanent: true)

  registry.resume(project, 5)
  expect outlooks(registry) == [:parked] and registry.next_retry_time() is none

  registry.resume(log, 5)
  expect registry.next_retry_time() == 5
  expect attempts(registry.take_retries(5, 100)) == "log/archive 2"
}
