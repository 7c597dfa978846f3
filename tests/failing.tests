import deletion { Cleanup, Failure, Id, Policy, Problem, Registry, Resource }
import ./helpers { add_child, outlooks, start_cleanup, summary }

test "a failed cleanup keeps its hold, and is no longer pending" {
  var registry = Registry.new()
  erase = start_cleanup(edit registry, "file", "erase")
  expect erase.attempt == 1 and registry.failures().is_empty()

  registry.report_failure(erase, "disk full", 100)
  expect registry.holds(erase.resource.id) == ["erase"] and registry.pending_cleanups().is_empty()
  expect registry.failures()
    == [Failure { cleanup: erase, reason: "disk full", outlook: :retry_at(110) }]
}

test "a failure that's permanent, or reaches the limit, parks the cleanup" {
  (limit, is_permanent) = each((8, true), (1, false))
  var registry = Registry.new()
  registry.set_policy(Policy { limit })
  erase = start_cleanup(edit registry, "file", "erase")
  registry.report_failure(erase, "denied", each(0, Int.max_value()), is_permanent)
  expect outlooks(registry) == [:parked] and registry.pending_cleanups().is_empty()
}

test "a repeated failure does nothing, whatever else it says" {
  var registry = Registry.new()
  erase = start_cleanup(edit registry, "file", "erase")
  registry.report_failure(erase, "disk full", 100)
  failures = registry.failures()
  registry.report_failure(erase, "other", each(0, Int.max_value()), each(false, true))
  expect registry.failures() == failures
}

test "a failure does nothing once the hold is gone" {
  var registry = Registry.new()
  work = registry.delete(registry.add("file", holds: ["erase", "unindex"]), :foreground)
  for cleanup in work.cleanups {
    _ = registry.finish(cleanup)
    registry.report_failure(cleanup, "late", 0)
    registry.report_failure(Cleanup { ..cleanup, attempt: 9 }, "late", 0)
    expect registry.failures().is_empty()
  }
}

test "a failure of an attempt that was never handed out is refused" {
  var registry = Registry.new()
  project = Resource { id: registry.add("project", holds: ["bill"]), name: "project" }
  _ = add_child(edit registry, "file", [project.id], ["erase"])
  erase = registry.delete(project.id, :foreground).cleanups[0]
  if each(false, true) { registry.report_failure(erase, "down", 0) }

  failures = registry.failures()
  stray = each(
    Cleanup { resource: project, hold: "bill" },
    Cleanup { ..erase, attempt: 2 },
    Cleanup { ..erase, attempt: 0 },
    Cleanup { ..erase, attempt: -1 },
    Cleanup { ..erase, resource: Resource { ..erase.resource, name: "photo" } },
  )

  expect registry.report_failure(stray, "down", 0) fails :not_due(_)
  expect registry.failures() == failures
}

test "a failure with an unknown id is refused" {
  var registry = Registry.new()
  stray = Cleanup { resource: Resource { id: Id { number: 1 }, name: "file" }, hold: "erase" }
  expect registry.report_failure(stray, "down", 0) fails :unknown(_)
}

test "a retry time that's too large is refused, and the attempt stays running" {
  var registry = Registry.new()
  erase = start_cleanup(edit registry, "file", "erase")
  expect registry.report_failure(erase, "down", Int.max_value() - 9) fails :retry_time_too_large
  expect registry.pending_cleanups() == [erase] and registry.failures().is_empty()

  now = each(Int.max_value() - 10, Int.min_value())
  registry.report_failure(erase, "down", now)
  expect outlooks(registry) == [:retry_at(now + 10)]
}

test "a success releases a waiting or parked cleanup, whatever attempt it names" {
  var registry = Registry.new()
  erase = start_cleanup(edit registry, "file", "erase")
  registry.report_failure(erase, "down", 0, is_permanent: each(false, true))
  expect summary(registry.finish(Cleanup { ..erase, attempt: each(0, 1, 7) })) == "remove file"
  expect registry.failures().is_empty()
}

// A new case of Problem would stop this from compiling, along with any caller's own such match.
test "a caller with no retries still matches every problem" (problem: Problem) {
  match problem {
    :name_taken(_) | :unknown(_) | :being_deleted(_) | :other_mode(_, _) => {}
    :removed(_) | :not_due(_) | :cycle(_) | :out_of_ids | :protected(_) => {}
  }

  expect "{problem}".lines().size == 1
}
