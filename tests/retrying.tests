import deletion { Cleanup, Policy, Registry }
import ./helpers { attempts, outlooks, start_cleanup, summary }

test "a retry is handed out once, when its time has come" {
  var registry = Registry.new()
  first = start_cleanup(edit registry, "file", "erase")
  registry.report_failure(first, "disk full", 100)
  expect registry.next_retry_time() == 110 and registry.take_retries(109, 100).is_empty()

  second = Cleanup { ..first, attempt: 2 }
  expect registry.take_retries(110, 100) == [second]
  expect registry.take_retries(110, 100).is_empty()

  registry.report_failure(first, "disk full", 111)
  expect registry.pending_cleanups() == [second] and outlooks(registry) == [:running(2)]
  expect registry.report_failure(Cleanup { ..first, attempt: 3 }, "down", 111) fails :not_due(_)

  registry.report_failure(second, "disk full", 115)
  expect registry.next_retry_time() == 135
  expect summary(registry.finish(first)) == "remove file"
  expect registry.next_retry_time() is none and registry.failures().is_empty()
}

test "the wait doubles up to the longest, until the limit parks the cleanup" {
  var registry = Registry.new(), now = 0
  var erase = start_cleanup(edit registry, "file", "erase")
  for time in [10, 30, 70, 150, 310, 630, 1230] {
    registry.report_failure(erase, "down", now)
    expect registry.next_retry_time() == time
    now = time
    erase = registry.take_retries(now, 100)[0]
  }

  registry.report_failure(erase, "down", now)
  expect erase.attempt == 8 and outlooks(registry) == [:parked]
  expect registry.next_retry_time() is none and registry.take_retries(1_000_000, 100).is_empty()
}

test "retries go by time, then oldest resource, then hold name" {
  var registry = Registry.new()
  a = registry.delete(registry.add("a", holds: ["x", "y"]), :foreground).cleanups
  registry.report_failure(start_cleanup(edit registry, "b", "x"), "down", 0)
  registry.report_failure(a[1], "down", 5)
  registry.report_failure(a[0], "down", 5)
  expect attempts(registry.failures().map(failure => failure.cleanup)) == "a/x 1, a/y 1, b/x 1"

  expect registry.take_retries(20, each(0, -1)).is_empty()
  expect attempts(registry.take_retries(20, 2)) == "b/x 2, a/x 2"
  expect registry.next_retry_time() == 15
  expect attempts(registry.take_retries(20, each(100, Int.max_value()))) == "a/y 2"
}

test "a change of policy affects only later reports" {
  var registry = Registry.new()
  registry.set_policy(Policy { first_wait: 1, longest_wait: 4, limit: 100 })
  var erase = start_cleanup(edit registry, "file", "erase")
  for count in 1..=99 {
    if count > 1 { erase = registry.take_retries(4, 100)[0] }
    registry.report_failure(erase, "down", 0)
    expect registry.next_retry_time() == if count <= 2 { count } else { 4 }
  }

  registry.set_policy(Policy { first_wait: 1, longest_wait: 4, limit: 2 })
  expect outlooks(registry) == [:retry_at(4)]
  erase = registry.take_retries(4, 100)[0]
  registry.report_failure(erase, "down", 0)
  expect erase.attempt == 100 and outlooks(registry) == [:parked]
}

test "a wait can double up to the largest Int" {
  var registry = Registry.new()
  registry.set_policy(Policy { first_wait: 1, longest_wait: Int.max_value(), limit: 100 })
  var erase = start_cleanup(edit registry, "file", "erase")
  for doublings in 0..70 {
    registry.report_failure(erase, "down", 0)
    expect registry.next_retry_time() == (Int(2).checked_pow(doublings) else Int.max_value())
    erase = registry.take_retries(Int.max_value(), 1)[0]
  }
}

test "an attempt whose worker has died runs until it's timed out, and is then retried" {
  var registry = Registry.new()
  erase = start_cleanup(edit registry, "file", "erase")
  registry.resume(erase.resource.id, 300)
  expect registry.take_retries(300, 100).is_empty() and registry.failures().is_empty()
  expect attempts(registry.pending_cleanups()) == "file/erase 1"

  registry.report_failure(erase, "timed out", 300)
  expect registry.pending_cleanups().is_empty() and registry.next_retry_time() == 310

  retries = registry.take_retries(310, 100)
  expect attempts(retries) == "file/erase 2"
  expect summary(registry.finish(retries[0])) == "remove file"
  expect summary(registry.finish(erase)) == ""
}

test "an attempt that outlives its resource can't report on a new one of the same name" {
  var registry = Registry.new()
  slow = start_cleanup(edit registry, "file", "erase")
  registry.report_failure(slow, "timed out", 300)
  _ = registry.finish(registry.take_retries(310, 100)[0])

  fresh = start_cleanup(edit registry, "file", "erase")
  registry.report_failure(slow, "disk full", 320)
  expect summary(registry.finish(slow)) == ""
  expect registry.pending_cleanups() == [fresh] and registry.failures().is_empty()
}
