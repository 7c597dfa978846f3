// What becomes of a cleanup that fails: its wait, its retries, and what a caller is told.

part of deletion

// --- Setbacks and attempts ---

spec fn Graph.setback(self, id: Id, hold: Str) -> Setback? { @schedule.setback(id, hold) }

// Only a due cleanup has a setback, and the schedule knows whether its resource is blocked.
spec fn Graph.is_scheduled(self) -> Bool {
  every id: Id, hold: Text {
    if @setback(id, hold) is not none {
      @is_due(id, hold) and @is_marked(id) and @schedule.is_held_back(id) == @nodes[id].is_blocked()
    }
  }
}

// The number of the last attempt that was reported as failed, or 0 if none was.
spec fn Graph.last_failed_attempt(self, id: Id, hold: Str) -> Int {
  if @setback(id, hold) is some(setback) { setback.attempt } else { 0 }
}

// The number of the last attempt at a due cleanup that was handed out.
spec fn Graph.last_attempt(self, id: Id, hold: Str) -> Int {
  @last_failed_attempt(id, hold) + if @is_running(id, hold) { 1 } else { 0 }
}

spec fn Graph.is_running(self, id: Id, hold: Str) -> Bool {
  @is_due(id, hold) and if @setback(id, hold) is some(setback) { setback.state == :running }
}

spec fn Graph.is_running_attempt(self, cleanup: Cleanup) -> Bool {
  @is_running(cleanup.resource.id, cleanup.hold)
    and cleanup.attempt == @last_attempt(cleanup.resource.id, cleanup.hold)
}

spec fn Graph.was_handed_out(self, cleanup: Cleanup) -> Bool {
  @has_resource(cleanup.resource)
    and @is_due(cleanup.resource.id, cleanup.hold)
    and 1 <= cleanup.attempt <= @last_attempt(cleanup.resource.id, cleanup.hold)
}

// What a cleanup's count of failures would be after one more.
spec fn Graph.next_count(self, id: Id, hold: Str) -> Int {
  if @setback(id, hold) is some(setback) { setback.count + 1 } else { 1 }
}

// --- The wait ---

spec fn Policy.wait(self, count: Int) -> Int { min(doubled(@first_wait, count), @longest_wait) }

// The first wait, doubled for each further failure, with no upper limit.
spec fn doubled(first_wait: Int, count: Int) -> Int {
  claim if first_wait >= 0 { result >= first_wait }

  if count <= 1 { first_wait } else { 2 * doubled(first_wait, count - 1) }
}

proof fn doubling_grows(first_wait: Int, fewer: Int, more: Int) {
  require first_wait >= 0 and fewer <= more
  claim doubled(first_wait, fewer) <= doubled(first_wait, more)
  decreases more - fewer

  if fewer < more { doubling_grows(first_wait, fewer, more - 1) }
}

// --- Handing out retries ---

// Whether a cleanup is waiting for this time, and its resource isn't blocked.
spec fn Graph.retries_at(self, id: Id, hold: Str, time: Int) -> Bool {
  @setback(id, hold) is some(setback)
    and setback.state == :waiting(time)
    and not @is_blocked_by_any(id)
}

// A waiting cleanup's retry time.
spec fn Graph.time_of(self, cleanup: Cleanup) -> Int {
  setback = @setback(cleanup.resource.id, cleanup.hold) else return 0
  if setback.state is :waiting(time) { time } else { 0 }
}

// This is the attempt after one that failed, its time has come, and it isn't held back.
spec fn Graph.may_retry(self, retry: Cleanup, now: Int) -> Bool {
  @has_resource(retry.resource)
    and @is_due(retry.resource.id, retry.hold)
    and @retries_at(retry.resource.id, retry.hold, @time_of(retry))
    and @time_of(retry) <= now
    and retry.attempt == @last_failed_attempt(retry.resource.id, retry.hold) + 1
}

// Whether the first of two retries goes before the second, or is the same one.
spec fn is_in_order(time: Int, id: Id, hold: Str, later: Int, other: Id, name: Str) -> Bool {
  time < later or (time == later and (id.number < other.number or (id == other and hold <= name)))
}

// Whether a waiting cleanup's retry goes before this other one, or is the same.
spec fn Graph.goes_before(self, cleanup: Cleanup, time: Int, id: Id, hold: Str) -> Bool {
  is_in_order(@time_of(cleanup), cleanup.resource.id, cleanup.hold, time, id, hold)
}

spec fn Graph.are_in_order(self, retries: [Cleanup]) -> Bool {
  every at, later in retries {
    every earlier in 0..at {
      @goes_before(retries[earlier], @time_of(later), later.resource.id, later.hold)
    }
  }
}

spec fn is_retried(before: Setback?, after: Setback?) -> Bool {
  before is some(setback) and after == Setback { ..setback, state: :running }
}

// Just these cleanups have been set running, and the rest of each setback is as it was.
spec fn starts_just(before: Graph, after: Graph, retries: [Cleanup]) -> Bool {
  every id: Id, hold: Text {
    if names_hold(retries, id, hold) {
      is_retried(before.setback(id, hold), after.setback(id, hold))
    } else {
      after.setback(id, hold) == before.setback(id, hold)
    }
  }
}

// --- Resuming ---

spec fn is_resumed(before: Setback?, after: Setback?, now: Int) -> Bool {
  setback = before else return after is none
  match setback.state {
    :running => after == setback
    :parked => after == Setback { ..setback, count: 0, state: :waiting(now) }
    :waiting(time) => after == Setback { ..setback, count: 0, state: :waiting(min(time, now)) }
  }
}

// Every cleanup of these resources has been resumed, and no other has changed.
spec fn resumes_just(before: Graph, after: Graph, ids: [Id], now: Int) -> Bool {
  every id: Id, hold: Text {
    if ids.has(id) {
      is_resumed(before.setback(id, hold), after.setback(id, hold), now)
    } else {
      after.setback(id, hold) == before.setback(id, hold)
    }
  }
}

// --- The failures that a caller is told of ---

// This is a cleanup's latest failure, with what has become of it.
spec fn Graph.has_failure(self, failure: Failure) -> Bool {
  id = failure.cleanup.resource.id
  setback = @setback(id, failure.cleanup.hold) else return false
  @has_resource(failure.cleanup.resource)
    and failure.cleanup.attempt == setback.attempt
    and failure.reason == setback.reason
    and match failure.outlook {
      :retry_at(time) => setback.state == :waiting(time) and not @is_blocked_by_any(id)
      :held_back => setback.state is :waiting(_) and @is_blocked_by_any(id)
      :parked => setback.state == :parked
      :running(attempt) => setback.state == :running and attempt == setback.attempt + 1
    }
}

// These are the latest failures of all of one resource's cleanups.
spec fn Graph.has_failures(self, id: Id, failures: [Failure]) -> Bool {
  (every failure in failures { failure.cleanup.resource.id == id and @has_failure(failure) })
    and every hold: Text {
      if @setback(id, hold) is not none { names_failure(failures, id, hold) }
    }
}

spec fn names_failure(failures: [Failure], id: Id, hold: Str) -> Bool {
  any failure in failures {
    failure.cleanup.resource.id == id and failure.cleanup.hold == hold
  }
}
