// Takes reports of failed cleanups, and hands those cleanups out again.

part of deletion

// The latest failure of an unfinished cleanup.
pub data Failure {
  cleanup: Cleanup,  // This has the attempt that failed.
  reason: Text,
  outlook: Outlook,
}

pub type Outlook =
  | retry_at(Int)
  | held_back     // It keeps its retry time, but its resource is waiting for a blocking child.
  | parked        // It isn't retried until it's resumed.
  | running(Int)  // This attempt has been handed out since.

// Reports that an attempt failed at the time `now`, in seconds. The hold stays, and the cleanup
// waits for a retry or is parked. Reporting it again does nothing.
pub fn Registry.report_failure(
  edit self,
  cleanup: Cleanup,
  reason: Str,
  now: Int,
  is_permanent: Bool = false,
) fails Problem | RetryProblem {
  id = cleanup.resource.id
  @check_known(id)
  node = @graph.nodes.get(id) else return
  if not node.holds.has(cleanup.hold) { return }
  if not node.is_cleaning or node.name != cleanup.resource.name { fail Problem.not_due(cleanup) }

  latest = @graph.schedule.get(id, cleanup.hold)
  if 1 <= cleanup.attempt <= (latest?.attempt else 0) { return }
  if @graph.schedule.running_attempt(id, cleanup.hold) != cleanup.attempt {
    fail Problem.not_due(cleanup)
  }

  if cleanup.attempt == Int.max_value() { fail RetryProblem.out_of_attempts }

  count = (latest?.count else 0) + 1
  state = @policy.state_after(count, now, is_permanent)
  @graph.record_setback(id, cleanup.hold, Setback {
    attempt: cleanup.attempt,
    reason,
    count,
    state,
  })
}

// Hands out the next attempts of up to `maximum` waiting cleanups whose time has come: earliest
// retry time first, then oldest resource, then hold name. It skips those that are held back.
pub fn Registry.take_retries(edit self, now: Int, maximum: Int) -> List<Cleanup> {
  var retries = List<Cleanup>()
  while retries.size < maximum and @graph.schedule.first() is some(next) and next.time <= now {
    retries.push(@graph.start_retry(next.id, next.hold))
  }

  retries
}

// Returns the earliest time at which `take_retries` has something to hand out.
pub fn Registry.next_retry_time(self) -> Int? { @graph.schedule.first()?.time }

// Makes each waiting or parked cleanup in a deletion's explanation wait for `now`, or for its own
// time if that's earlier, and clears its count of failures.
pub fn Registry.resume(edit self, id: Id, now: Int) fails Problem {
  explanation = @explain(id)
  for blocker in explanation.blockers { @graph.resume(blocker.resource.id, now) }
}

// Returns each unfinished cleanup that has ever failed, by oldest resource and then hold name.
pub fn Registry.failures(self) -> List<Failure> {
  @graph.schedule.keys().map(((id, hold)) => @graph.failure(id, hold))
}

fn Graph.record_setback(edit self, id: Id, hold: Str, take setback: Setback) {
  @schedule.set(id, hold, setback)
  @update_held_back(id)
}

fn Graph.start_retry(edit self, id: Id, hold: Str) -> Cleanup {
  setback = Setback { ..@setback(id, hold), state: :running }
  attempt = setback.attempt + 1
  @schedule.set(id, hold, setback)
  Cleanup { resource: @resource(id), hold, attempt }
}

fn Graph.resume(edit self, id: Id, now: Int) {
  holds = @schedule.holds(id)
  for hold in holds { @schedule.set(id, hold, @setback(id, hold).resumed(now)) }
}

fn Graph.failures(self, id: Id) -> List<Failure> {
  @schedule.holds(id).map(hold => @failure(id, hold))
}

fn Graph.failure(self, id: Id, hold: Str) -> Failure {
  setback = @setback(id, hold)
  outlook: Outlook = match setback.state {
    :waiting(time) => if @is_waiting(id) { :held_back } else { :retry_at(time) }
    :parked => :parked
    :running => :running(setback.attempt + 1)
  }

  cleanup = Cleanup { resource: @resource(id), hold, attempt: setback.attempt }
  Failure { cleanup, reason: setback.reason, outlook }
}

fn Graph.setback(self, id: Id, hold: Str) -> read Setback {
  @schedule.get(id, hold) else panic("the hold comes from the schedule")
}
