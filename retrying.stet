// Takes reports of failed cleanups, and hands those cleanups out again.

part of deletion

// What a caller is told of an unfinished cleanup's latest failure. It's worked out from the
// cleanup's Setback each time that it's asked for.
pub data Failure {
  cleanup: Cleanup,  // This has the attempt that failed.
  reason: Text,
  outlook: Outlook,
}

pub type Outlook =
  | retry_at(Int)
  | held_back     // It keeps its retry time, but its resource is blocked by a child.
  | parked        // It isn't retried until it's resumed.
  | running(Int)  // This attempt has been handed out since.

// Reports that an attempt failed at the time `now`, in seconds. The hold stays, and the cleanup
// waits for a retry or is parked. Reporting it again does nothing.
//
// An attempt is running until it's reported, so this is also how to time out one whose worker may
// have died. That doesn't stop the worker, which may outlast the resource.
pub fn Registry.report_failure(
  edit self,
  cleanup: Cleanup,
  reason: Str,
  now: Int,
  is_permanent: Bool = false,
) fails Problem | RetryProblem {
  spec target = cleanup.resource.id
  spec is_news = (old @graph).was_handed_out(cleanup) and (old @graph).is_running_attempt(cleanup)
  spec next_count = (old @graph).next_count(target, cleanup.hold)
  spec parks = is_permanent or next_count >= (old @policy).limit
  spec retry_time = now + (old @policy).wait(next_count)

  claim succeeds
    == if is_news {
      cleanup.attempt < Int.max_value() and (parks or retry_time <= Int.max_value())
    } else if (old @graph).has_hold(target, cleanup.hold) {
      (old @graph).was_handed_out(cleanup)
    } else {
      1 <= target.number <= @last_number
    }

  claim if succeeds and is_news {
    @graph.setback(target, cleanup.hold) is some(setback)
      and setback.attempt == cleanup.attempt
      and setback.reason == reason
      and setback.count == next_count
      and if parks {
        setback.state == :parked
      } else {
        setback.state is :waiting(time) and time == retry_time and time > now
      }
  } else {
    identical(self, old self)
  }

  claim identical(@graph.nodes, old @graph.nodes)
  claim same_setbacks_except(old @graph, @graph, target, cleanup.hold)

  if not @check_report(cleanup) { return }

  id = cleanup.resource.id
  earlier = @graph.schedule.get(id, cleanup.hold)
  if 1 <= cleanup.attempt <= (earlier?.attempt else 0) { return }
  if @graph.schedule.running_attempt(id, cleanup.hold) != cleanup.attempt {
    fail Problem.not_due(cleanup)
  }

  if cleanup.attempt == Int.max_value() { fail RetryProblem.out_of_attempts }

  count = (earlier?.count else 0) + 1
  state = @policy.state_after(count, now, is_permanent)
  @graph.record_setback(id, cleanup.hold, Setback {
    attempt: cleanup.attempt,
    reason,
    count,
    state,
  })
}

// Hands out the next attempts of up to `maximum` waiting cleanups whose time has come: earliest
// retry time first, then oldest resource, then hold name. It skips those that are held back.
pub fn Registry.take_retries(edit self, now: Int, maximum: Int) -> List<Cleanup> {
  claim result.size <= max(maximum, 0) and @graph.are_due(result)
  claim every retry in result { (old @graph).may_retry(retry, now) }
  claim identical(@graph.nodes, old @graph.nodes) and starts_just(old @graph, @graph, result)
  claim (old @graph).are_in_order(result)

  // A retry is only left if it's early or there was no room, and it goes after all that were taken.
  claim every id: Id, hold: Text, time: Int {
    if @graph.retries_at(id, hold, time) {
      (time > now or result.size >= maximum)
        and every retry in result { (old @graph).goes_before(retry, time, id, hold) }
    }
  }

  var retries = List<Cleanup>()
  while retries.size < maximum and @graph.first_retry() is some(next) and next.time <= now {
    invariant retries.size <= max(maximum, 0) and @graph.is_consistent()
    invariant retries.all_distinct(retry => (retry.resource, retry.hold))
    invariant every retry in retries { (old @graph).may_retry(retry, now) }
    invariant identical(@graph.nodes, old @graph.nodes) and starts_just(old @graph, @graph, retries)
    invariant (old @graph).are_in_order(retries)
    invariant every id: Id, hold: Text, time: Int {
      if @graph.retries_at(id, hold, time) {
        every retry in retries { (old @graph).goes_before(retry, time, id, hold) }
      }
    }

    retries.push(@graph.start_retry(next.id, next.hold))
  }

  retries
}

// Returns the earliest time at which `take_retries` has something to hand out.
pub fn Registry.next_retry_time(self) -> Int? {
  claim if result is some(time) {
    any id: Id, hold: Text { @graph.retries_at(id, hold, time) }
  }

  claim every id: Id, hold: Text, later: Int {
    if @graph.retries_at(id, hold, later) { result is some(time) and time <= later }
  }

  @graph.first_retry()?.time
}

// Makes each waiting or parked cleanup in a deletion's explanation wait for `now`, or for its own
// time if that's earlier, and clears its count of failures.
pub fn Registry.resume(edit self, id: Id, now: Int) fails Problem {
  claim succeeds == (1 <= id.number <= @last_number)
  claim identical(@graph.nodes, old @graph.nodes)
  claim if (old @graph).is_marked(id) {
    any ids: List<Id> {
      (old @graph).lists_blockers(id, ids) and resumes_just(old @graph, @graph, ids, now)
    }
  } else {
    identical(self, old self)
  }

  ids = @explain(id).blockers.map(blocker => blocker.resource.id)
  for at, other in ids {
    invariant @graph.is_consistent() and identical(@graph.nodes, old @graph.nodes)
    invariant resumes_just(old @graph, @graph, ids[..at], now)
    invariant if at == 0 { identical(self, old self) }

    @graph.resume(other, now)
  }
}

// Returns each unfinished cleanup that has ever failed, by oldest resource and then hold name.
pub fn Registry.failures(self) -> List<Failure> {
  claim every failure in result { @graph.has_failure(failure) }
  claim every id: Id, hold: Text {
    if @graph.setback(id, hold) is not none { names_failure(result, id, hold) }
  }

  @graph.schedule.keys().map(((id, hold)) => @graph.failure_of(id, hold))
}

fn Graph.record_setback(edit self, id: Id, hold: Str, take setback: Setback) {
  proved require @is_consistent() and @is_marked(id) and @is_due(id, hold)
  claim @is_consistent() and identical(@nodes, old @nodes)
  claim @setback(id, hold) == old setback and same_setbacks_except(old self, self, id, hold)

  @schedule.set(id, hold, setback)
  @update_held_back(id)
}

fn Graph.first_retry(self) -> Retry? {
  proved require @is_consistent()
  claim if result is some(first) { @retries_at(first.id, first.hold, first.time) }
  claim every id: Id, hold: Text, time: Int {
    if @retries_at(id, hold, time) {
      result is some(first) and is_in_order(first.time, first.id, first.hold, time, id, hold)
    }
  }

  proof nodes_know_if_blocked(self)
  @schedule.first()
}

fn Graph.start_retry(edit self, id: Id, hold: Str) -> Cleanup {
  proved require @is_consistent() and @setback(id, hold) is not none
  claim @is_consistent() and identical(@nodes, old @nodes)
  claim is_retried((old self).setback(id, hold), @setback(id, hold))
  claim same_setbacks_except(old self, self, id, hold)
  claim result.resource.id == id and @has_resource(result.resource) and result.hold == hold
  claim result.attempt == (old self).last_failed_attempt(id, hold) + 1

  setback = Setback { ..@existing_setback(id, hold), state: :running }
  attempt = setback.attempt + 1
  @schedule.set(id, hold, setback)
  Cleanup { resource: @resource(id), hold, attempt }
}

fn Graph.resume(edit self, id: Id, now: Int) {
  proved require @is_consistent()
  claim @is_consistent() and identical(@nodes, old @nodes)
  claim resumes_just(old self, self, [id], now)

  holds = @schedule.holds(id)
  for at, hold in holds {
    invariant @is_consistent() and identical(@nodes, old @nodes)
    invariant every other: Id, name: Text {
      if other == id and holds[..at].has(name) {
        is_resumed((old self).setback(other, name), @setback(other, name), now)
      } else {
        @setback(other, name) == (old self).setback(other, name)
      }
    }

    @schedule.set(id, hold, @existing_setback(id, hold).resumed(now))
  }
}

fn Graph.failures_of(self, id: Id) -> List<Failure> {
  proved require @is_consistent()
  claim @has_failures(id, result)

  @schedule.holds(id).map(hold => @failure_of(id, hold))
}

fn Graph.failure_of(self, id: Id, hold: Str) -> Failure {
  proved require @is_consistent()
  claim result.cleanup.resource.id == id and result.cleanup.hold == hold and @has_failure(result)

  setback = @existing_setback(id, hold)
  outlook: Outlook = match setback.state {
    :waiting(time) => if @is_blocked(id) { :held_back } else { :retry_at(time) }
    :parked => :parked
    :running => :running(setback.attempt + 1)
  }

  cleanup = Cleanup { resource: @resource(id), hold, attempt: setback.attempt }
  Failure { cleanup, reason: setback.reason, outlook }
}

fn Graph.existing_setback(self, id: Id, hold: Str) -> read Setback {
  @schedule.get(id, hold) else panic("the hold comes from the schedule")
}
