// Says how long a failed cleanup waits for its retry, and when to stop trying.

part of deletion

// The waits are in seconds.
pub data Policy {
  first_wait: Int = 10,
  longest_wait: Int = 600,
  limit: Int = 8,  // A cleanup is parked when its count of failures reaches this.
}

// Sets the policy for later reports. Cleanups that are already waiting or parked stay as they are.
pub fn Registry.set_policy(edit self, policy: Policy) fails RetryProblem {
  claim succeeds == (1 <= policy.first_wait <= policy.longest_wait and policy.limit >= 1)
  claim identical(self, if succeeds { Registry { ..old self, policy } } else { old self })

  if not policy.is_valid() { fail :invalid_policy(policy) }
  @policy = policy
}

fn Policy.is_valid(self) -> Bool { 1 <= @first_wait <= @longest_wait and @limit >= 1 }

// What becomes of a cleanup whose count of failures has just risen to `count`.
fn Policy.state_after(self, count: Int, now: Int, is_permanent: Bool) -> AttemptState
    fails RetryProblem {
  proved require @is_valid() and count >= 1
  claim if is_permanent or count >= @limit {
    succeeds and result == :parked
  } else {
    succeeds == (now + @wait(count) <= Int.max_value())
      and if succeeds { result is :waiting(time) and time == now + @wait(count) }
  }

  if is_permanent or count >= @limit { return :parked }
  :waiting(now.checked_add(@wait_after(count)) else fail :retry_time_too_large)
}

fn Policy.wait_after(self, count: Int) -> Int {
  proved require @is_valid() and count >= 1
  claim result == @wait(count)

  var wait = @first_wait
  for done in 1..count {
    // The wait hasn't been capped yet, and once it would be, so would every later one.
    invariant wait == doubled(@first_wait, done) and 1 <= wait <= @longest_wait

    proof doubling_grows(@first_wait, done + 1, count)
    if wait > @longest_wait - wait { return @longest_wait }
    wait *= 2
  }

  wait
}
