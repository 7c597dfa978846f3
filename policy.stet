// Says how long a failed cleanup waits for its retry, and when to stop trying.

part of deletion

// The waits are in seconds.
pub data Policy {
  first_wait: Int = 10,
  longest_wait: Int = 600,
  limit: Int = 8,  // A cleanup is parked when its count of failures reaches this.
}

// Sets the policy for later reports. Cleanups that are already waiting or parked stay as they are.
pub fn Registry.set_policy(edit self, policy: Policy) fails RetryProblem {
  if not policy.is_valid() { fail :invalid_policy(policy) }
  @policy = policy
}

fn Policy.is_valid(self) -> Bool { 1 <= @first_wait <= @longest_wait and @limit >= 1 }
