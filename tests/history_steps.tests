// The steps that a history is made of, and the ways to draw one from a seed.

import deletion { Mode, Policy }
import random

pub type Hold = erase | bill

// A number picks one of the resources that have been added so far, even one that has been removed.
pub type Step =
  | add(List<Hold>)
  | add_hold(u8, Hold)
  | drop_hold(u8, Hold)
  | link(u8, List<(u8, Bool)>)
  | unlink(u8, u8)
  | delete(u8, Mode)
  | finish(u8, Hold)
  | restart
  | set_policy(Policy)
  | report_failure(u8, Hold, Outcome)
  | fail_running(u8, Outcome)  // The number picks a pending cleanup, and sets the attempt.
  | take_retries(Int, u8)
  | resume(u8, Int)
  | protect(u8)
  | unprotect(u8)

pub data Outcome { attempt: i8, reason: Text, now: Int, is_permanent: Bool }

pub fn tangled_history(seed: u64) -> List<Step> {
  var rng = random.new(seed), steps = List<Step>()
  for at in 1..10 {
    steps.push(:add(Hold.all.filter(_ => rng.below(2) == 0)))
    steps.push(:link(u8(at), random_owners(edit rng, at)))
  }

  for _ in 0..30 { steps.push(random_step(edit rng)) }
  steps
}

pub fn protected_history(seed: u64) -> List<Step> {
  var rng = random.new(seed), steps = List<Step>()
  for step in tangled_history(u64(rng.below(1 << 32))) {
    steps.push(step)
    if rng.below(4) == 0 { steps.push(:protect(u8(rng.below(256)))) }
    if rng.below(4) == 0 { steps.push(:unprotect(u8(rng.below(256)))) }
  }

  steps
}

pub fn troubled_history(seed: u64) -> List<Step> {
  var rng = random.new(seed), steps = List<Step>()
  for at in 1..6 {
    steps.push(:add(Hold.all.filter(_ => rng.below(4) > 0)))
    steps.push(:link(u8(at), random_owners(edit rng, at)))
  }

  steps.push(:delete(u8(rng.below(3)), Mode.all[rng.below(2)]))
  for _ in 0..80 {
    steps.push(if rng.below(3) == 0 { random_step(edit rng) } else { random_retry_step(edit rng) })
  }

  steps
}

pub fn random_owners(edit rng: random.Rng, below: Int) -> List<(u8, Bool)> {
  List.filled_by(1 + rng.below(2), _ => (u8(rng.below(below)), rng.below(4) > 0))
}

fn random_step(edit rng: random.Rng) -> Step {
  pick = u8(rng.below(256))
  hold = Hold.all[rng.below(2)]
  match rng.below(17) {
    0 | 1 => :add([hold])
    2 => :add_hold(pick, hold)
    3 => :drop_hold(pick, hold)
    4..=7 => :link(pick, random_owners(edit rng, 256))
    8 => :unlink(pick, u8(rng.below(256)))
    9..=11 => :delete(pick, Mode.all[rng.below(3)])
    12 => :restart
    else => :finish(pick, hold)
  }
}

// The times are close together, so that there are ties, and they often go backwards.
fn random_retry_step(edit rng: random.Rng) -> Step {
  pick = u8(rng.below(256))
  now = 5 * rng.below(8) - 10
  outcome = Outcome {
    attempt: i8(rng.below(4)),
    reason: "reason {pick}",
    now,
    is_permanent: rng.below(8) == 0,
  }

  match rng.below(16) {
    0 => :set_policy(Policy {
      first_wait: 5 * rng.below(3),
      longest_wait: 5 * rng.below(8),
      limit: rng.below(5),
    })
    1 | 2 => :report_failure(pick, Hold.all[rng.below(2)], outcome)
    3..=9 => :fail_running(pick, outcome)
    10 => :resume(pick, now)
    else => :take_retries(now + 15, u8(rng.below(4)))
  }
}
