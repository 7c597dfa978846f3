// Runs whole histories through a Registry and the model, and compares all that a caller can see.
// They are drawn in history_steps.tests, played in history_player.tests, and checked in
// history_checks.tests.

import random
import ./history_player { play }
import ./history_steps {
  Hold, Step, protected_history, random_owners, tangled_history, troubled_history,
}

test "any history agrees with the model" (steps: List<Step>) { play(steps) }

// Generated steps seldom build much before they delete it, so these start from a tangle of links.
test "histories of tangled resources agree with the model" {
  for seed in 0..400 { play(tangled_history(u64(seed))) }
}

// `stet test --for` keeps drawing new seeds for this one.
test "any tangled history agrees with the model" (seed: u64) { play(tangled_history(seed)) }

// Few of those add several resources to a foreground deletion and remove them in the same call.
test "a tangle that joins a foreground deletion agrees with the model" {
  (project, team, folder) = (u8(0), u8(1), u8(2))
  for seed in 0..100 {
    var rng = random.new(u64(seed)), steps: List<Step> = [:add([]), :add([])]
    for at in 3..9 {
      steps.push(:add(Hold.all.filter(_ => rng.below(8) == 0)))
      owners = random_owners(edit rng, at - folder).map(owner => (folder + owner.0, owner.1))
      steps.push(:link(u8(at), owners))
    }

    joiner = folder + u8(rng.below(3))
    to_project = Step.link(joiner, [(project, rng.below(2) == 0)])
    start = Step.delete(project, :foreground)
    play(steps + [start, :link(folder, [(project, rng.below(2) == 0)])])
    for target in [team, folder, joiner] {
      play(steps + [:link(folder, [(team, true)]), to_project, start, :delete(target, :background)])
    }
  }
}

// In these, cleanups mostly fail, so they build up counts and are held back by late children.
test "troubled histories agree with the model" {
  for seed in 0..100 { play(troubled_history(u64(seed))) }
}

test "any troubled history agrees with the model" (seed: u64) { play(troubled_history(seed)) }

// In these, deletions and late links keep running into protected resources.
test "protected histories agree with the model" {
  for seed in 0..400 { play(protected_history(u64(seed))) }
}

test "any protected history agrees with the model" (seed: u64) { play(protected_history(seed)) }
