// Runs whole histories through a Registry and the model, and compares all that a caller can see.

import deletion {
  Blocker, Cleanup, Failure, Id, Mode, Owner, Policy, Problem, Registry, Resource, Work,
}
import random
import /test/support/forms { Form }
import ./model { Job, Link, Model, Report, Thing }

type Hold = erase | bill

// A number picks one of the resources that have been added so far, even one that has been removed.
type Step =
  | add(List<Hold>)
  | add_hold(u8, Hold)
  | drop_hold(u8, Hold)
  | link(u8, List<(u8, Bool)>)
  | unlink(u8, u8)
  | delete(u8, Mode)
  | finish(u8, Hold)
  | restart
  | set_policy(Policy)
  | report_failure(u8, Hold, Outcome)
  | fail_running(u8, Outcome)  // The number picks a pending cleanup, and sets the attempt.
  | take_retries(Int, u8)
  | resume(u8, Int)
  | protect(u8)
  | unprotect(u8)

type Outcome { attempt: i8, reason: Text, now: Int, is_permanent: Bool }

type Run {
  registry: Registry,
  model: Model = Model {},
  resources: List<Resource> = [],
  retries: List<Cleanup> = [],  // What the registry last handed out again.
}

test "any history agrees with the model" (steps: List<Step>) { play(steps) }

// Generated steps seldom build much before they delete it, so these start from a tangle of links.
test "histories of tangled resources agree with the model" {
  for seed in 0..400 { play(tangled_history(u64(seed))) }
}

// `stet test --for` keeps drawing new seeds for this one.
test "any tangled history agrees with the model" (seed: u64) { play(tangled_history(seed)) }

// Few of those add several resources to a foreground deletion and remove them in the same call.
test "a tangle that joins a foreground deletion agrees with the model" {
  (project, team, folder) = (u8(0), u8(1), u8(2))
  for seed in 0..100 {
    var rng = random.new(u64(seed)), steps: List<Step> = [:add([]), :add([])]
    for at in 3..9 {
      steps.push(:add(Hold.all.filter(_ => rng.below(8) == 0)))
      owners = random_owners(edit rng, at - folder).map(owner => (folder + owner.0, owner.1))
      steps.push(:link(u8(at), owners))
    }

    joiner = folder + u8(rng.below(3))
    to_project = Step.link(joiner, [(project, rng.below(2) == 0)])
    start = Step.delete(project, :foreground)
    play(steps + [start, :link(folder, [(project, rng.below(2) == 0)])])
    for target in [team, folder, joiner] {
      play(steps + [:link(folder, [(team, true)]), to_project, start, :delete(target, :background)])
    }
  }
}

// In these, cleanups mostly fail, so they build up counts and are held back by late children.
test "troubled histories agree with the model" {
  for seed in 0..100 { play(troubled_history(u64(seed))) }
}

test "any troubled history agrees with the model" (seed: u64) { play(troubled_history(seed)) }

// In these, deletions and late links keep running into protected resources.
test "protected histories agree with the model" {
  for seed in 0..400 { play(protected_history(u64(seed))) }
}

test "any protected history agrees with the model" (seed: u64) { play(protected_history(seed)) }

fn protected_history(seed: u64) -> List<Step> {
  var rng = random.new(seed), steps = List<Step>()
  for step in tangled_history(u64(rng.below(1 << 32))) {
    steps.push(step)
    if rng.below(4) == 0 { steps.push(:protect(u8(rng.below(256)))) }
    if rng.below(4) == 0 { steps.push(:unprotect(u8(rng.below(256)))) }
  }

  steps
}

fn troubled_history(seed: u64) -> List<Step> {
  var rng = random.new(seed), steps = List<Step>()
  for at in 1..6 {
    steps.push(:add(Hold.all.filter(_ => rng.below(4) > 0)))
    steps.push(:link(u8(at), random_owners(edit rng, at)))
  }

  steps.push(:delete(u8(rng.below(3)), Mode.all[rng.below(2)]))
  for _ in 0..80 {
    steps.push(if rng.below(3) == 0 { random_step(edit rng) } else { random_retry_step(edit rng) })
  }

  steps
}

// The times are close together, so that there are ties, and they often go backwards.
fn random_retry_step(edit rng: random.Rng) -> Step {
  pick = u8(rng.below(256))
  now = 5 * rng.below(8) - 10
  outcome = Outcome {
    attempt: i8(rng.below(4)),
    reason: "reason {pick}",
    now,
    is_permanent: rng.below(8) == 0,
  }

  match rng.below(16) {
    0 => :set_policy(Policy {
      first_wait: 5 * rng.below(3),
      longest_wait: 5 * rng.below(8),
      limit: rng.below(5),
    })
    1 | 2 => :report_failure(pick, Hold.all[rng.below(2)], outcome)
    3..=9 => :fail_running(pick, outcome)
    10 => :resume(pick, now)
    else => :take_retries(now + 15, u8(rng.below(4)))
  }
}

fn tangled_history(seed: u64) -> List<Step> {
  var rng = random.new(seed), steps = List<Step>()
  for at in 1..10 {
    steps.push(:add(Hold.all.filter(_ => rng.below(2) == 0)))
    steps.push(:link(u8(at), random_owners(edit rng, at)))
  }

  for _ in 0..30 { steps.push(random_step(edit rng)) }
  steps
}

fn random_owners(edit rng: random.Rng, below: Int) -> List<(u8, Bool)> {
  List.filled_by(1 + rng.below(2), _ => (u8(rng.below(below)), rng.below(4) > 0))
}

fn random_step(edit rng: random.Rng) -> Step {
  pick = u8(rng.below(256))
  hold = Hold.all[rng.below(2)]
  match rng.below(17) {
    0 | 1 => :add([hold])
    2 => :add_hold(pick, hold)
    3 => :drop_hold(pick, hold)
    4..=7 => :link(pick, random_owners(edit rng, 256))
    8 => :unlink(pick, u8(rng.below(256)))
    9..=11 => :delete(pick, Mode.all[rng.below(3)])
    12 => :restart
    else => :finish(pick, hold)
  }
}

fn play(steps: [Step]) {
  var run = Run { registry: Registry.new() }
  run.take_step(:add([:bill]))
  for step in steps { run.take_step(step) }
  for at in 0..run.resources.size { run.check_chain_sizes(at) }

  // Whatever has happened, running the cleanups that were handed out finishes every deletion.
  // Those that have failed come back by resuming and retrying.
  while run.registry.unfinished().first() is some(stuck) {
    if run.registry.pending_cleanups().is_empty() {
      run.take_step(:resume(u8(run.position(stuck)), 0))
      run.take_step(:take_retries(0, 255))
    }

    cleanup = run.registry.pending_cleanups()[0]
    hold = Hold.from_name(cleanup.hold) else panic("every hold is a Hold")
    run.take_step(:finish(u8(run.position(cleanup.resource)), hold))
  }

  expect run.registry.pending_cleanups().is_empty() and run.registry.failures().is_empty()
}

fn Run.at(self, pick: u8) -> Int { Int(pick) % @resources.size }
fn Run.id(self, pick: u8) -> Id { @resources[@at(pick)].id }

fn Run.position(self, resource: Resource) -> Int {
  @resources.find(resource) else panic("{resource.name} was never added")
}

fn Run.cleanup(self, job: Job) -> Cleanup {
  Cleanup { resource: @resources[job.at], hold: job.hold, attempt: job.attempt }
}

fn Run.failures(self, jobs: [Job]) -> List<Failure> {
  jobs.filter_map(job => {
    (attempt, reason) = try job.failure
    Failure { cleanup: Cleanup { ..@cleanup(job), attempt }, reason, outlook: @model.outlook(job) }
  })
}

// Returns the failure that a step reports, if any.
fn Run.report(self, step: Step) -> Report? {
  (job, outcome) = match step {
    :report_failure(pick, hold, given) =>
      (Job { at: @at(pick), hold: hold.name, attempt: given.attempt }, given)
    :fail_running(pick, given) => {
      running = @model.jobs.filter(job => job.phase == :running)
      if running.is_empty() { return none }
      (running[Int(pick) % running.size], given)
    }
    else => return none
  }

  Outcome { reason, now, is_permanent, .. } = outcome
  Report { at: job.at, hold: job.hold, attempt: job.attempt, reason, now, is_permanent }
}

fn Run.take_step(edit self, step: Step) {
  before = copy @model
  var named: Int? = none
  work: Work? = some(@call_registry(step)) catch refusal {
    if refusal is Problem(:protected(resource)) { named = @position(resource) }
    none
  }

  is_allowed = @call_model(step)
  breach = match step {
    :delete(pick, _) | :link(pick, _) => @model.breach(@at(pick))
    else => none
  }

  if breach is not none { @model = before }
  expect (work is not none) == (is_allowed and breach is none) and named == breach
  @check_work(before, work else Work {})
  @check_state()
}

fn Run.call_registry(edit self, step: Step) -> Work {
  match step {
    :add(holds) => {
      name = "resource {@resources.size}"
      @resources.push(Resource { id: @registry.add(name, holds.map(hold => hold.name)), name })
    }
    :add_hold(pick, hold) => @registry.add_hold(@id(pick), hold.name)
    :drop_hold(pick, hold) => @registry.drop_hold(@id(pick), hold.name)
    :unlink(child, owner) => @registry.unlink(@id(child), @id(owner))
    :protect(pick) => @registry.protect(@id(pick))
    :unprotect(pick) => @registry.unprotect(@id(pick))
    :restart => for form in Form.all { @registry = form.reload(@registry) }
    :set_policy(policy) => @registry.set_policy(policy)
    :resume(pick, now) => @registry.resume(@id(pick), now)
    :take_retries(now, maximum) => @retries = @registry.take_retries(now, maximum)
    :report_failure(_, _, _) | :fail_running(_, _) => {
      report = @report(step) else return Work {}
      cleanup = @cleanup(Job { at: report.at, hold: report.hold, attempt: report.attempt })
      @registry.report_failure(cleanup, report.reason, report.now, report.is_permanent)
    }
    :delete(pick, mode) => return @registry.delete(@id(pick), mode)
    :link(child, picks) => {
      owners = picks.map(((pick, is_blocking)) => Owner { id: @id(pick), is_blocking })
      return @registry.link(@id(child), owners)
    }
    :finish(pick, hold) => {
      return @registry.finish(Cleanup { resource: @resources[@at(pick)], hold: hold.name })
    }
  }

  Work {}
}

fn Run.call_model(edit self, step: Step) -> Bool {
  match step {
    :add(holds) => @model.things.push(Thing { holds: Set.of(holds.map(hold => Text(hold.name))) })
    :add_hold(pick, _) | :drop_hold(pick, _) if not @model.is_live(@at(pick)) => return false
    :add_hold(pick, hold) => @model.things[@at(pick)].holds.add(hold.name)
    :drop_hold(pick, hold) => @model.things[@at(pick)].holds.swap_remove(hold.name)
    :unlink(child, owner) => return @model.unlink(@at(child), @at(owner))
    :protect(pick) => return @model.set_protection(@at(pick), true)
    :unprotect(pick) => return @model.set_protection(@at(pick), false)
    :restart => {}
    :set_policy(policy) => return @model.set_policy(policy)
    :resume(pick, now) => @model.resume(@at(pick), now)
    :take_retries(now, maximum) => {
      jobs = @model.take_retries(now, maximum)
      expect @retries == jobs.map(job => @cleanup(job))
    }
    :report_failure(_, _, _) | :fail_running(_, _) => {
      return @model.report_failure(@report(step) else return true)
    }
    :delete(pick, mode) => return @model.delete(@at(pick), mode)
    :finish(pick, hold) => return @model.finish(@at(pick), hold.name)
    :link(pick, picks) => {
      child = @at(pick)
      links = picks.map(((owner, is_blocking)) => Link { child, owner: @at(owner), is_blocking })
      return @model.link(child, links)
    }
  }

  true
}

// The work has to name each change exactly once, and put its removals in a safe order.
fn Run.check_work(self, before: Model, work: Work) {
  var marked = List<Int>(), removed = List<Int>(), cleanups = List<(Int, Text)>()
  for at, was in before.things {
    now = @model.things[at]
    if was.status == :live and now.status != :live { marked.push(at) }
    if was.status != :removed and now.status == :removed { removed.push(at) }
    if now.is_cleaning and not was.is_cleaning {
      for hold in now.holds.keys().sorted() { cleanups.push((at, hold)) }
    }
  }

  removals = work.removals.map(resource => @position(resource))
  expect work.marked.map(resource => @position(resource)).sorted() == marked
  expect removals.sorted() == removed
  expect work.cleanups.map(each => (@position(each.resource), each.hold)).sorted() == cleanups
  expect work.cleanups.all(cleanup => cleanup.attempt == 1)

  // These include the waits that began and ended within this call.
  for (owner, child) in @model.waits {
    turn = removals.find(owner) else continue
    expect before.things[child].status == :removed or removals[..turn].has(child)
  }
}

fn Run.check_state(self) {
  var unfinished = List<Resource>()
  for at, thing in @model.things {
    resource = @resources[at]
    holds = thing.holds.keys().sorted()
    expect @registry.status(resource.id) == thing.status
    expect @registry.holds(resource.id) == holds
    expect @registry.is_protected(resource.id) == thing.is_protected
    expect (@registry.find(resource.name) == resource.id) == (thing.status != :removed)
    @check_links(at)

    if @model.is_marked(at) {
      unfinished.push(resource)
      @check_explanation(at)
    }
  }

  pending = @model.jobs.filter(job => job.phase == :running).map(job => @cleanup(job))
  expect @registry.pending_cleanups() == pending and @registry.unfinished() == unfinished
  expect @registry.failures() == @failures(@model.jobs) and @registry.policy == @model.policy
  expect @registry.next_retry_time() == @model.retry_order().first()?.time
}

fn Run.check_links(self, at: Int) {
  up = @model.links.filter(link => link.child == at).sorted_by(link => link.owner)
  down = @model.links.filter(link => link.owner == at).sorted_by(link => link.child)
  expect @registry.children(@resources[at].id) == down.map(link => @resources[link.child])
  expect @registry.owners(@resources[at].id)
    == up.map(link => Owner { id: @resources[link.owner].id, is_blocking: link.is_blocking })
}

fn Run.check_explanation(self, at: Int) {
  why = @registry.explain(@resources[at].id)
  listed = why.blockers.map(blocker => @position(blocker.resource))
  expect listed[0] == at and Set.of(listed).size == listed.size
  expect why.blockers.any(blocker => not blocker.running.is_empty())

  for turn, blocker in why.blockers {
    thing = @model.things[listed[turn]]
    children = @model.waits_for(listed[turn])
    expect blocker.children == children.map(child => @resources[child])
    expect children.all(child => listed.has(child))
    expect blocker.running + blocker.queued == thing.holds.keys().sorted()
    expect (if thing.is_cleaning { blocker.queued } else { blocker.running }).is_empty()
    expect blocker.failures == @failures(@model.jobs.filter(job => job.at == listed[turn]))

    chain = why.chain_to(blocker).map(resource => @position(resource))
    expect chain.first() == at and chain.last() == listed[turn]
    for i in 1..chain.size { expect @model.waits_for(chain[i - 1]).has(chain[i]) }
  }
}

// There's a chain to just what's waited for, it's a shortest one, and the nearest are listed first.
fn Run.check_chain_sizes(self, at: Int) {
  why = @registry.explain(@resources[at].id)
  expect why.blockers.map(blocker => why.chain_to(blocker).size).is_sorted()
  for other, resource in @resources {
    blocker = Blocker { resource, running: [], queued: [], children: [] }
    expect why.chain_to(blocker).size == @model.chain_size(at, other)
  }
}
