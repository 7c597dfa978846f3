// Plays a history through a Registry and the model, and has them compared after each step.

import deletion { Cleanup, Id, Owner, Problem, Registry, Resource, Work }
import ./forms { Form }
import ./history_checks { Run }
import ./history_steps { Hold, Outcome, Step }
import ./model { Job, Link, Report, Thing }

pub fn play(steps: [Step]) {
  var run = Run { registry: Registry.new() }
  run.take_step(:add([:bill]))
  for step in steps { run.take_step(step) }
  for at in 0..run.resources.size { run.check_chain_sizes(at) }

  // Whatever has happened, running the cleanups that were handed out finishes every deletion.
  // Those that have failed come back by resuming and retrying.
  while run.registry.unfinished().first() is some(stuck) {
    if run.registry.pending_cleanups().is_empty() {
      run.take_step(:resume(u8(run.position(stuck)), 0))
      run.take_step(:take_retries(0, 255))
    }

    cleanup = run.registry.pending_cleanups()[0]
    hold = Hold.from_name(cleanup.hold) else panic("every hold is a Hold")
    run.take_step(:finish(u8(run.position(cleanup.resource)), hold))
  }

  expect run.registry.pending_cleanups().is_empty() and run.registry.failures().is_empty()
}

fn Run.take_step(edit self, step: Step) {
  before = copy @model
  var named: Int? = none
  work: Work? = some(@call_registry(step)) catch refusal {
    if refusal is Problem(:protected(resource)) { named = @position(resource) }
    none
  }

  is_allowed = @call_model(step)
  breach = match step {
    :delete(pick, _) | :link(pick, _) => @model.breach(@at(pick))
    else => none
  }

  if breach is not none { @model = before }
  expect (work is not none) == (is_allowed and breach is none) and named == breach
  @check_work(before, work else Work {})
  @check_state()
}

fn Run.call_registry(edit self, step: Step) -> Work {
  match step {
    :add(holds) => {
      name = "resource {@resources.size}"
      @resources.push(Resource { id: @registry.add(name, holds.map(hold => hold.name)), name })
    }
    :add_hold(pick, hold) => @registry.add_hold(@id(pick), hold.name)
    :drop_hold(pick, hold) => @registry.drop_hold(@id(pick), hold.name)
    :unlink(child, owner) => @registry.unlink(@id(child), @id(owner))
    :protect(pick) => @registry.protect(@id(pick))
    :unprotect(pick) => @registry.unprotect(@id(pick))
    :restart => for form in Form.all { @registry = form.reload(@registry) }
    :set_policy(policy) => @registry.set_policy(policy)
    :resume(pick, now) => @registry.resume(@id(pick), now)
    :take_retries(now, maximum) => @retries = @registry.take_retries(now, maximum)
    :report_failure(_, _, _) | :fail_running(_, _) => {
      report = @report(step) else return Work {}
      cleanup = @cleanup(Job { at: report.at, hold: report.hold, attempt: report.attempt })
      @registry.report_failure(cleanup, report.reason, report.now, report.is_permanent)
    }
    :delete(pick, mode) => return @registry.delete(@id(pick), mode)
    :link(child, picks) => {
      owners = picks.map(((pick, is_blocking)) => Owner { id: @id(pick), is_blocking })
      return @registry.link(@id(child), owners)
    }
    :finish(pick, hold) => {
      return @registry.finish(Cleanup { resource: @resources[@at(pick)], hold: hold.name })
    }
  }

  Work {}
}

fn Run.call_model(edit self, step: Step) -> Bool {
  match step {
    :add(holds) => @model.things.push(Thing { holds: Set.of(holds.map(hold => Text(hold.name))) })
    :add_hold(pick, _) | :drop_hold(pick, _) if not @model.is_live(@at(pick)) => return false
    :add_hold(pick, hold) => @model.things[@at(pick)].holds.add(hold.name)
    :drop_hold(pick, hold) => @model.things[@at(pick)].holds.swap_remove(hold.name)
    :unlink(child, owner) => return @model.unlink(@at(child), @at(owner))
    :protect(pick) => return @model.set_protection(@at(pick), true)
    :unprotect(pick) => return @model.set_protection(@at(pick), false)
    :restart => {}
    :set_policy(policy) => return @model.set_policy(policy)
    :resume(pick, now) => @model.resume(@at(pick), now)
    :take_retries(now, maximum) => {
      jobs = @model.take_retries(now, maximum)
      expect @retries == jobs.map(job => @cleanup(job))
    }
    :report_failure(_, _, _) | :fail_running(_, _) => {
      return @model.report_failure(@report(step) else return true)
    }
    :delete(pick, mode) => return @model.delete(@at(pick), mode)
    :finish(pick, hold) => return @model.finish(@at(pick), hold.name)
    :link(pick, picks) => {
      child = @at(pick)
      links = picks.map(((owner, is_blocking)) => Link { child, owner: @at(owner), is_blocking })
      return @model.link(child, links)
    }
  }

  true
}

// Returns the failure that a step reports, if any.
fn Run.report(self, step: Step) -> Report? {
  (job, outcome) = match step {
    :report_failure(pick, hold, given) =>
      (Job { at: @at(pick), hold: hold.name, attempt: given.attempt }, given)
    :fail_running(pick, given) => {
      running = @model.jobs.filter(job => job.phase == :running)
      if running.is_empty() { return none }
      (running[Int(pick) % running.size], given)
    }
    else => return none
  }

  Outcome { reason, now, is_permanent, .. } = outcome
  Report { at: job.at, hold: job.hold, attempt: job.attempt, reason, now, is_permanent }
}

fn Run.at(self, pick: u8) -> Int { Int(pick) % @resources.size }
fn Run.id(self, pick: u8) -> Id { @resources[@at(pick)].id }
