// Compares all that a caller can see of a Registry with the model.

import deletion { Blocker, Cleanup, Failure, Owner, Registry, Resource, Work }
import ./model { Job, Model }

// A registry and a model that have had the same calls. The model knows each resource by its
// position in `resources`.
pub data Run {
  registry: Registry,
  model: Model = Model {},
  resources: List<Resource> = [],
  retries: List<Cleanup> = [],  // What the registry last handed out again.
}

pub fn Run.position(self, resource: Resource) -> Int {
  @resources.find(resource) else panic("{resource.name} was never added")
}

pub fn Run.cleanup(self, job: Job) -> Cleanup {
  Cleanup { resource: @resources[job.at], hold: job.hold, attempt: job.attempt }
}

fn Run.failures(self, jobs: [Job]) -> List<Failure> {
  jobs.filter_map(job => {
    (attempt, reason) = try job.failure
    Failure { cleanup: Cleanup { ..@cleanup(job), attempt }, reason, outlook: @model.outlook(job) }
  })
}

// The work has to name each change exactly once, and put its removals in a safe order.
pub fn Run.check_work(self, before: Model, work: Work) {
  var marked = List<Int>(), removed = List<Int>(), cleanups = List<(Int, Text)>()
  for at, was in before.things {
    now = @model.things[at]
    if was.status == :live and now.status != :live { marked.push(at) }
    if was.status != :removed and now.status == :removed { removed.push(at) }
    if now.is_cleaning and not was.is_cleaning {
      for hold in now.holds.keys().sorted() { cleanups.push((at, hold)) }
    }
  }

  removals = work.removals.map(resource => @position(resource))
  expect work.marked.map(resource => @position(resource)).sorted() == marked
  expect removals.sorted() == removed
  expect work.cleanups.map(each => (@position(each.resource), each.hold)).sorted() == cleanups
  expect work.cleanups.all(cleanup => cleanup.attempt == 1)

  // These include those that began and ended within this call.
  for (owner, child) in @model.blockings {
    turn = removals.find(owner) else continue
    expect before.things[child].status == :removed or removals[..turn].has(child)
  }
}

pub fn Run.check_state(self) {
  var unfinished = List<Resource>()
  for at, thing in @model.things {
    resource = @resources[at]
    holds = thing.holds.keys().sorted()
    expect @registry.status(resource.id) == thing.status
    expect @registry.holds(resource.id) == holds
    expect @registry.is_protected(resource.id) == thing.is_protected
    expect (@registry.find(resource.name) == resource.id) == (thing.status != :removed)
    @check_links(at)

    if @model.is_marked(at) {
      unfinished.push(resource)
      @check_explanation(at)
    }
  }

  pending = @model.jobs.filter(job => job.phase == :running).map(job => @cleanup(job))
  expect @registry.pending_cleanups() == pending and @registry.unfinished() == unfinished
  expect @registry.failures() == @failures(@model.jobs) and @registry.policy == @model.policy
  expect @registry.next_retry_time() == @model.retry_order().first()?.time
}

fn Run.check_links(self, at: Int) {
  up = @model.links.filter(link => link.child == at).sorted_by(link => link.owner)
  down = @model.links.filter(link => link.owner == at).sorted_by(link => link.child)
  expect @registry.children(@resources[at].id) == down.map(link => @resources[link.child])
  expect @registry.owners(@resources[at].id)
    == up.map(link => Owner { id: @resources[link.owner].id, is_blocking: link.is_blocking })
}

fn Run.check_explanation(self, at: Int) {
  why = @registry.explain(@resources[at].id)
  listed = why.blockers.map(blocker => @position(blocker.resource))
  expect listed[0] == at and Set.of(listed).size == listed.size
  expect why.blockers.any(blocker => not blocker.running.is_empty())

  for turn, blocker in why.blockers {
    thing = @model.things[listed[turn]]
    children = @model.blocked_by(listed[turn])
    expect blocker.children == children.map(child => @resources[child])
    expect children.all(child => listed.has(child))
    expect blocker.running + blocker.queued == thing.holds.keys().sorted()
    expect (if thing.is_cleaning { blocker.queued } else { blocker.running }).is_empty()
    expect blocker.failures == @failures(@model.jobs.filter(job => job.at == listed[turn]))

    chain = why.chain_to(blocker).map(resource => @position(resource))
    expect chain.first() == at and chain.last() == listed[turn]
    for i in 1..chain.size { expect @model.blocked_by(chain[i - 1]).has(chain[i]) }
  }
}

// There's a chain to just what's waited for, it's a shortest one, and the nearest are listed first.
pub fn Run.check_chain_sizes(self, at: Int) {
  why = @registry.explain(@resources[at].id)
  expect why.blockers.map(blocker => why.chain_to(blocker).size).is_sorted()
  for other, resource in @resources {
    blocker = Blocker { resource, running: [], queued: [], children: [] }
    expect why.chain_to(blocker).size == @model.chain_size(at, other)
  }
}
