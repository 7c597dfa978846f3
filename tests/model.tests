// A slow, plain version of the rules, which shares no code with the package. It keeps one list of
// links, and applies each rule to every resource until nothing changes.

import deletion { Mode, Outlook, Policy, Status }

pub data Thing {
  status: Status = :live,
  holds: Set<Text>,
  is_cleaning: Bool = false,
  is_protected: Bool = false,
}

pub data Link { child: Int, owner: Int, is_blocking: Bool }

pub type Phase = running | waiting | parked

// A due cleanup.
pub data Job {
  at: Int,
  hold: Text,
  phase: Phase = :running,
  attempt: Int = 1,  // The latest that was handed out.
  count: Int = 0,
  time: Int = 0,
  failure: (Int, Text)? = none,  // The latest attempt that failed, and why.
}

// A resource is known by its position. The methods that return a Bool say if the call is accepted.
pub data Model {
  things: List<Thing> = [],
  links: List<Link> = [],
  blockings: Set<(Int, Int)> = Set(),  // Each owner that has ever been blocked, and by which child.
  jobs: List<Job> = [],                // By resource, and then hold.
  policy: Policy = Policy { first_wait: 10, longest_wait: 600, limit: 8 },
}

pub fn Model.is_live(self, at: Int) -> Bool { @things[at].status == :live }
pub fn Model.is_marked(self, at: Int) -> Bool { @things[at].status is :deleting(_) }
fn Model.is_in(self, at: Int, mode: Mode) -> Bool { @things[at].status == :deleting(mode) }

pub fn Model.has_live_owner(self, at: Int) -> Bool {
  @links.any(link => link.child == at and @is_live(link.owner))
}

pub fn Model.blocked_by(self, at: Int) -> List<Int> {
  if not @is_in(at, :foreground) { return [] }
  blocking = @links.filter(link => link.owner == at and link.is_blocking and @is_marked(link.child))
  blocking.map(link => link.child).sorted()
}

// How many resources are on a shortest chain of blockers between these two, or 0 if there's none.
pub fn Model.chain_size(self, top: Int, bottom: Int) -> Int {
  if not @is_marked(top) { return 0 }
  if top == bottom { return 1 }
  sizes = @blocked_by(top).map(child => @chain_size(child, bottom))
  sizes.filter(size => size > 0).min().map(size => size + 1) else 0
}

fn Model.owns(self, owner: Int, child: Int) -> Bool {
  owner == child or @links.any(link => link.child == child and @owns(owner, link.owner))
}

pub fn Model.link(edit self, child: Int, links: [Link]) -> Bool {
  if not @is_live(child) { return false }
  if links.any(link => @things[link.owner].status == :removed or @owns(child, link.owner)) {
    return false
  }

  var is_late = false
  for link in links {
    is_new = not @links.any(other => other.child == child and other.owner == link.owner)
    if is_new and @is_marked(link.owner) and not @is_in(link.owner, :orphan) { is_late = true }
    _ = @unlink(child, link.owner)
    @links.push(link)
  }

  if is_late and not @has_live_owner(child) { _ = @delete(child, :background) }
  true
}

pub fn Model.unlink(edit self, child: Int, owner: Int) -> Bool {
  if not @is_live(child) { return false }
  @links.retain(link => link.child != child or link.owner != owner)
  true
}

pub fn Model.delete(edit self, at: Int, mode: Mode) -> Bool {
  match @things[at].status {
    :removed => {}
    :deleting(:orphan) => return mode == :orphan
    :deleting(_) if mode == :orphan => return false
    :deleting(_) => if mode == :foreground { @things[at].status = :deleting(mode) }
    :live => {
      @things[at].status = :deleting(mode)
      if mode != :orphan { @spread(at) }
    }
  }

  @settle()
  true
}

pub fn Model.finish(edit self, at: Int, hold: Str) -> Bool {
  if not @things[at].holds.has(hold) { return true }
  if not @things[at].is_cleaning { return false }
  @things[at].holds.swap_remove(hold)
  @jobs.retain(job => job.at != at or job.hold != hold)
  @settle()
  true
}

pub fn Model.set_protection(edit self, at: Int, is_protected: Bool) -> Bool {
  if not @is_live(at) { return false }
  @things[at].is_protected = is_protected
  true
}

// The other methods ignore protection. If it has been breached since a call about `target` began,
// that call has to be undone, and this returns the resource to name in its refusal.
pub fn Model.breach(self, target: Int) -> Int? {
  if @things[target].is_protected and not @is_live(target) { return target }
  @things.find_where(thing => thing.is_protected and thing.status != :live)
}

pub fn Model.set_policy(edit self, policy: Policy) -> Bool {
  if policy.first_wait < 1 or policy.limit < 1 { return false }
  if policy.longest_wait < policy.first_wait { return false }
  @policy = policy
  true
}

pub data Report { at: Int, hold: Text, attempt: Int, reason: Text, now: Int, is_permanent: Bool }

pub fn Model.report_failure(edit self, report: Report) -> Bool {
  if not @things[report.at].holds.has(report.hold) { return true }
  edit job =
    @jobs.first_where(job => job.at == report.at and job.hold == report.hold) else return false
  if report.attempt < 1 or report.attempt > job.attempt { return false }
  if report.attempt < job.attempt or job.phase != :running { return true }

  if report.is_permanent or job.count + 1 >= @policy.limit {
    job.phase = :parked
  } else {
    var wait = i128(@policy.first_wait)
    for _ in 0..job.count { wait = min(wait * 2, i128(@policy.longest_wait)) }
    if wait + report.now > Int.max_value() { return false }
    job.time = Int(wait + report.now)
    job.phase = :waiting
  }

  job.count += 1
  job.failure = (report.attempt, report.reason)
  true
}

pub fn Model.outlook(self, job: Job) -> Outlook {
  match job.phase {
    :running => :running(job.attempt)
    :parked => :parked
    :waiting => if @blocked_by(job.at).is_empty() { :retry_at(job.time) } else { :held_back }
  }
}

// The waiting cleanups that aren't held back, in the order that they'd be retried.
pub fn Model.retry_order(self) -> List<Job> {
  @jobs
    .filter(job => @outlook(job) is :retry_at(_))
    .sorted_by(job => (job.time, job.at, job.hold[..]))
}

pub fn Model.take_retries(edit self, now: Int, maximum: Size) -> List<Job> {
  ready = @retry_order().filter(job => job.time <= now)
  taken = ready.first_items(maximum)
  @jobs = @jobs.map(job => if taken.has(job) { retried(job) } else { job })
  taken.map(job => retried(job))
}

fn retried(job: Job) -> Job { Job { ..job, phase: :running, attempt: job.attempt + 1 } }

pub fn Model.resume(edit self, at: Int, now: Int) {
  @jobs = @jobs.map(job => {
    if job.phase == :running or @chain_size(at, job.at) == 0 { return job }
    time = if job.phase == :waiting and job.time < now { job.time } else { now }
    Job { ..job, phase: :waiting, count: 0, time }
  })
}

fn Model.spread(edit self, root: Int) {
  var taken: List<Int> = [root]
  while @links.first_where(link => {
    taken.has(link.owner) and @is_live(link.child) and not @has_live_owner(link.child)
  }) is some(link) {
    taken.push(link.child)
    @things[link.child].status = :deleting(:background)
  }
}

fn Model.settle(edit self) {
  while @links.first_where(link => {
    @is_in(link.owner, :foreground) and @is_in(link.child, :background)
  }) is some(link) {
    @things[link.child].status = :deleting(:foreground)
  }

  for at in 0..@things.size {
    for child in @blocked_by(at) { @blockings.add((at, child)) }
  }

  for _ in 0..@things.size {
    for at in 0..@things.size {
      if not @is_marked(at) or not @blocked_by(at).is_empty() { continue }
      if not @things[at].is_cleaning {
        for hold in @things[at].holds { @jobs.push(Job { at, hold }) }
        @jobs.sort_by(job => (job.at, job.hold[..]))
      }

      @things[at].is_cleaning = true
      if @things[at].holds.is_empty() {
        @things[at].status = :removed
        @links.retain(link => link.child != at and link.owner != at)
      }
    }
  }
}
