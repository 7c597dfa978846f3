// Carries owned resources through marking, cleanup and final removal.
//
// A Registry only keeps the books. It runs no cleanup and removes no record itself, but says which
// ones are due.

pub module

import bytes { Bytes }
import graph { dependency_order }
import json { Json }
import sorted { SortedMap }

part graph
part marking
part tally
part protection
part removal
part policy
part schedule
part retrying
part explaining
part saving

// The check that keeps cycles out. Start at cycles/check.stet.
part cycles/check
part cycles/ranks
part cycles/sweep
part cycles/placing
part cycles/search

// The terms that the claims are written in, and the lemmas that prove them, by subject. None of
// this is compiled. A term about the insides of one private type, such as Sweep, is with that type.
part rules/graph
part rules/changes
part rules/work
part rules/links
part rules/cycles
part rules/cascades
part rules/foreground
part rules/blocking
part rules/retries
part rules/saves

must only panic explicitly

// Stands for one resource of one Registry, which never gives out the same number twice. So a late
// report about a removed resource can't touch a new one that has the same name.
//
// Save before you keep or show an id. After a load, it's only good if that save was made after its
// resource was added. Otherwise it may go to another resource.
pub data Id { number: Int }

const max_id_number = 1 << 56  // This is the most that a Size can hold.

pub data Resource { id: Id, name: Text }

// One of a child's owners. If the link is blocking, a foreground delete of that owner waits for
// the child.
pub data Owner { id: Id, is_blocking: Bool = true }

pub type Mode =
  | foreground  // The children are deleted too, and the resource waits for the blocking ones.
  | background  // The children are deleted too, and the resource doesn't wait for them.
  | orphan      // The children stay.

pub type Status = live | deleting(Mode) | removed

// A job for the caller: release whatever this hold stands for, and then pass it to `finish`, or to
// `report_failure`.
pub data Cleanup { resource: Resource, hold: Text, attempt: Int = 1 }

// What a call has made due. Act on the three lists in this order.
pub data Work {
  marked: List<Resource> = [],    // These are no longer live.
  removals: List<Resource> = [],  // Remove their records, from first to last.
  cleanups: List<Cleanup> = [],   // Run these in any order, or all at once.
}

pub type Problem =
  | name_taken(Text)
  | unknown(Id)  // This registry never gave out that id.
  | being_deleted(Resource)
  // It's being deleted in this mode, which rules out the one asked for.
  | other_mode(Resource, Mode)
  | removed(Id)
  | not_due(Cleanup)  // The hold is there, but this cleanup or attempt hasn't been handed out.
  | cycle(Resource)   // It would own itself, and a foreground delete of it would wait forever.
  | out_of_ids        // The last id has been given out, as a saved registry may say.
  // The call would have marked this resource. It may be a descendant of the one that was named.
  | protected(Resource)

Problem is Shown {
  fn text(self) -> Text {
    match self {
      :name_taken(name) => "there's already a resource named {as_word(name)}"
      :unknown(id) => "there has never been a resource {id.number}"
      :being_deleted(resource) => "{as_word(resource.name)} is being deleted"
      :other_mode(resource, mode) =>
        "{as_word(resource.name)} is already being deleted in {mode.name} mode"
      :removed(id) => "resource {id.number} has been removed"
      :not_due(cleanup) => {
        attempt = if cleanup.attempt == 1 { "" } else { "attempt {cleanup.attempt} at " }
        "{attempt}the cleanup {as_word(cleanup.hold)} of {as_word(cleanup.resource.name)} isn't due"
      }
      :cycle(resource) => "{as_word(resource.name)} would own itself, directly or through others"
      :out_of_ids => "there are no ids left to give out"
      :protected(resource) => "{as_word(resource.name)} is protected"
    }
  }
}

// These aren't cases of Problem, so that a caller with no retries needn't match them.
pub type RetryProblem =
  | invalid_policy(Policy)
  | retry_time_too_large
  | out_of_attempts  // No number is left for a retry, as a saved registry may say.

RetryProblem is Shown {
  fn text(self) -> Text {
    match self {
      :invalid_policy(_) => "the first wait and the limit have to be at least 1, and the longest wait at least the first"
      :retry_time_too_large => "the retry time is too large to store"
      :out_of_attempts => "there are no attempt numbers left to give out"
    }
  }
}

// The terms in these claims, and in the methods' own, are defined in rules/.
pub type Registry {
  graph: Graph,
  ids: Map<Text, Id>,
  last_number: Size,
  ranks: Ranks = Ranks {},
  protected: Set<Id> = Set(),
  pub readonly policy: Policy = Policy {},
}
  claim @policy.is_valid()
  claim @graph.is_consistent() and @graph.is_promoted()
  claim @graph.is_acyclic()
  claim @graph.is_ranked_by(@ranks)
  claim @graph.cleans_only_marked()
  claim @graph.is_indexed_by(@ids)
  claim every id: Id { not @graph.is_stalled(id) }
  claim every id, _ in @graph.nodes { 1 <= id.number <= @last_number }
  // A protected resource is never marked, and only these calls change which are protected.
  claim every id in @protected { @graph.is_live(id) }
  claim every pub method except [protect, unprotect] { identical(@protected, old @protected) }
  // What has been marked never becomes live again, and what has been removed never comes back.
  claim every method {
    @last_number >= old @last_number and every id: Id {
      if id.number <= old @last_number {
        (if @graph.is_live(id) { (old @graph).is_live(id) })
          and (if @graph.has(id) { (old @graph).has(id) })
      }
    }
  }
  claim every method {
    earlier_marks_stand(old @graph, @graph) and same_names_of_remaining(old @graph, @graph)
  }
  claim every method { never_stops_cleaning(old @graph, @graph) }
  // Only the calls that return Work change which cleanups are due.
  claim every pub method except [delete, link, finish] {
    every id: Id, hold: Text { @graph.is_due(id, hold) == (old @graph).is_due(id, hold) }
  }
  // Only these calls remove anything, and each claims the order of a foreground deletion.
  claim every pub method except [delete, link, finish] { removes_nothing(old @graph, @graph) }
  // Only these calls change a hold, so no other removes a resource that has one.
  claim every pub method except [add, add_hold, drop_hold, finish] {
    same_holds(old @graph, @graph)
  }
  // Only these calls mark anything, and only these change a link that has both its ends.
  claim every pub method except [delete, link] { takes_nothing(old @graph, @graph) }
  claim every pub method except [link, unlink] { same_links_of_remaining(old @graph, @graph) }
  // Only these calls touch a setback or the policy.
  claim every pub method except [report_failure, take_retries, resume, finish] {
    same_setbacks(old @graph, @graph)
  }
  claim every pub method except [set_policy] { @policy == old @policy }
  // Only `take_retries` starts another attempt, and no attempt's number is ever taken back.
  claim every pub method except [take_retries] {
    every id: Id, hold: Text {
      if (old @graph).is_due(id, hold) and @graph.is_due(id, hold) {
        @graph.last_attempt(id, hold) == (old @graph).last_attempt(id, hold)
      }
    }
  }

pub fn Registry.new() -> Registry { Registry { graph: Graph {}, ids: Map(), last_number: 0 } }

// Registers a live resource that has no owners yet. Its name is taken until it's removed.
pub fn Registry.add(edit self, name: Str, holds: [Str] = []) -> Id fails Problem {
  claim never panics
  claim succeeds == ((old self).find(name) is none and old @last_number < max_id_number)
  claim if succeeds {
    @graph.is_live(result)
      and @graph.is_named(result, name)
      and not (old @graph).has(result)
      and not @protected.has(result)
      and (every hold in holds { @graph.has_hold(result, hold) })
      and every hold: Text {
        if @graph.has_hold(result, hold) { holds.any(given => given == hold) }
      }
  } else {
    identical(self, old self)
  }

  claim every other: Id, hold: Text {
    if (old @graph).has(other) {
      @graph.has_hold(other, hold) == (old @graph).has_hold(other, hold)
    }
  }

  if @ids.has(name) { fail :name_taken(name) }
  if @last_number == max_id_number { fail :out_of_ids }

  @last_number += 1
  id = Id { number: @last_number }
  @ids[name] = id
  @graph.nodes[id] = Node { name, holds: Set.of(holds.map(hold => Text(hold))) }
  id
}

// Returns the id of the resource that has this name now.
pub fn Registry.find(self, name: Str) -> Id? {
  claim every id: Id { (result == id) == @graph.is_named(id, name) }

  try @ids.get(name)
}

pub fn Registry.status(self, id: Id) -> Status fails Problem {
  claim fails == not 1 <= id.number <= @last_number
  claim if succeeds {
    match result {
      :live => @graph.is_live(id)
      :deleting(mode) => @graph.mode(id) == mode
      :removed => not @graph.has(id)
    }
  }

  @check_known(id)
  node = @graph.nodes.get(id) else return :removed
  if node.mode is some(mode) { :deleting(mode) } else { :live }
}

// Adds a hold to a live resource, unless it already has one of that name. Add it before you acquire
// the thing that it stands for, so that a refusal leaks nothing.
pub fn Registry.add_hold(edit self, id: Id, hold: Str) fails Problem {
  claim succeeds == (old @graph).is_live(id)
  claim if succeeds { @graph.has_hold(id, hold) } else { identical(self, old self) }
  claim same_holds_except(old @graph, @graph, id, hold)

  @check_live(id)
  @graph.nodes[id].holds.add(hold)
}

// Drops a live resource's hold, if it has it, because that cleanup is no longer needed.
pub fn Registry.drop_hold(edit self, id: Id, hold: Str) fails Problem {
  claim succeeds == (old @graph).is_live(id)
  claim if succeeds { not @graph.has_hold(id, hold) } else { identical(self, old self) }
  claim same_holds_except(old @graph, @graph, id, hold)

  @check_live(id)
  @graph.nodes[id].holds.swap_remove(hold)
}

// Returns the names of a resource's holds, in sorted order.
pub fn Registry.holds(self, id: Id) -> List<Text> fails Problem {
  claim succeeds == (1 <= id.number <= @last_number)
  claim if succeeds {
    every hold: Text { result.has(hold) == @graph.has_hold(id, hold) }
  }

  @check_known(id)
  node = @graph.nodes.get(id) else return []
  node.hold_list()
}

// Gives a live child more owners, or changes whether its link to one is blocking.
//
// If a new owner is being deleted along with its children, and the child has no live owner, then it
// joins that deletion. So pass all of a new child's owners in one call. If joining would mark a
// protected resource, the call is refused.
pub fn Registry.link(edit self, child: Id, owners: [Owner]) -> Work fails Problem {
  spec before = old @graph
  spec is_late = before.is_late_child(child, owners)

  // It's refused only for a child that isn't live, a missing owner, a cycle or protection.
  claim succeeds
    == (before.is_live(child)
      and (every owner in owners { before.has(owner.id) })
      and not before.is_at_or_above(child, owners)
      and not (is_late and (old self).would_mark_protected(child, :background)))
  claim if fails :cycle(_) { before.is_at_or_above(child, owners) }
  claim if fails { identical(self, old self) }

  // It makes just these links, and returns all the work that follows.
  claim if succeeds {
    links_added(before, @graph, child, owners) and lists_work(before, @graph, result)
  }

  // A late child is marked as a cascading delete would mark it, and any other call marks nothing.
  claim orphans_as_asked(before, @graph, :background)
  claim if succeeds and is_late {
    marks_cascade(before, @graph, child, :background)
  } else {
    takes_nothing(before, @graph)
  }

  // Only the child and what's below it can go, and under a foreground owner, children go first.
  claim removes_only_newly_marked(before, @graph)
  claim if succeeds and is_late {
    extends_foreground(before, @graph, result.removals)
      and if any owner in owners { before.mode(owner.id) == :foreground } {
        is_foreground_from(before, @graph, result.removals, child)
      }
  }

  @check_live(child)
  for owner in owners {
    if @status(owner.id) == :removed { fail :removed(owner.id) }
  }

  moves = @graph.plan_ranks(@ranks, child, owners) else fail :cycle(@graph.resource(child))
  if not @graph.joins_deletion(child, owners) {
    @add_links(child, owners, moves)
    return Work {}
  }

  // The new links don't change what goes with the child, so a refusal can come before them.
  plan = @plan_deletion(child, :background)
  @add_links(child, owners, moves)
  spec linked = @graph
  work = @start_deleting(plan, :background)

  // That deletion began from `linked`, and these carry its claims back to `before`.
  proof new_links_keep_cascade(before, linked, @graph, plan, child, owners)
  proof new_links_keep_work(before, linked, @graph, work, child, owners)
  proof new_links_keep_order(before, linked, @graph, work.removals, child, owners)
  work
}

// Makes the links that `plan_ranks` has made way for.
fn Registry.add_links(edit self, child: Id, owners: [Owner], moves: Map<Id, Rank>) {
  proved require @graph.is_live(child) and every owner in owners { @graph.has(owner.id) }
  proved require @graph.makes_way(@ranks, moves, child, owners)
  claim only_linked(old @graph, @graph, child, owners)
  claim every plan: List<Id> {
    if (old @graph).is_cascade(plan, child, :background) {
      @graph.is_cascade(plan, child, :background)
    }
  } by {
    new_links_keep_plan(old @graph, @graph, plan, child, owners)
  }

  @ranks.apply(moves)
  @graph.connect_all(child, owners)
  proof linking_stalls_nothing(old @graph, @graph, child, owners)
  proof ranks_rule_out_cycles(@graph, @ranks)
}

// Ends a live child's link to an owner, if it has one. The child stays live, even with no owners.
pub fn Registry.unlink(edit self, child: Id, owner: Id) fails Problem {
  claim succeeds == ((old @graph).is_live(child) and 1 <= owner.number <= @last_number)
  claim if succeeds { not @graph.owns(owner, child) } else { identical(self, old self) }
  claim every above: Id, below: Id {
    (above == owner and below == child) or same_link(old @graph, @graph, above, below)
  }

  @check_live(child)
  @check_known(owner)
  if @graph.nodes[child].owners.has(owner) { @graph.disconnect(child, owner) }
}

// Returns a resource's owners, oldest first.
pub fn Registry.owners(self, id: Id) -> List<Owner> fails Problem {
  claim succeeds == (1 <= id.number <= @last_number)
  claim if succeeds {
    @graph.has_owners(id, result) and result.all_distinct(owner => owner.id)
  }

  @check_known(id)
  node = @graph.nodes.get(id) else return []
  node.owner_list()
}

// Returns a resource's children, oldest first.
pub fn Registry.children(self, id: Id) -> List<Resource> fails Problem {
  claim succeeds == (1 <= id.number <= @last_number)
  claim if succeeds {
    (every child in result { @graph.has_resource(child) and @graph.owns(id, child.id) })
      and every child: Id {
        if @graph.owns(id, child) { result.any(each => each.id == child) }
      }
  }

  @check_known(id)
  if not @graph.nodes.has(id) { return [] }
  @graph.resources(oldest_first(@graph.child_ids(id)))
}

// Marks a resource for deletion, whether or not it has live owners. Unless the mode is orphan, this
// also marks each descendant that's left with no live owner.
//
// It's refused if any of those is protected. Asking again does nothing, except that foreground
// replaces background.
pub fn Registry.delete(edit self, id: Id, mode: Mode) -> Work fails Problem {
  spec before = old @graph
  spec earlier = before.mode(id)

  // It's refused only for an unknown id, a switch to or from orphan mode, or protection.
  claim succeeds
    == (1 <= id.number <= @last_number
      and (earlier is none or (earlier == :orphan) == (mode == :orphan))
      and not (before.is_live(id) and (old self).would_mark_protected(id, mode)))
  claim if succeeds { lists_work(before, @graph, result) } else { identical(self, old self) }

  // A repeated request returns no work, and changes nothing unless foreground replaces background.
  claim if succeeds and not before.is_live(id) {
    result == Work {}
      and (identical(self, old self) or (earlier == :background and mode == :foreground))
  }

  // A cascade spares each shared child and takes all the others. An orphaning delete takes none.
  claim if succeeds and before.is_live(id) {
    marks_cascade(before, @graph, id, mode)
  } else {
    takes_nothing(before, @graph)
  }

  // The resource, and whatever this call marks, is in orphan mode just if that was asked for.
  claim if succeeds and @graph.has(id) { (@graph.mode(id) == :orphan) == (mode == :orphan) }
  claim orphans_as_asked(before, @graph, mode)

  // Blocking children go first, in a foreground deletion that was under way or that this begins.
  claim removes_only_newly_marked(before, @graph)
  claim if succeeds { children_went_first(before, @graph, result.removals) }
  claim if succeeds and mode == :foreground {
    every other: Id {
      if (other == id and before.has(id)) or is_taken(before, @graph, other) {
        is_foreground_or_went_last(before, @graph, result.removals, other)
      }
    }
  }

  // That order reaches all the way down, even through resources that other calls marked.
  claim if succeeds and before.is_live(id) and mode != :orphan {
    extends_foreground(before, @graph, result.removals)
      and if mode == :foreground { is_foreground_from(before, @graph, result.removals, id) }
  }

  match @status(id) {
    :live => {}
    :removed => return Work {}
    :deleting(current) => {
      if (current == :orphan) != (mode == :orphan) {
        fail :other_mode(@graph.resource(id), current)
      }

      if current == :background and mode == :foreground { @graph.promote(id) }
      return Work {}
    }
  }

  @start_deleting(@plan_deletion(id, mode), mode)
}

// Reports that a cleanup has succeeded, which releases its hold, whatever attempt it names and even
// if it's waiting or parked. Reporting it again does nothing.
pub fn Registry.finish(edit self, cleanup: Cleanup) -> Work fails Problem {
  // A report changes nothing unless it's exactly a cleanup that was handed out.
  claim identical(self, old self) or (old @graph).are_due([cleanup])

  claim if (old @graph).has_hold(cleanup.resource.id, cleanup.hold) {
    succeeds == (old @graph).are_due([cleanup])
  } else {
    identical(self, old self)
      and succeeds == (1 <= cleanup.resource.id.number <= @last_number)
      and if succeeds { result == Work {} }
  }

  claim if succeeds { children_went_first(old @graph, @graph, result.removals) }
  claim if succeeds { result.marked.is_empty() }
  claim same_setbacks_except(old @graph, @graph, cleanup.resource.id, cleanup.hold)
  claim if succeeds { hands_out(old @graph, @graph, result.cleanups) }
  claim every other: Id, hold: Text {
    @graph.has_hold(other, hold)
      == ((old @graph).has_hold(other, hold)
        and not (succeeds and other == cleanup.resource.id and hold == cleanup.hold))
  }

  claim if succeeds {
    lists_removals(old @graph, @graph, result.removals)
  } else {
    identical(self, old self)
  }

  if not @check_report(cleanup) { return Work {} }

  id = cleanup.resource.id
  @graph.nodes[id].holds.swap_remove(cleanup.hold)
  @graph.schedule.set(id, cleanup.hold, none)
  var work = Work {}
  @graph.settle([id], edit work)
  prove lists_removals(old @graph, @graph, work.removals)
    and same_names_of_remaining(old @graph, @graph)
  prove every other: Id {
    if @graph.has(other) { (old @graph).has(other) }
  }

  forget_removed(edit @ids, edit @ranks, work.removals)
  prove @graph.is_indexed_by(@ids)
  work
}

// Returns each attempt that's running: it has been handed out, and nothing has been reported since.
pub fn Registry.pending_cleanups(self) -> List<Cleanup> {
  claim @graph.are_due(result) and every cleanup in result { @graph.is_running_attempt(cleanup) }
  claim every id: Id, hold: Text {
    if @graph.is_running(id, hold) { names_hold(result, id, hold) }
  }

  ids = @graph.cleaning_ids()
  var pending = List<Cleanup>()
  for at, id in ids {
    invariant every cleanup in pending { ids[..at].has(cleanup.resource.id) }
    invariant every other: Id, hold: Text {
      if ids[..at].has(other) and @graph.is_running(other, hold) {
        names_hold(pending, other, hold)
      }
    }

    pending.append(@graph.running_cleanups(id))
  }

  pending
}

// Marks all of a plan, and takes each of those resources as far towards removal as it can go.
fn Registry.start_deleting(edit self, plan: [Id], mode: Mode) -> Work {
  proved require plan.size > 0 and @graph.is_cascade(plan, plan[0], mode)
  proved require every other in plan { not @protected.has(other) }
  spec id = plan[0]

  // These are the claims that `delete` and `link` pass on, and are explained there.
  claim every other: Id { is_taken(old @graph, @graph, other) == plan.has(other) }
  claim spreads(old @graph, @graph, id, mode) and orphans_as_asked(old @graph, @graph, mode)
  claim lists_work(old @graph, @graph, result)
  claim removes_only_newly_marked(old @graph, @graph)
  claim children_went_first(old @graph, @graph, result.removals)
  claim every other: Id {
    if mode == :foreground and is_taken(old @graph, @graph, other) {
      is_foreground_or_went_last(old @graph, @graph, result.removals, other)
    }
  }

  claim if mode != :orphan {
    extends_foreground(old @graph, @graph, result.removals)
      and if mode == :foreground or (old @graph).is_under_foreground(id) {
        is_foreground_from(old @graph, @graph, result.removals, id)
      }
  }

  // It leaves the rest alone.
  claim same_holds(old @graph, @graph) and same_links_of_remaining(old @graph, @graph)
  claim same_setbacks(old @graph, @graph) and @policy == old @policy
  claim identical(@protected, old @protected)

  @graph.cascade(plan, mode)
  var work = Work { marked: @graph.resources(plan) }
  spec spread = @graph
  prove lists_marked(old @graph, spread, work.marked)
  @graph.settle(plan, edit work)
  prove every other: Id { @graph.is_live(other) == spread.is_live(other) }
  proof marking_frees_nothing(old @graph, spread, @graph, work.removals, work.removals.size)
  proof if mode != :orphan {
    foreground_reaches_down(old @graph, spread, @graph, work.removals)
  }

  forget_removed(edit @ids, edit @ranks, work.removals)
  proof ranks_rule_out_cycles(@graph, @ranks)
  work
}

// Frees the names of the resources that a call has removed, and drops their ranks.
fn forget_removed(edit ids: Map<Text, Id>, edit ranks: Ranks, removals: [Resource]) {
  claim every name: Text {
    ids.get(name)
      == if removals.any(resource => resource.name == name) { none } else { (old ids).get(name) }
  }

  claim every id: Id {
    ranks.moved.get(id)
      == if removals.any(resource => resource.id == id) { none } else { (old ranks).moved.get(id) }
  }

  for resource in removals { ids.swap_remove(resource.name) }
  for resource in removals { ranks.moved.swap_remove(resource.id) }
}

// Checks a report of success or failure, and returns whether there's still a hold for it to act on.
// One whose hold is gone is just late, but one about a cleanup that isn't due is refused.
fn Registry.check_report(self, cleanup: Cleanup) -> Bool fails Problem {
  id = cleanup.resource.id
  @check_known(id)
  node = @graph.nodes.get(id) else return false
  if not node.holds.has(cleanup.hold) { return false }
  if not node.is_cleaning or node.name != cleanup.resource.name { fail :not_due(cleanup) }
  true
}

fn Registry.check_live(self, id: Id) fails Problem {
  match @status(id) {
    :live => {}
    :deleting(_) => fail :being_deleted(@graph.resource(id))
    :removed => fail :removed(id)
  }
}

fn Registry.check_known(self, id: Id) fails Problem {
  if not 1 <= id.number <= @last_number { fail :unknown(id) }
}
