// Deletes a project in the foreground. One address is shared with another project, one file's
// cleanup fails at first, and an upload lands while the deletion is under way.

import deletion { Cleanup, Id, Owner, Registry, Work }

const storage_returns_at = 10

// Acts on the work that a call returned, and on all the work that follows from it.
fn carry_out(edit registry: Registry, take first: Work, now: Int) {
  var queue = Deque.of([first])
  while queue.pop_front() is some(work) {
    for resource in work.marked { Console.print("  marked {resource.name}") }
    for resource in work.removals { Console.print("  removed {resource.name}") }
    for cleanup in work.cleanups {
      if run_cleanup(cleanup, now) {
        queue.push_back(registry.finish(cleanup))
      } else {
        registry.report_failure(cleanup, "storage is down", now)
      }
    }
  }
}

// A link returns work too, if it brings the child into a deletion that's under way.
fn link(edit registry: Registry, child: Id, owners: [Id], now: Int) {
  work = registry.link(child, owners.map(id => Owner { id }))
  carry_out(edit registry, work, now)
}

fn run_cleanup(cleanup: Cleanup, now: Int) -> Bool {
  is_done = now >= storage_returns_at or cleanup.hold != "erase-blob"
  outcome = if is_done { "ran" } else { "couldn't run" }
  Console.print("  {outcome} {cleanup.hold} for {cleanup.resource.name}")
  is_done
}

fn main() {
  var registry = Registry.new()
  apollo = registry.add("apollo", holds: ["close-billing"])
  gemini = registry.add("gemini")
  lander = registry.add("apollo/lander")
  plans = registry.add("plans.pdf", holds: ["erase-blob"])
  address = registry.add("192.0.2.7", holds: ["release-address"])

  link(edit registry, lander, [apollo], now: 0)
  link(edit registry, plans, [lander], now: 0)
  link(edit registry, address, [apollo, gemini], now: 0)

  Console.print("Deleting apollo, while storage is down:")
  deleting = registry.delete(apollo, :foreground)
  carry_out(edit registry, deleting, now: 0)

  Console.print("An upload lands midway:")
  photo = registry.add("photo.png", holds: ["erase-blob"])
  link(edit registry, photo, [lander], now: 5)

  Console.print("Why apollo is stuck:")
  for blocker in registry.explain(apollo).blockers { Console.print("  {blocker}") }

  Console.print("Storage is back:")
  while registry.next_retry_time() is some(now) {
    retries = Work { cleanups: registry.take_retries(now, 100) }
    carry_out(edit registry, retries, now)
  }

  for kept in registry.children(gemini) { Console.print("gemini still has {kept.name}") }
}
