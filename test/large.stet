// Takes large registries of awkward shapes through every call. Recursion would overflow the stack
// here, and work that grew with the square of the size would take hours.

import deletion { Id, Mode, Owner, Registry }
import ../tests/forms { Form }
import ./support/trial { Trial, insist }

const default_size = 200_000

type Shape = wide | deep | shared

fn build(shape: Shape, size: Int) -> (Registry, Id) {
  var registry = Registry.new()
  root = registry.add("root", holds: ["bill"])
  var parent = root, members = List<Owner>()
  for n in 0..size {
    child = registry.add("resource {n}", holds: ["erase"])
    _ = registry.link(child, [Owner { id: parent }])
    insist(refuses_cycle(edit registry, parent, child), "a short cycle")
    match shape {
      :wide => {}
      :deep => parent = child
      :shared => members.push(Owner { id: child })
    }
  }

  last = registry.add("last", holds: ["erase"])
  _ = registry.link(last, members + [Owner { id: parent }])
  insist(refuses_cycle(edit registry, root, last), "a long cycle")
  (registry, root)
}

fn refuses_cycle(edit registry: Registry, child: Id, owner: Id) -> Bool {
  _ = registry.link(child, [Owner { id: owner }]) catch problem { return problem is :cycle(_) }
  false
}

fn run(shape: Shape, mode: Mode, size: Int) {
  (built, root) = build(shape, size)
  var registry = built
  work = registry.delete(root, mode)
  taken = if mode == :orphan { 1 } else { size + 2 }
  insist(work.marked.size == taken and registry.unfinished().size == taken, "the wrong marks")

  why = registry.explain(root)
  insist("{why}".lines().size == if mode == :foreground { taken } else { 1 }, "the wrong blockers")
  chain = why.chain_to(why.blockers[why.blockers.size - 1])
  insist(chain[0].id == root, "a chain that starts elsewhere")

  registry = Form.json.reload(registry)
  var due = registry.pending_cleanups(), removed = 0
  while due.pop() is some(cleanup) {
    next = registry.finish(cleanup)
    removed += next.removals.size
    due.extend(next.cleanups)
  }

  insist(removed == taken and registry.status(root) == :removed, "the wrong removals")
}

// An argument replaces the size.
fn main() {
  size = match Env.args() {
    [given] => given.to_int() else panic("the size has to be a number")
    else => default_size
  }

  for shape in Shape.all {
    for mode in Mode.all {
      trial = Trial.new("{size} {shape.name}, {mode.name}")
      run(shape, mode, size)
      trial.end()
    }
  }
}
