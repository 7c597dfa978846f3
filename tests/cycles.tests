// Compares which links are refused with a plain search, on graphs too large for the whole model.

import deletion { Id, Owner, Registry }
import random
import ./forms { Form }

const size = 160

type Links { registry: Registry, ids: List<Id>, owners: List<Set<Int>> }

fn Links.new() -> Links {
  var registry = Registry.new()
  ids = List.filled_by(size, at => registry.add("r{at}"))
  Links { registry, ids, owners: List.filled(size, Set<Int>()) }
}

fn Links.would_own_itself(self, child: Int, owners: [Int]) -> Bool {
  var seen = Set<Int>(), to_visit = copy owners
  while to_visit.pop() is some(at) {
    if seen.add(at) { to_visit.append(@owners[at].keys()) }
  }

  seen.has(child)
}

fn Links.link(edit self, child: Int, owners: [Int]) {
  given = owners.map(at => Owner { id: @ids[at] })
  if @would_own_itself(child, owners) {
    expect @registry.link(@ids[child], given) fails :cycle(_)
  } else {
    _ = @registry.link(@ids[child], given)
    @owners[child].extend(owners)
  }
}

fn Links.unlink_some(edit self, child: Int, edit rng: random.Rng) {
  for owner in @owners[child].keys().filter(_ => rng.below(2) == 0) {
    @registry.unlink(@ids[child], @ids[owner])
    @owners[child].swap_remove(owner)
  }
}

fn Links.stir(edit self, edit rng: random.Rng) {
  for _ in 0..600 {
    child = rng.below(size)
    match rng.below(200) {
      0 => @registry = Form.json.reload(@registry)
      1..=50 => @unlink_some(child, edit rng)
      else => @link(child, List.filled_by(rng.below(3), _ => rng.below(size)))
    }
  }
}

test "a link is refused exactly when it would make a cycle" (seed: u64) {
  var links = Links.new(), rng = random.new(seed)
  links.stir(edit rng)
}

test "that holds when resources keep being put between the two that are closest" (seed: u64) {
  var links = Links.new(), rng = random.new(seed), above = 0, below = 1
  for middle in 2..size {
    links.link(middle, [above])
    links.link(below, [middle])
    links.link(rng.below(middle), [rng.below(middle)])
    links.link(above, [below])
    if rng.below(2) == 0 { above = middle } else { below = middle }
  }

  links.stir(edit rng)
}
