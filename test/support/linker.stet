// Builds large graphs against the clock, for the two scripts that time links.

import deletion { Id, Owner, Registry, Work }
import random
import ./trial { Trial, insist }

// A shape takes a second or two at most, or else many minutes.
const time_limit = 10s  // This is as long as a user would wait.
const time_limit_with_folders = 60s

pub const folder_count = 200_001

// Its resources are known by their positions in `ids`.
pub data Linker { trial: Trial, registry: Registry, ids: List<Id> }

// Adds a resource for each position, in this order.
pub fn Linker.new(title: Str, order: [Int]) -> Linker {
  trial = Trial.new(title, time_limit)
  var registry = Registry.new(), ids = List.filled(order.size, Id { number: 0 })
  for at in order { ids[at] = registry.add("r{at}") }
  Linker { trial, registry, ids }
}

// Adds folders that each have a file already, so that no later link is to a childless resource.
pub fn Linker.with_folders(title: Str) -> Linker {
  trial = Trial.new(title, time_limit_with_folders)
  var registry = Registry.new(), ids = List<Id>()
  for at in 0..folder_count {
    folder = registry.add("folder {at}")
    _ = registry.link(registry.add("folder {at}/file"), [Owner { id: folder }])
    ids.push(folder)
    trial.check_time()
  }

  Linker { trial, registry, ids }
}

pub fn Linker.link(edit self, child: Int, owners: [Int], is_blocking: Bool = true) {
  work = @registry.link(@ids[child], owners.map(at => Owner { id: @ids[at], is_blocking }))
  insist(work == Work {}, "a link that returned work")
  @trial.check_time()
}

// Tries a link that has to be refused as a cycle.
pub fn Linker.refuse(edit self, child: Int, owners: [Int]) {
  _ = @registry.link(@ids[child], owners.map(at => Owner { id: @ids[at] })) catch :cycle(_) {
    return
  }

  insist(false, "a cycle that was accepted")
}

pub type Order = forward | backward | strided | shuffled

// Returns the positions below `count`, in this order.
pub fn Order.of(self, count: Size, seed: u64 = 1) -> List<Int> {
  var positions = List.filled_by(count, at => at), rng = random.new(seed)
  match self {
    :forward => {}
    :backward => positions.reverse()
    :strided => return positions.map(at => at * 7919 % count)
    :shuffled => rng.shuffle(edit positions)
  }

  positions
}
