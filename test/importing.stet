// Imports large graphs in awkward orders, and fails if one takes longer than a user would wait.

import deletion { Id, Owner, Registry, Work }
import random
import ./support/forms { Form }
import ./support/trial { Trial, insist }

const size = 100_000
const time_limit = 10s  // An import takes a second or two at most, or else minutes.

// Its resources are known by their positions in `ids`.
type Import { trial: Trial, registry: Registry, ids: List<Id> }

// Adds a resource for each position, in this order.
fn Import.new(title: Str, order: [Int]) -> Import {
  trial = Trial.new(title, time_limit)
  var registry = Registry.new(), ids = List.filled(order.size, Id { number: 0 })
  for at in order { ids[at] = registry.add("r{at}") }
  Import { trial, registry, ids }
}

fn Import.link(edit self, child: Int, owners: [Int], is_blocking: Bool = true) {
  work = @registry.link(@ids[child], owners.map(at => Owner { id: @ids[at], is_blocking }))
  insist(work == Work {}, "a link that returned work")
  @trial.check_time()
}

fn Import.refuse(edit self, child: Int, owners: [Int]) {
  _ = @registry.link(@ids[child], owners.map(at => Owner { id: @ids[at] })) catch :cycle(_) {
    return
  }

  insist(false, "a cycle that was accepted")
}

type Order = forward | backward | strided | shuffled

fn Order.of(self, count: Size, seed: u64 = 1) -> List<Int> {
  var positions = List.filled_by(count, at => at), rng = random.new(seed)
  match self {
    :forward => {}
    :backward => positions.reverse()
    :strided => return positions.map(at => at * 7919 % count)
    :shuffled => rng.shuffle(edit positions)
  }

  positions
}

// Each day has 100 datasets, and each of those is owned by two from the day before.
fn daily_owners(at: Int) -> List<Int> {
  if at < 100 { return [] }
  [at - 100, if at % 100 == 99 { at - 199 } else { at - 99 }]
}

fn import_daily_runs(adding: Order, linking: Order, restart: Form?) {
  title = "daily runs, added {adding}, linked {linking}, saved as {restart?.name else "nothing"}"
  var run = Import.new(title, adding.of(size))
  for turn, at in linking.of(size, seed: 2) {
    if turn == size / 2 and restart is some(form) { run.registry = form.reload(run.registry) }
    if at >= 100 { run.link(at, daily_owners(at)) }
  }

  run.refuse(0, [size - 1])
  run.link(1, [0])
  run.trial.end()
}

fn repeat_chain() {
  var run = Import.new("a chain, linked three times", Order.forward.of(size))
  for is_blocking in [true, true, false] {
    for at in 1..size { run.link(at, [at - 1], is_blocking) }
  }

  run.refuse(50_000, [49_999, 50_001])
  kept = Owner { id: run.ids[49_999], is_blocking: false }
  insist(run.registry.owners(run.ids[50_000]) == [kept], "a refusal that changed a link")
  run.trial.end()
}

// Links many resources between a top that has many owners and a bottom that has many children.
fn link_between_busy_ones(adding: Order) {
  count = 33_000
  (top, bottom, first_middle) = (0, count + 1, 2 * count + 2)
  var run = Import.new("between busy ones, added {adding}", adding.of(first_middle + count))
  for n in 1..=count { run.link(top, [top + n]) }
  for n in 1..=count { run.link(bottom + n, [bottom]) }
  for middle in first_middle..first_middle + count {
    run.link(middle, [top])
    run.link(bottom, [middle])
  }

  run.refuse(top, [bottom + 1])
  run.trial.end()
}

type Shape = chain | daily | random_daily | tangle | packages | hourglasses

// Returns each resource's owners, which all come before it.
fn Shape.owners(self) -> List<List<Int>> {
  var rng = random.new(3), owners = List.filled(size, List<Int>())
  for at in 1..size {
    (day, waist) = (at / 100, at / 20_000 * 20_000)
    match self {
      :chain => owners[at] = [at - 1]
      :daily => owners[at] = daily_owners(at)
      :random_daily => if day > 0 { owners[at] = [at - 100, (day - 1) * 100 + rng.below(100)] }
      :tangle => owners[at] = [rng.below(at), at - 1 - rng.below(min(at, 50))]
      // Each package owns five dependencies.
      :packages => for _ in 0..5 { owners[at + rng.below(size - at)].push(at - 1) }
      // A few resources each have 20,000 owners and 20,000 children.
      :hourglasses => if at > waist {
        owners[at].push(waist)
        if waist + 20_000 < size { owners[waist + 20_000].push(at) }
      }
    }
  }

  owners
}

// Whatever the shape and the order, it's quick to make each link, and then to repeat it.
fn import_twice(shape: Shape, adding: Order, linking: Order) {
  owners = shape.owners()
  var run = Import.new("{shape}, added {adding}, linked {linking}", adding.of(size))
  for is_blocking in [true, false] {
    for at in linking.of(size, seed: 2) { run.link(at, owners[at], is_blocking) }
  }

  run.trial.end()
}

type Squeeze = downward | upward | inward

// Puts each new resource between the two that are closest, in a chain with a busy one at each end.
fn squeeze_between_busy_ones(squeeze: Squeeze) {
  count = size / 4
  var run = Import.new("squeezed {squeeze}", Order.forward.of(size)), above = 0, below = 1
  for n in 1..count {
    run.link(above, [2 * n])
    run.link(2 * n + 1, [below])
  }

  for middle in 2 * count..size {
    run.link(middle, [above])
    run.link(below, [middle])
    goes_down = squeeze == :downward or (squeeze == :inward and middle % 2 == 0)
    if goes_down { above = middle } else { below = middle }
  }

  run.refuse(2, [3])
  run.trial.end()
}

// A project has many folders, each with a file, and the files form a chain. So a short cycle
// through a folder lies beside a long one through the files.
fn refuse_short_cycles() {
  count = size / 2
  var run = Import.new("short cycles beside long ones", Order.forward.of(2 * count + 1))
  for folder in 1..=count {
    file = count + folder
    run.link(folder, [0])
    run.link(file, [folder, file - 1])
    run.refuse(0, [file])
  }

  run.trial.end()
}

// Two resources with many children each take turns to own the other. Neither has another owner, so
// the children needn't be searched.
fn swap_busy_ones() {
  (left, right, count) = (0, 1, 50_000)
  var run = Import.new("busy ones swapped", Order.forward.of(2 + 2 * count))
  for n in 0..count { run.link(2 + n, [left]) }
  for n in 0..count { run.link(2 + count + n, [right]) }
  for _ in 0..100_000 {
    for (child, owner) in [(left, right), (right, left)] {
      run.link(child, [owner])
      run.registry.unlink(run.ids[child], run.ids[owner])
    }
  }

  run.trial.end()
}

fn main() {
  refuse_short_cycles()
  swap_busy_ones()
  for shape in Shape.all {
    for adding in [Order.forward, :backward, :shuffled] {
      for linking in [Order.forward, :backward, :shuffled] { import_twice(shape, adding, linking) }
    }
  }

  for squeeze in Squeeze.all { squeeze_between_busy_ones(squeeze) }
  repeat_chain()
  for adding in Order.all { link_between_busy_ones(adding) }
  import_daily_runs(:forward, :strided, none)
  for form in Form.all { import_daily_runs(:shuffled, :shuffled, form) }
}
