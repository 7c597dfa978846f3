// Adds and links whole graphs in awkward orders, and fails if the order makes that slow.
// linking_busy_resources.stet has the links that are aimed at a few resources with very many.

import deletion { Owner }
import random
import ../tests/forms { Form }
import ./support/linker { Linker, Order, folder_count }
import ./support/trial { insist }

const size = 100_000

type Shape = chain | daily | random_daily | tangle | packages | hourglasses

// Returns each resource's owners, which all come before it.
fn Shape.owners(self) -> List<List<Int>> {
  var rng = random.new(3), owners = List.filled(size, List<Int>())
  for at in 1..size {
    (day, waist) = (at / 100, at / 20_000 * 20_000)
    match self {
      :chain => owners[at] = [at - 1]
      :daily => owners[at] = daily_owners(at)
      :random_daily => if day > 0 { owners[at] = [at - 100, (day - 1) * 100 + rng.below(100)] }
      :tangle => owners[at] = [rng.below(at), at - 1 - rng.below(min(at, 50))]
      // Each package owns five dependencies.
      :packages => for _ in 0..5 { owners[at + rng.below(size - at)].push(at - 1) }
      // A few resources each have 20,000 owners and 20,000 children.
      :hourglasses => if at > waist {
        owners[at].push(waist)
        if waist + 20_000 < size { owners[waist + 20_000].push(at) }
      }
    }
  }

  owners
}

// Each day has 100 datasets, and each of those is owned by two from the day before.
fn daily_owners(at: Int) -> List<Int> {
  if at < 100 { return [] }
  [at - 100, if at % 100 == 99 { at - 199 } else { at - 99 }]
}

// Whatever the shape and the order, it's quick to make each link, and then to repeat it.
fn import_twice(shape: Shape, adding: Order, linking: Order) {
  owners = shape.owners()
  var linker = Linker.new("{shape}, added {adding}, linked {linking}", adding.of(size))
  for is_blocking in [true, false] {
    for at in linking.of(size, seed: 2) { linker.link(at, owners[at], is_blocking) }
  }

  linker.trial.end()
}

fn import_daily_runs(adding: Order, linking: Order, restart: Form?) {
  title = "daily runs, added {adding}, linked {linking}, saved as {restart?.name else "nothing"}"
  var linker = Linker.new(title, adding.of(size))
  for turn, at in linking.of(size, seed: 2) {
    if turn == size / 2 and restart is some(form) { linker.registry = form.reload(linker.registry) }
    if at >= 100 { linker.link(at, daily_owners(at)) }
  }

  linker.refuse(0, [size - 1])
  linker.link(1, [0])
  linker.trial.end()
}

fn repeat_chain() {
  var linker = Linker.new("a chain, linked three times", Order.forward.of(size))
  for is_blocking in [true, true, false] {
    for at in 1..size { linker.link(at, [at - 1], is_blocking) }
  }

  linker.refuse(50_000, [49_999, 50_001])
  kept = Owner { id: linker.ids[49_999], is_blocking: false }
  insist(linker.registry.owners(linker.ids[50_000]) == [kept], "a refusal that changed a link")
  linker.trial.end()
}

fn chain_folders(linking: Order) {
  var linker = Linker.with_folders("a chain of folders, linked {linking}")
  for at in linking.of(folder_count - 1) { linker.link(at + 1, [at]) }
  linker.trial.end()
}

fn main() {
  orders = [Order.forward, :backward, :shuffled]
  for shape in Shape.all {
    for adding in orders {
      for linking in orders { import_twice(shape, adding, linking) }
    }
  }

  import_daily_runs(:forward, :strided, none)
  for form in Form.all { import_daily_runs(:shuffled, :shuffled, form) }
  repeat_chain()
  for linking in orders { chain_folders(linking) }
}
