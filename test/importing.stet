// Imports large graphs in awkward orders, and fails if one takes longer than a user would wait.

import bytes
import deletion { Id, Owner, Registry, Work }
import json
import random

const size = 100_000
const time_limit = 10s  // An import takes about a second at most, or else minutes.

// Its resources are known by their positions in `ids`.
type Import { title: Text, start: MonotonicTime, registry: Registry, ids: List<Id> }

// Adds a resource for each position, in this order.
fn Import.new(title: Str, order: [Int]) -> Import {
  start = Clock.monotonic()
  var registry = Registry.new(), ids = List.filled(order.size, Id { number: 0 })
  for at in order { ids[at] = registry.add("r{at}") }
  Import { title, start, registry, ids }
}

fn Import.insist(self, is_right: Bool, fault: Str) {
  if is_right { return }
  Console.print("{@title}: {fault}")
  panic("an import went wrong")
}

fn Import.link(edit self, child: Int, owners: [Int], is_blocking: Bool = true) {
  work = @registry.link(@ids[child], owners.map(at => Owner { id: @ids[at], is_blocking }))
  @insist(work == Work {}, "a link returned work")
  @insist(Clock.monotonic() - @start < time_limit, "linking took too long")
}

fn Import.refuse(edit self, child: Int, owners: [Int]) {
  _ = @registry.link(@ids[child], owners.map(at => Owner { id: @ids[at] })) catch :cycle(_) {
    return
  }

  @insist(false, "a cycle was accepted")
}

type Form = json | bytes

fn Import.restart(edit self, form: Form) {
  @registry = match form {
    :json => json.decode_strict<Registry>(json.encode(@registry))
    :bytes => bytes.try_decode<Registry>(bytes.encode(@registry)) else panic("it was just written")
  }
}

fn Import.report(self) { Console.print("{@title}: {Clock.monotonic() - @start}") }

type Order = forward | backward | strided | shuffled

fn Order.of(self, count: Size, seed: u64 = 1) -> List<Int> {
  var positions = List.filled_by(count, at => at), rng = random.new(seed)
  match self {
    :forward => {}
    :backward => positions.reverse()
    :strided => return positions.map(at => at * 7919 % count)
    :shuffled => rng.shuffle(edit positions)
  }

  positions
}

// Each day has 100 datasets, and each of those is owned by two from the day before.
fn daily_owners(at: Int) -> List<Int> {
  if at < 100 { return [] }
  [at - 100, if at % 100 == 99 { at - 199 } else { at - 99 }]
}

fn import_daily_runs(adding: Order, linking: Order, restart: Form?) {
  title = "daily runs, added {adding}, linked {linking}, saved as {restart?.name else "nothing"}"
  var run = Import.new(title, adding.of(size))
  for turn, at in linking.of(size, seed: 2) {
    if turn == size / 2 and restart is some(form) { run.restart(form) }
    if at >= 100 { run.link(at, daily_owners(at)) }
  }

  run.refuse(0, [size - 1])
  run.link(1, [0])
  run.report()
}

fn repeat_chain() {
  var run = Import.new("a chain, linked three times", Order.forward.of(size))
  for is_blocking in [true, true, false] {
    for at in 1..size { run.link(at, [at - 1], is_blocking) }
  }

  run.refuse(50_000, [49_999, 50_001])
  kept = Owner { id: run.ids[49_999], is_blocking: false }
  run.insist(run.registry.owners(run.ids[50_000]) == [kept], "a refused call changed a link")
  run.report()
}

// Links many resources between a top that has many owners and a bottom that has many children.
fn link_between_busy_ones() {
  count = 33_000
  (top, bottom, first_middle) = (0, count + 1, 2 * count + 2)
  var run = Import.new("between busy ones", Order.forward.of(first_middle + count))
  for n in 1..=count { run.link(top, [top + n]) }
  for n in 1..=count { run.link(bottom + n, [bottom]) }
  for middle in first_middle..first_middle + count {
    run.link(middle, [top])
    run.link(bottom, [middle])
  }

  run.refuse(top, [bottom + 1])
  run.report()
}

fn main() {
  repeat_chain()
  link_between_busy_ones()
  import_daily_runs(:forward, :strided, none)
  for form in Form.all { import_daily_runs(:shuffled, :shuffled, form) }
}
