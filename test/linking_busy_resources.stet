// Links to and between resources that have very many owners or children, and fails if each call
// goes through all of those. linking_in_any_order.stet has the graphs that are deep or tangled.

import ./support/linker { Linker, Order, folder_count }

const size = 100_000

type Side = owners | children

// Gives one folder many owners and many children, with all of one side before any of the other.
fn surround_one_folder(first: Side) {
  busy = folder_count - 1
  owners = List.filled_by(busy / 2, at => (busy, at))
  children = List.filled_by(busy / 2, at => (busy / 2 + at, busy))
  links = if first == :owners { owners + children } else { children + owners }

  var linker = Linker.with_folders("one busy folder, {first} first")
  for (child, owner) in links { linker.link(child, [owner]) }
  linker.trial.end()
}

// Links many resources between a top that has many owners and a bottom that has many children.
fn link_between_busy_ones(adding: Order) {
  count = 33_000
  (top, bottom, first_middle) = (0, count + 1, 2 * count + 2)
  var linker = Linker.new("between busy ones, added {adding}", adding.of(first_middle + count))
  for n in 1..=count { linker.link(top, [top + n]) }
  for n in 1..=count { linker.link(bottom + n, [bottom]) }
  for middle in first_middle..first_middle + count {
    linker.link(middle, [top])
    linker.link(bottom, [middle])
  }

  linker.refuse(top, [bottom + 1])
  linker.trial.end()
}

type Squeeze = downward | upward | inward

// Puts each new resource between the two that are closest, in a chain with a busy one at each end.
fn squeeze_between_busy_ones(squeeze: Squeeze) {
  count = size / 4
  var linker = Linker.new("squeezed {squeeze}", Order.forward.of(size)), above = 0, below = 1
  for n in 1..count {
    linker.link(above, [2 * n])
    linker.link(2 * n + 1, [below])
  }

  for middle in 2 * count..size {
    linker.link(middle, [above])
    linker.link(below, [middle])
    goes_down = squeeze == :downward or (squeeze == :inward and middle % 2 == 0)
    if goes_down { above = middle } else { below = middle }
  }

  linker.refuse(2, [3])
  linker.trial.end()
}

// Two resources with many children each take turns to own the other. Neither has another owner, so
// the children needn't be searched.
fn swap_busy_ones() {
  (left, right, count) = (0, 1, 50_000)
  var linker = Linker.new("busy ones swapped", Order.forward.of(2 + 2 * count))
  for n in 0..count { linker.link(2 + n, [left]) }
  for n in 0..count { linker.link(2 + count + n, [right]) }
  for _ in 0..100_000 {
    for (child, owner) in [(left, right), (right, left)] {
      linker.link(child, [owner])
      linker.registry.unlink(linker.ids[child], linker.ids[owner])
    }
  }

  linker.trial.end()
}

// A project has many folders, each with a file, and the files form a chain. So a short cycle
// through a folder lies beside a long one through the files.
fn refuse_short_cycles() {
  count = size / 2
  var linker = Linker.new("short cycles beside long ones", Order.forward.of(2 * count + 1))
  for folder in 1..=count {
    file = count + folder
    linker.link(folder, [0])
    linker.link(file, [folder, file - 1])
    linker.refuse(0, [file])
  }

  linker.trial.end()
}

fn main() {
  for first in Side.all { surround_one_folder(first) }
  for adding in Order.all { link_between_busy_ones(adding) }
  for squeeze in Squeeze.all { squeeze_between_busy_ones(squeeze) }
  swap_busy_ones()
  refuse_short_cycles()
}
