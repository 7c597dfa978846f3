// The terms that the claims about failures and retries are written in. None of this is compiled.

part of deletion

// The first wait, doubled for each further failure, with no upper limit.
spec fn doubled(first_wait: Int, count: Int) -> Int {
  claim if first_wait >= 0 { result >= first_wait }

  if count <= 1 { first_wait } else { 2 * doubled(first_wait, count - 1) }
}

spec fn Policy.wait(self, count: Int) -> Int { min(doubled(@first_wait, count), @longest_wait) }

spec fn Setbacks.latest(self, hold: Str) -> Setback? {
  if @by_hold.has(hold) { @by_hold[hold] } else { none }
}

spec fn Setbacks.waits_until(self, hold: Str, time: Int) -> Bool {
  @by_hold.has(hold) and @by_hold[hold].state is :waiting(until) and until == time
}

spec fn Schedule.latest(self, id: Id, hold: Str) -> Setback? {
  if @resources.has(id) { @resources[id].latest(hold) } else { none }
}

spec fn Schedule.is_held_back(self, id: Id) -> Bool {
  @resources.has(id) and @resources[id].is_held_back
}

// Whether a cleanup is waiting for this time, and isn't held back.
spec fn Schedule.offers(self, id: Id, hold: Str, time: Int) -> Bool {
  @resources.has(id) and not @resources[id].is_held_back and @resources[id].waits_until(hold, time)
}

// Whether the first of two retries goes before the second, or is the same one.
spec fn is_in_order(time: Int, id: Id, hold: Str, later: Int, other: Id, name: Str) -> Bool {
  time < later or (time == later and (id.number < other.number or (id == other and hold <= name)))
}
