// Keeps the setback of each unfinished cleanup that has failed, and the order of their retries.

part of deletion

pub type AttemptState =
  | waiting(Int)  // For a retry at this time.
  | parked
  | running  // The next attempt has been handed out.

// What the registry stores about a cleanup that has failed, in order to retry it. It's only public
// because it's saved, and a caller reads a Failure instead.
pub data Setback {
  attempt: Int,  // The last one that failed.
  reason: Text,
  count: Int,  // The failures since it was last resumed.
  state: AttemptState,
} where 1 <= attempt < Int.max_value() and 0 <= count <= attempt

fn Setback.retry_time(self) -> Int? {
  if @state is :waiting(time) { time } else { none }
}

fn Setback.resumed(self, now: Int) -> Setback {
  if @state == :running { return self }
  Setback { ..self, count: 0, state: :waiting(min(@retry_time() else now, now)) }
}

// The setbacks of one resource, with the waiting ones in order of retry time and then hold.
type Setbacks {
  by_hold: Map<Text, Setback> = Map(),
  by_time: SortedMap<(Int, Text), ()> = SortedMap.new(),
  is_held_back: Bool = false,
}
  claim @by_time.is_valid()
  claim every time: Int, hold: Text { @by_time.has((time, hold)) == @waits_until(hold, time) }

// Replaces a hold's setback, or removes it.
fn Setbacks.set(edit self, hold: Str, take setback: Setback?) {
  claim @setback(hold) == old setback and @is_held_back == old @is_held_back
  claim every other: Text {
    other == hold or @setback(other) == (old self).setback(other)
  }

  if @by_hold.get(hold)?.retry_time() is some(time) { _ = @by_time.remove((time, hold)) }
  if setback?.retry_time() is some(time) { _ = @by_time.put((time, hold), ()) }
  if take setback is some(given) { @by_hold[hold] = given } else { @by_hold.swap_remove(hold) }
}

// Returns the time and the hold of the retry that comes first.
fn Setbacks.first(self) -> (Int, Str)? {
  claim if result is some((time, hold)) { @waits_until(hold, time) }
  claim every other: Text, later: Int {
    if @waits_until(other, later) {
      result is some((time, hold)) and (time < later or (time == later and hold <= other))
    }
  }

  entry = try @by_time.first()
  (entry.key.0, entry.key.1[..])
}

fn Setbacks.next_time(self) -> Int? {
  claim if result is some(time) {
    not @is_held_back and any hold: Text { @waits_until(hold, time) }
  }

  claim every hold: Text, later: Int {
    if @waits_until(hold, later) and not @is_held_back { result is some(time) and time <= later }
  }

  if @is_held_back { none } else { @first()?.0 }
}

// The queue has only each resource's next retry, so holding one back takes a single step, however
// many of its cleanups are waiting.
type Schedule {
  resources: Map<Id, Setbacks> = Map(),  // A resource is only here while it has a setback.
  queue: SortedMap<(Int, Int), ()> = SortedMap.new(),  // Each one's next time, and its id's number.
}
  claim @queue.is_valid()
  claim every time: Int, id: Id {
    @queue.has((time, id.number)) == (@resources.has(id) and @resources[id].next_time() == time)
  }

type Retry { time: Int, id: Id, hold: Text }

fn Schedule.get(self, id: Id, hold: Str) -> read Setback? {
  setbacks = try @resources.get(id)
  setbacks.by_hold.get(hold)
}

// Replaces a cleanup's setback, or removes it.
fn Schedule.set(edit self, id: Id, hold: Str, take setback: Setback?) {
  claim @setback(id, hold) == old setback
  claim every other: Id, name: Text {
    (other == id and name == hold) or @setback(other, name) == (old self).setback(other, name)
  }

  claim every other: Id, name: Text {
    if @setback(other, name) is not none { @is_held_back(other) == (old self).is_held_back(other) }
  }

  if setback is none and not @resources.has(id) { return }

  edit setbacks = @resources.get_or_insert_by(id, () => Setbacks {})
  earlier = setbacks.next_time()
  setbacks.set(hold, setback)
  requeue(edit @queue, id, earlier, setbacks.next_time())
  if setbacks.by_hold.is_empty() { @resources.swap_remove(id) }
}

fn Schedule.set_held_back(edit self, id: Id, is_held_back: Bool) {
  claim every other: Id, hold: Text { @setback(other, hold) == (old self).setback(other, hold) }
  claim if @resources.has(id) { @is_held_back(id) == is_held_back }
  claim every other: Id {
    other == id or @is_held_back(other) == (old self).is_held_back(other)
  }

  edit setbacks = @resources.get(id) else return
  earlier = setbacks.next_time()
  setbacks.is_held_back = is_held_back
  requeue(edit @queue, id, earlier, setbacks.next_time())
}

fn requeue(edit queue: SortedMap<(Int, Int), ()>, id: Id, earlier: Int?, next: Int?) {
  proved require queue.is_valid()
  claim queue.is_valid()
  claim every time: Int, number: Int {
    queue.has((time, number))
      == ((number == id.number and next == time)
        or ((old queue).has((time, number)) and not (number == id.number and earlier == time)))
  }

  if earlier is some(time) { _ = queue.remove((time, id.number)) }
  if next is some(time) { _ = queue.put((time, id.number), ()) }
}

// Returns the retry that comes first: by time, then oldest resource, then hold name.
fn Schedule.first(self) -> Retry? {
  claim if result is some(first) { @offers(first.id, first.hold, first.time) }
  claim every id: Id, hold: Text, time: Int {
    if @offers(id, hold, time) {
      result is some(first) and is_in_order(first.time, first.id, first.hold, time, id, hold)
    }
  }

  prove every id: Id, hold: Text, later: Int {
    if @offers(id, hold, later) {
      @resources[id].next_time() is some(time) and time <= later and @queue.has((time, id.number))
    }
  }

  entry = try @queue.first()
  id = Id { number: entry.key.1 }
  prove @queue.has((entry.key.0, id.number))
  (time, hold) = @resources.get(id)?.first() else panic("a resource in the queue has a retry")
  Retry { time, id, hold }
}

// Returns the holds of a resource that have a setback, in sorted order.
fn Schedule.holds(self, id: Id) -> List<Text> {
  claim result.all_distinct(hold => hold)
  claim every hold: Text { result.has(hold) == (@setback(id, hold) is not none) }

  setbacks = @resources.get(id) else return []
  setbacks.by_hold.keys().sorted()
}

// Returns each cleanup that has a setback, by oldest resource and then hold name.
fn Schedule.keys(self) -> List<(Id, Text)> {
  claim every id: Id, hold: Text { result.has((id, hold)) == (@setback(id, hold) is not none) }

  oldest_first(@resources.keys()).flat_map(id => @holds(id).map(hold => (id, hold)))
}

// Returns the number of a due cleanup's running attempt, or none if it's waiting or parked.
fn Schedule.running_attempt(self, id: Id, hold: Str) -> Int? {
  setback = @get(id, hold) else return 1
  if setback.state == :running { setback.attempt + 1 } else { none }
}

// --- Terms for the claims about the schedule's insides ---

spec fn Setbacks.setback(self, hold: Str) -> Setback? {
  if @by_hold.has(hold) { @by_hold[hold] } else { none }
}

spec fn Setbacks.waits_until(self, hold: Str, time: Int) -> Bool {
  @by_hold.has(hold) and @by_hold[hold].state is :waiting(until) and until == time
}

spec fn Schedule.setback(self, id: Id, hold: Str) -> Setback? {
  if @resources.has(id) { @resources[id].setback(hold) } else { none }
}

spec fn Schedule.is_held_back(self, id: Id) -> Bool {
  @resources.has(id) and @resources[id].is_held_back
}

// Whether a cleanup is waiting for this time, and isn't held back.
spec fn Schedule.offers(self, id: Id, hold: Str, time: Int) -> Bool {
  @resources.has(id) and not @resources[id].is_held_back and @resources[id].waits_until(hold, time)
}
