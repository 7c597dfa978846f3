// Keeps the latest failure of each unfinished cleanup, and the order of their retries.

part of deletion

pub type AttemptState =
  | waiting(Int)  // For a retry at this time.
  | parked
  | running  // The next attempt has been handed out.

// A cleanup's latest failure, and what has become of the cleanup since.
pub data Setback {
  attempt: Int,
  reason: Text,
  count: Int,  // The failures since it was last resumed.
  state: AttemptState,
} where 1 <= attempt < Int.max_value() and 0 <= count <= attempt

fn Setback.retry_time(self) -> Int? {
  if @state is :waiting(time) { time } else { none }
}

fn Setback.resumed(self, now: Int) -> Setback {
  if @state == :running { return self }
  Setback { ..self, count: 0, state: :waiting(min(@retry_time() else now, now)) }
}

// The setbacks of one resource, with the waiting ones in order of retry time and then hold.
type Setbacks {
  by_hold: Map<Text, Setback> = Map(),
  by_time: SortedMap<(Int, Text), ()> = SortedMap.new(),
  is_held_back: Bool = false,
}

// Replaces a hold's setback, or removes it.
fn Setbacks.set(edit self, hold: Str, take setback: Setback?) {
  if @by_hold.get(hold)?.retry_time() is some(time) { _ = @by_time.remove((time, hold)) }
  if setback?.retry_time() is some(time) { _ = @by_time.put((time, hold), ()) }
  if take setback is some(latest) { @by_hold[hold] = latest } else { @by_hold.swap_remove(hold) }
}

fn Setbacks.next_time(self) -> Int? {
  if @is_held_back { none } else { @by_time.first()?.key.0 }
}

// The queue has only each resource's next retry, so holding one back takes a single step, however
// many of its cleanups are waiting.
type Schedule {
  resources: Map<Id, Setbacks> = Map(),  // A resource is only here while it has a setback.
  queue: SortedMap<(Int, Int), ()> = SortedMap.new(),  // Each one's next time, and its id's number.
}

type Retry { time: Int, id: Id, hold: Text }

fn Schedule.get(self, id: Id, hold: Str) -> read Setback? {
  setbacks = try @resources.get(id)
  setbacks.by_hold.get(hold)
}

// Replaces a cleanup's setback, or removes it.
fn Schedule.set(edit self, id: Id, hold: Str, take setback: Setback?) {
  if setback is none and not @resources.has(id) { return }

  edit setbacks = @resources.get_or_insert_by(id, () => Setbacks {})
  earlier = setbacks.next_time()
  setbacks.set(hold, setback)
  requeue(edit @queue, id, earlier, setbacks.next_time())
  if setbacks.by_hold.is_empty() { @resources.swap_remove(id) }
}

fn Schedule.set_held_back(edit self, id: Id, is_held_back: Bool) {
  edit setbacks = @resources.get(id) else return
  earlier = setbacks.next_time()
  setbacks.is_held_back = is_held_back
  requeue(edit @queue, id, earlier, setbacks.next_time())
}

fn requeue(edit queue: SortedMap<(Int, Int), ()>, id: Id, earlier: Int?, next: Int?) {
  if earlier is some(time) { _ = queue.remove((time, id.number)) }
  if next is some(time) { _ = queue.put((time, id.number), ()) }
}

// Returns the retry that comes first: by time, then oldest resource, then hold name.
fn Schedule.first(self) -> Retry? {
  (time, number) = (try @queue.first()).key
  id = Id { number }
  first = @resources.get(id)?.by_time.first() else panic("a resource in the queue has a retry")
  Retry { time, id, hold: first.key.1 }
}

// Returns the holds of a resource that have a setback, in sorted order.
fn Schedule.holds(self, id: Id) -> List<Text> {
  setbacks = @resources.get(id) else return []
  setbacks.by_hold.keys().sorted()
}

// Returns each cleanup that has a setback, by oldest resource and then hold name.
fn Schedule.keys(self) -> List<(Id, Text)> {
  oldest_first(@resources.keys()).flat_map(id => @holds(id).map(hold => (id, hold)))
}

// Returns the number of a due cleanup's running attempt, or none if it's waiting or parked.
fn Schedule.running_attempt(self, id: Id, hold: Str) -> Int? {
  setback = @get(id, hold) else return 1
  if setback.state == :running { setback.attempt + 1 } else { none }
}
