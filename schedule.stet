// Keeps the latest failure of each unfinished cleanup.

part of deletion

pub type AttemptState =
  | waiting(Int)  // For a retry at this time.
  | parked
  | running  // The next attempt has been handed out.

// A cleanup's latest failure, and what has become of the cleanup since.
pub data Setback {
  attempt: Int,
  reason: Text,
  count: Int,  // The failures since it was last resumed.
  state: AttemptState,
} where 1 <= attempt < Int.max_value() and 0 <= count <= attempt

// A resource only has an entry while it has a setback.
type Schedule { resources: Map<Id, Setbacks> = Map() }

// Those of one resource.
type Setbacks { by_hold: Map<Text, Setback> = Map() }

fn Schedule.get(self, id: Id, hold: Str) -> read Setback? {
  setbacks = try @resources.get(id)
  setbacks.by_hold.get(hold)
}

fn Schedule.put(edit self, id: Id, hold: Str, take setback: Setback) {
  @resources.get_or_insert(id, Setbacks {}).by_hold[hold] = setback
}

fn Schedule.remove(edit self, id: Id, hold: Str) {
  edit setbacks = @resources.get(id) else return
  setbacks.by_hold.swap_remove(hold)
  if setbacks.by_hold.is_empty() { @resources.swap_remove(id) }
}

// Returns the holds of a resource that have a setback, in sorted order.
fn Schedule.holds(self, id: Id) -> List<Text> {
  setbacks = @resources.get(id) else return []
  setbacks.by_hold.keys().sorted()
}

// Returns the number of a due cleanup's running attempt, or none if it's waiting or parked.
fn Schedule.running_attempt(self, id: Id, hold: Str) -> Int? {
  setback = @get(id, hold) else return 1
  if setback.state == :running { setback.attempt + 1 } else { none }
}
