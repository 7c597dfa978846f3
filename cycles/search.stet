// Finds a short cycle quickly, even if it lies beside a long one.
//
// A Search looks like a Sweep, but neither can do the other's job. A sweep has to go in order of
// rank, to know what it can leave where it is, and so it may take the long way round a short cycle.
// A search goes nearest first, but finds no new ranks. Every answer would be the same without it.

part of deletion

// A sweep's effort, plus the links that it would pass next.
type Cost = Int where 0 <= it <= 1 << 57

// Starts the search again each time that the sweeps' cost has doubled. So it keeps up with them,
// and all of its tries together cost only a few times as much.
type SearchPacer {
  limit: Int = 64,  // A sweep that's this short needs no search beside it.
}

// Searches if the sweeps have outrun the last try, and says whether that found a cycle.
fn SearchPacer.finds_cycle(
  edit self,
  graph: Graph,
  child: Id,
  owners: [Owner],
  cost: Cost,
) -> Bool {
  proved require graph.is_consistent() and graph.has(child)
  proved require every owner in owners { graph.has(owner.id) }
  claim if result { graph.is_at_or_above(child, owners) }

  if cost <= @limit { return false }
  @limit = 2 * cost
  graph.finds_short_cycle(child, owners, @limit)
}

// Searches up from the owners and down from the child, nearest first, and says whether the two meet
// before both would follow more than `limit` links.
fn Graph.finds_short_cycle(self, child: Id, owners: [Owner], limit: Int) -> Bool {
  proved require @is_consistent() and @has(child) and every owner in owners { @has(owner.id) }
  claim if result { @is_at_or_above(child, owners) }

  var up = Search.new(owners.map(owner => owner.id)), down = Search.new([child])
  while up.next() is some(above) and down.next() is some(below) {
    invariant every id: Id {
      if up.seen.has(id) { @is_at_or_above(id, owners) }
    }

    invariant every id: Id {
      if down.seen.has(id) { @is_at_or_below(id, child) }
    }

    if down.seen.has(above) or up.seen.has(below) { return true }

    up_links = @node(above).owners
    down_links = @node(below).children
    up_cost = up.links_followed + up_links.size
    down_cost = down.links_followed + down_links.size
    if min(up_cost, down_cost) > limit { break }
    if up_cost < down_cost { up.follow(up_links.keys()) } else { down.follow(down_links.keys()) }
  }

  false
}

// A breadth-first search, which has followed the links of the first `done` that it found.
type Search { found: List<Id>, seen: Set<Id>, done: Size = 0, links_followed: Size = 0 }
  claim @done <= @found.size and every id: Id { @seen.has(id) == @found.has(id) }

fn Search.new(take starts: List<Id>) -> Search { Search { seen: Set.of(starts), found: starts } }

fn Search.next(self) -> Id? { try @found.get(@done) }

// Moves past the next resource, whose links lead to these.
fn Search.follow(edit self, ids: [Id]) {
  proved require @done < @found.size
  claim every id: Id { @seen.has(id) == ((old @seen).has(id) or ids.has(id)) }

  for id in ids {
    @links_followed += 1
    if @seen.add(id) { @found.push(id) }
  }

  @done += 1
}
