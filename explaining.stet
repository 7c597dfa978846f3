// Says what's blocking an unfinished deletion.

part of deletion

// A marked resource that stands in a deletion's way, and what keeps it from being removed. The
// resource that was asked about counts as one too. `running` is named from before cleanups could
// fail, so it also has those that are waiting for a retry or parked.
pub data Blocker {
  resource: Resource,
  running: List<Text>,       // Holds whose cleanups have been handed out, and not finished.
  queued: List<Text>,        // Holds whose cleanups will be handed out once the children are gone.
  children: List<Resource>,  // The children that have to go first.

  // The latest failure of each hold in `running` that has had one. It may be waiting or parked.
  failures: List<Failure> = [],
}

// The resource that was asked about, and then all that blocks it, nearest first. Each is listed
// once, since with shared children there can be exponentially many chains.
pub type Explanation { pub readonly blockers: List<Blocker>, reached_from: Map<Id, Resource> }

// Returns each resource that's marked and not yet removed, oldest first.
pub fn Registry.unfinished(self) -> List<Resource> {
  claim every each in result { @graph.has_resource(each) and @graph.is_marked(each.id) }
  claim every id: Id {
    if @graph.is_marked(id) { result.any(each => each.id == id) }
  }

  ids = @graph.nodes.filter_map((id, node) => if node.mode is none { none } else { some(id) })
  @graph.resources(oldest_first(ids))
}

// Says why a marked resource hasn't been removed. A live or removed one has no blockers.
pub fn Registry.explain(self, id: Id) -> Explanation fails Problem {
  claim succeeds == (1 <= id.number <= @last_number)
  claim if succeeds {
    if @graph.is_marked(id) {
      @graph.lists_blockers(id, result.blockers.map(blocker => blocker.resource.id))
    } else {
      result.blockers.is_empty()
    }
  }

  claim if succeeds {
    every blocker in result.blockers { @graph.is_described_by(blocker) }
  }

  // A deletion is only ever stuck on a cleanup that was handed out, and the explanation names it.
  claim if succeeds and @graph.is_marked(id) {
    any blocker in result.blockers { not blocker.running.is_empty() }
  }

  if @status(id) is not :deleting(_) { return Explanation { blockers: [], reached_from: Map() } }

  var blockers = List<Blocker>(), reached_from = Map<Id, Resource>(), found: List<Id> = [id]
  while blockers.size < found.size {
    invariant blockers.size <= found.size and found.size > 0 and found[0] == id
    invariant every at, blocker in blockers { blocker.resource.id == found[at] }
    invariant every other in found { @graph.is_marked(other) }
    invariant every other: Id {
      if reached_from.has(other) { found.has(other) }
    }

    invariant every at in 1..found.size {
      any earlier in 0..at { @graph.is_blocked_by(found[earlier], found[at]) }
    }

    invariant every at in 0..blockers.size {
      every child: Id {
        if @graph.is_blocked_by(found[at], child) { reached_from.has(child) }
      }
    }

    blocker = @graph.blocker(found[blockers.size])
    spec reached_before = reached_from
    for turn, child in blocker.children {
      invariant every other: Id {
        if reached_before.has(other) { reached_from.has(other) }
      }

      invariant every at in 1..found.size {
        any earlier in 0..at { @graph.is_blocked_by(found[earlier], found[at]) }
      }

      invariant every at in 0..turn { reached_from.has(blocker.children[at].id) }

      if reached_from.has(child.id) { continue }
      reached_from[child.id] = blocker.resource
      found.push(child.id)
    }

    blockers.push(blocker)
  }

  prove blockers.map(blocker => blocker.resource.id) == found
  proof blockers_end_at_a_cleanup(@graph, id, found)
  Explanation { blockers, reached_from }
}

// Returns a shortest chain from the resource that was asked about down to one of its blockers, with
// both ends. Each is blocked by the next. It's empty if this explanation doesn't list that one.
pub fn Explanation.chain_to(self, blocker: Blocker) -> List<Resource> {
  var chain: List<Resource> = [blocker.resource]
  while @reached_from.get(chain[chain.size - 1].id) is some(parent) { chain.push(parent) }
  chain.reverse()
  if @blockers.first()?.resource == chain[0] { chain } else { [] }
}

fn Graph.blocker(self, id: Id) -> Blocker {
  proved require @is_consistent() and @is_marked(id)
  claim result.resource.id == id and @is_described_by(result)

  node = @node(id)
  holds = node.hold_list()
  children: List<Id> = if @is_blocked(id) { oldest_first(node.marked_blocking.keys()) } else { [] }
  prove every child: Id { children.has(child) == @is_blocked_by(id, child) }
  Blocker {
    resource: @resource(id),
    running: if node.is_cleaning { holds } else { [] },
    queued: if node.is_cleaning { [] } else { holds },
    children: @resources(children),
    failures: @failures_of(id),
  }
}

Blocker is Shown {
  fn text(self) -> Text {
    details = Map.of(@failures, failure => (failure.cleanup.hold, " ({failure.details()})"))
    running = @running.map(hold => "cleanup {as_word(hold)}{details.get(hold) else ""}")
    children = @children.map(child => as_word(child.name))
    queued = @queued.map(hold => "cleanup {as_word(hold)}")
    later = if queued.is_empty() { "" } else { ", then {queued.join(", ")}" }
    "{as_word(@resource.name)} waits for {(running + children).join(", ")}{later}"
  }
}

fn Failure.details(self) -> Text {
  ending = match @outlook {
    :retry_at(time) => "retry at {time}"
    :held_back => "held back"
    :parked => "parked"
    :running(attempt) => "attempt {attempt} running"
  }

  "attempt {@cleanup.attempt} failed: {quoted(@reason)}; {ending}"
}

// There's a line for each blocker. Its "waits for" covers both holds and children.
pub Explanation is Shown {
  fn text(self) -> Text {
    if @blockers.is_empty() { return "nothing to wait for" }
    @blockers.map(blocker => blocker.text()).join("\n")
  }
}

// Quotes a name if it could be mistaken for the text around it, or has a character to escape.
fn as_word(name: Str) -> Text {
  claim every c in result.chars { not can_garble(c) }

  is_odd =
    name.chars.any(c => c.is_space() or c.is_unsafe_to_print() or can_garble(c) or c is ',' | '"')
  if name.is_empty() or is_odd { quoted(name) } else { name }
}

// Writes text as a JSON string that's safe to print. Don't print `json.quote` itself, which leaves
// the characters that can garble as they are.
fn quoted(text: Str) -> Text {
  claim every c in result.chars { not can_garble(c) }

  var safe = ""
  for c in json.quote(text).chars {
    if can_garble(c) { safe.add("\\u{Int(c).hex(4)}") } else { safe.push_char(c) }
  }

  safe
}

// Whether JSON allows a character raw, though it could garble a terminal or a log. These are the
// controls, the line and paragraph separators, the byte order mark and the marks of direction.
fn can_garble(c: Char) -> Bool {
  c is '\u{7f}'..='\u{9f}' | '\u{2028}' | '\u{2029}' | '\u{feff}'
    or c is '\u{61c}' | '\u{200e}' | '\u{200f}' | '\u{202a}'..='\u{202e}' | '\u{2066}'..='\u{2069}'
}
