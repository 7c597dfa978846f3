// A slow, plain version of the rules, which shares no code with the package. It keeps one list of
// links, and applies each rule to every resource until nothing changes.

import deletion { Mode, Status }

pub data Thing { status: Status = :live, holds: Set<Text>, is_cleaning: Bool = false }
pub data Link { child: Int, owner: Int, is_blocking: Bool }

// A resource is known by its position. The methods that return a Bool say if the call is accepted.
pub data Model {
  things: List<Thing> = [],
  links: List<Link> = [],
  waits: Set<(Int, Int)> = Set(),  // Each owner that has ever had to wait, and for which child.
}

pub fn Model.is_live(self, at: Int) -> Bool { @things[at].status == :live }
pub fn Model.is_marked(self, at: Int) -> Bool { @things[at].status is :deleting(_) }
fn Model.is_in(self, at: Int, mode: Mode) -> Bool { @things[at].status == :deleting(mode) }

pub fn Model.has_live_owner(self, at: Int) -> Bool {
  @links.any(link => link.child == at and @is_live(link.owner))
}

pub fn Model.waits_for(self, at: Int) -> List<Int> {
  if not @is_in(at, :foreground) { return [] }
  blocking = @links.filter(link => link.owner == at and link.is_blocking and @is_marked(link.child))
  blocking.map(link => link.child).sorted()
}

// How many resources are on a shortest chain of waits between these two, or 0 if there's none.
pub fn Model.chain_size(self, top: Int, bottom: Int) -> Int {
  if not @is_marked(top) { return 0 }
  if top == bottom { return 1 }
  sizes = @waits_for(top).map(child => @chain_size(child, bottom))
  sizes.filter(size => size > 0).min().map(size => size + 1) else 0
}

fn Model.owns(self, owner: Int, child: Int) -> Bool {
  owner == child or @links.any(link => link.child == child and @owns(owner, link.owner))
}

pub fn Model.link(edit self, child: Int, links: [Link]) -> Bool {
  if not @is_live(child) { return false }
  if links.any(link => @things[link.owner].status == :removed or @owns(child, link.owner)) {
    return false
  }

  var is_late = false
  for link in links {
    is_new = not @links.any(other => other.child == child and other.owner == link.owner)
    if is_new and @is_marked(link.owner) and not @is_in(link.owner, :orphan) { is_late = true }
    _ = @unlink(child, link.owner)
    @links.push(link)
  }

  if is_late and not @has_live_owner(child) { _ = @delete(child, :background) }
  true
}

pub fn Model.unlink(edit self, child: Int, owner: Int) -> Bool {
  if not @is_live(child) { return false }
  @links.retain(link => link.child != child or link.owner != owner)
  true
}

pub fn Model.delete(edit self, at: Int, mode: Mode) -> Bool {
  match @things[at].status {
    :removed => {}
    :deleting(:orphan) => return mode == :orphan
    :deleting(_) if mode == :orphan => return false
    :deleting(_) => if mode == :foreground { @things[at].status = :deleting(mode) }
    :live => {
      @things[at].status = :deleting(mode)
      if mode != :orphan { @spread(at) }
    }
  }

  @settle()
  true
}

pub fn Model.finish(edit self, at: Int, hold: Str) -> Bool {
  if not @things[at].holds.has(hold) { return true }
  if not @things[at].is_cleaning { return false }
  @things[at].holds.swap_remove(hold)
  @settle()
  true
}

fn Model.spread(edit self, root: Int) {
  var taken: List<Int> = [root]
  while @links.first_where(link => {
    taken.has(link.owner) and @is_live(link.child) and not @has_live_owner(link.child)
  }) is some(link) {
    taken.push(link.child)
    @things[link.child].status = :deleting(:background)
  }
}

fn Model.settle(edit self) {
  while @links.first_where(link => {
    @is_in(link.owner, :foreground) and @is_in(link.child, :background)
  }) is some(link) {
    @things[link.child].status = :deleting(:foreground)
  }

  for at in 0..@things.size {
    for child in @waits_for(at) { @waits.add((at, child)) }
  }

  for _ in 0..@things.size {
    for at in 0..@things.size {
      if not @is_marked(at) or not @waits_for(at).is_empty() { continue }
      @things[at].is_cleaning = true
      if @things[at].holds.is_empty() {
        @things[at].status = :removed
        @links.retain(link => link.child != at and link.owner != at)
      }
    }
  }
}
