// What it means for a save to lose nothing.

part of deletion

spec fn Registry.agrees_with(self, saved: SavedRegistry) -> Bool {
  @last_number == saved.last_number
    and @policy == (saved.policy else Policy {})
    and (every id: Id { @protected.has(id) == saved.protected.has(id) })
    and @graph.has_just_setbacks(saved.failures)
    and (every each in saved.resources { @graph.agrees_with(each) })
    and (every each in saved.resources { @graph.has_owners(each.id, each.owners) })
    and (every id: Id {
      if @graph.has(id) { saved.resources.any(each => each.id == id) }
    })
}

// This has a resource's name, its holds, and how far its deletion has got. It leaves out the links.
spec fn Graph.agrees_with(self, saved: SavedResource) -> Bool {
  @is_named(saved.id, saved.name)
    and @mode(saved.id) == saved.mode
    and @is_cleaning(saved.id) == saved.is_cleaning
    and every hold: Text { @has_hold(saved.id, hold) == saved.holds.has(hold) }
}

// The graph has each of these once, with its name and holds, and has no others.
spec fn Graph.has_just(self, resources: [SavedResource]) -> Bool {
  resources.all_distinct(each => each.id)
    and (every each in resources { @is_named(each.id, each.name) })
    and (every each in resources {
      every hold: Text { @has_hold(each.id, hold) == each.holds.has(hold) }
    })
    and (every id: Id {
      if @has(id) { resources.any(each => each.id == id) }
    })
}

spec fn Graph.has_just_setbacks(self, saved: [SavedFailure]) -> Bool {
  (every each in saved { @setback(each.id, each.hold) == each.latest })
    and every id: Id, hold: Text {
      if @setback(id, hold) is not none { saved.any(each => each.id == id and each.hold == hold) }
    }
}
