// Helpers for the tests of the whole simulation, which are in walking.tests, pose.tests,
// spills.tests, ledger.tests and undo.tests. They're here so that they can reach inside a `World`.

pub fn under_way() -> World {
  var world = World()
  world.advance(36.0)
  world
}

pub fn tick(edit world: World) { world.tick(longest_tick) }

pub fn walk_to(edit world: World, who: Who, plank: Int) {
  while not world.body(who).x.is_near(plank_x(plank), 10.0) { tick(edit world) }
}

// Has a yak throw a piece at a plank, as though its load had swung.
pub fn throw(edit world: World, who: Who, plank: Int) {
  world.cargo.spill(who, world.pose(who).saddle(), plank, world.deck.time)
}

pub fn carried(world: World) -> List<Int> { Who.all.map(who => world.cargo.account(who).carried) }
