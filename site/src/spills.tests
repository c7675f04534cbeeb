// How pieces are spilled, lost, rescued and delivered, on the whole simulation.
import ./crossing { span }
import ./herd { Who }
import ./moves { bounce_under, try_to_lift }
import ./stance { Leg }
import ./world { World, carried, throw, tick, under_way, walk_to }

test "left alone for three minutes, the caravan delivers three pieces for each safe crossing" {
  set_time_limit(120s)
  var world = under_way()
  if each(none, some(0), some(1)) is some(first_gap) {
    // Each of these is lifted out as soon as no hoof is on it.
    while world.crossing.planks_out() < 32 {
      for plank in first_gap..span by 2 { try_to_lift(edit world, plank) }
      tick(edit world)
    }
  }

  for _ in 0..(180 * 60) {
    tick(edit world)
    expect world.cargo.delivered() == 3 * world.crossings()
    expect world.cargo.spills == 0 and world.cargo.lost() == 0
    for who in Who.all {
      has_crossed = Leg.all.all(leg => world.stance(who).foothold(leg) >= 64)
      expect world.cargo.account(who).carried == if has_crossed { 0 } else { 3 }
    }
  }

  expect world.crossings() > 5
}

test "one bounce under a yak that's walking mid-bridge throws one piece, at any point in its stride" {
  set_time_limit(120s)
  who = each(Who.all)
  var walking = under_way()
  walk_to(edit walking, who, 30)
  for _ in 0..30 {
    walking.advance(0.1)
    var world = copy walking
    expect world.yak(who).mood == :walking
    bounce_under(edit world, who)
    world.advance(2.5)
    expect world.cargo.account(who).carried == 2
    expect world.crossing.pieces.count((_, lying) => lying.piece.owner == who) == 1
  }
}

test "a taut bridge that nobody jiggles keeps every load well short of spilling, whatever its gaps" (
  is_out: [Bool; 64],
  are_gaps_narrow: Bool,
) {
  set_time_limit(120s)
  var world = under_way()
  for frame in 0..2400 {
    if frame == 1200 { world.mend() }
    if frame % 400 == 0 {
      for plank in 0..span {
        if are_gaps_narrow and not world.crossing.has_plank(plank - 1) { continue }
        if is_out[(plank + frame / 1200) % span] { try_to_lift(edit world, plank) }
      }
    }

    tick(edit world)
    expect Who.all.all(who => world.body(who).sway().abs().to_degrees() < 40.0)
  }

  expect world.cargo.spills == 0
}

test "however it's bounced, Norbu spills near his hooves, two seconds apart, and never kneeling" {
  frames_between_bounces = each(1, 20, 45, 58, 130)
  var world = under_way(), spill_frames = List<Int>(), held_on_kneeling = false
  walk_to(edit world, :norbu, 32)
  for frame in 0..900 {
    if frame % frames_between_bounces == 0 { bounce_under(edit world, :norbu) }
    carried = world.cargo.account(:norbu).carried
    tick(edit world)
    is_kneeling = world.yak(:norbu).mood == :kneeling
    if is_kneeling and carried > 0 and world.body(:norbu).swings_hard() { held_on_kneeling = true }
    if world.cargo.account(:norbu).carried == carried { continue }
    expect world.cargo.account(:norbu).carried == carried - 1 and not is_kneeling
    expect spill_frames.all(earlier => frame - earlier >= 120)
    flight =
      world.cargo.flights.last_where(one => one.piece.owner == :norbu) else panic("it's in the air")
    expect Leg.all.any(leg => (flight.plank - world.stance(:norbu).plank(leg)).abs() <= 4)
    spill_frames.push(frame)
  }

  if frames_between_bounces == 58 { expect spill_frames.size == 1 and held_on_kneeling }
  if frames_between_bounces == 130 { expect spill_frames.size == 3 }
}

test "a piece is lost if the plank that it's flying toward is lifted out before it comes down" {
  var world = under_way()
  throw(edit world, :momo, 44)
  world.advance(0.7)
  world.lift_out(44)
  expect world.cargo.flights.size == 1 and world.cargo.lost() == 0
  world.advance(0.2)
  expect world.cargo.flights.is_empty() and world.crossing.pieces.is_empty()
  expect world.cargo.lost() == 1 and world.cargo.falls.size == 1
  world.advance(2.0)
  expect world.cargo.lost() == 1 and world.cargo.falls.is_empty()
}

test "pieces that come down on one plank in the same tick settle side by side" {
  var world = under_way()
  for who in [Who.pema, :momo, :norbu] { throw(edit world, who, 44) }
  world.advance(0.9)
  expect [43, 44, 45].map(plank => world.crossing.pieces[plank].piece.owner)
    == [Who.momo, :pema, :norbu]
}

test "a piece rolls off twenty seconds after it settles, and its plank can be trodden again" {
  var world = World()
  throw(edit world, :pema, 50)
  while world.crossing.pieces.is_empty() { tick(edit world) }
  world.advance(19.95)
  expect not world.crossing.has_footing(50) and world.cargo.lost() == 0
  world.advance(0.1)
  expect world.crossing.has_footing(50) and world.cargo.lost() == 1
}

test "bouncing the bridge jiggles a piece downhill" {
  var world = World()
  throw(edit world, :tashi, 54)
  world.advance(1.5)
  expect world.crossing.pieces.keys() == [54]
  for _ in 0..4 {
    world.deck.thump(44, 620.0)
    world.advance(1.5)
  }

  expect world.crossing.pieces.size == 1 and world.crossing.pieces.keys()[0] < 52
}

test "Momo waits at two pieces and backs up, and stretches past one once the other is rescued" {
  var world = World()
  walk_to(edit world, :momo, 15)
  throw(edit world, :pema, 22)
  throw(edit world, :norbu, 23)
  while world.yak(:momo).mood != :waiting { tick(edit world) }
  expect world.stance(:momo).front() == 21
  world.advance(3.9)
  expect world.yak(:momo).mood == :waiting
  has_backed_up = each(false, true)
  if has_backed_up {
    world.advance(0.2)
    expect world.yak(:momo).mood == :backing
  }

  expect world.lift_out(22) fails _
  world.rescue(22)
  expect world.crossing.has_plank(22) and world.crossing.pieces.keys() == [23]
  var tapped_again = copy world
  expect tapped_again.lift_out(22) succeeds

  // If she has backed up, the piece's twenty seconds run out before her hind hooves are past.
  last_leg = if has_backed_up { Leg.far_fore } else { :far_hind }
  var has_stretched = false
  while world.stance(:momo).foothold(last_leg) <= 23 {
    tick(edit world)
    expect world.crossing.pieces.has(23) and not world.stance(:momo).stands_on(23)
    if world.yak(:momo).mood == :stretching { has_stretched = true }
  }

  expect has_stretched
}

test "a brick that's rescued after Pema has crossed is delivered, and she comes round with three" {
  var world = under_way()
  walk_to(edit world, :pema, 62)
  throw(edit world, :pema, 57)
  while world.crossings() == 0 { tick(edit world) }
  expect world.cargo.delivered() == 2

  is_late = each(false, true)
  while is_late and world.stance(:pema).back() > 0 { tick(edit world) }
  world.rescue(57)
  expect world.cargo.delivered() == 3 and carried(world)[0] == if is_late { 3 } else { 0 }
  while world.stance(:pema).back() > 0 { tick(edit world) }
  expect world.cargo.delivered() == 3 and carried(world)[0] == 3
}

test "mending gives Dolma her egg and Tashi his pot, and leaves a piece that's still in the air" {
  var world = under_way()
  throw(edit world, :dolma, 26)
  throw(edit world, :tashi, 44)
  expect not world.needs_mending()
  world.advance(1.0)
  throw(edit world, :momo, 46)
  expect world.needs_mending() and carried(world) == [3, 2, 3, 2, 2]
  world.mend()
  expect not world.needs_mending() and carried(world) == [3, 2, 3, 3, 3]
  expect world.cargo.delivered() == 0 and world.cargo.lost() == 0 and world.cargo.flights.size == 1
}
