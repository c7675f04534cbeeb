import ./deck { plank_at }
import ./herd { Who }
import ./moves { Mischief, make }
import ./world { World, tick, under_way }

// Each hoof that's down is drawn on its own plank, at the end of a leg of about the right length.
pub fn check_pose(world: World, who: Who) {
  pose = world.pose(who)
  expect pose.limbs.count(limb => limb.is_down) >= 3
  for limb in pose.limbs {
    expect limb.hip.distance(limb.hoof) < 75.0 * pose.scale
    if not limb.is_down { continue }
    plank = world.stance(who).plank(limb.leg)
    expect world.crossing.has_plank(plank) and limb.hoof.distance(world.deck.point(plank)) < 4.5
  }
}

// The plank that a hoof is seen to be on, which is any that it's drawn within 2.5 units of.
fn plank_touched(world: World, limb: Limb) -> Int? {
  side = if limb.leg.is_near { 1.0 } else { -1.0 }
  x = limb.hoof.x + 1.5 * side
  if world.deck.y_at(x) + 4.0 * side - limb.hoof.y < 2.5 { plank_at(x) } else { none }
}

fn hip_clearance(world: World, who: Who) -> F64 {
  center = world.pose(who).center
  world.deck.y_at(center.x) - center.y
}

test "a load rocks as its yak walks, and swings wider when the deck is thumped" {
  var world = under_way(), sways = List<F64>()
  for frame in 0..120 {
    if frame == 60 { world.deck.thump(world.stance(:norbu).front(), 600.0) }
    world.advance(0.05)
    pose = world.pose(:norbu)
    sways.push((pose.pitch + pose.sway).abs())
  }

  expect 5.0 < (sways[..60].max() else 0.0) < 22.0
  expect (sways[60..].max() else 0.0) > 30.0
}

test "as Momo begins a step, the plank that she leaves can't be taken from under her hoof" {
  var world = under_way()
  while world.stance(:momo).raised == :far_fore { tick(edit world) }
  while world.stance(:momo).raised != :far_fore { tick(edit world) }
  limb = world.pose(:momo).limbs[Int(Leg.far_fore)]
  left = plank_at(limb.hoof.x)
  expect world.lift_out(left) succeeds
  expect plank_touched(world, limb) != left
}

test "in any frame, a plank that a hoof is drawn on can't be lifted out" (
  mischiefs: [Mischief; 8],
) {
  set_time_limit(120s)
  var world = under_way(), touches = 0
  for mischief in mischiefs {
    make(edit world, mischief)
    for _ in 0..30 {
      tick(edit world)
      for limb in Who.all.flat_map(who => world.pose(who).limbs) {
        plank = plank_touched(world, limb) else continue
        expect world.crossing.has_plank(plank)
        expect world.lift_out(plank) fails _
        touches += 1
      }
    }
  }

  expect touches >= 8 * 30 * 15
}

test "a kneeling yak is low on the deck" {
  var world = under_way()
  expect hip_clearance(world, :momo) > 30.0
  for _ in 0..4 {
    world.deck.thump(world.stance(:momo).front(), 600.0)
    world.advance(0.8)
  }

  expect world.yak(:momo).mood == :kneeling and hip_clearance(world, :momo) < 24.0
}
