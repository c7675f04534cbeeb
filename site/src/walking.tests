// How the caravan walks and crosses, on the whole simulation.
import ./crossing { Heading, span }
import ./herd { Who }
import ./moves { Mischief, make, try_to_lift }
import ./pose { check_pose }
import ./stance { Leg }
import ./world { World, tick, under_way }

test "on a heaving deck, each step goes to the steadiest of the planks on offer" {
  var world = under_way(), real_choices = 0
  for frame in 0..3600 {
    if frame % 200 == 0 { world.deck.thump(12, 300.0) }
    before = copy world
    tick(edit world)
    for yak in world.yaks {
      leg = world.stance(yak.who).raised else continue
      chosen = world.stance(yak.who).plank(leg)
      if chosen == before.stance(yak.who).plank(leg) { continue }
      felt = before.deck.shake()
      expect yak.options.has(chosen) and felt.at(chosen) <= yak.who.tolerance
      expect yak.options.all(plank => felt.at(chosen) <= felt.at(plank))
      if yak.options.any(plank => felt.at(chosen) < felt.at(plank)) { real_choices += 1 }
    }
  }

  expect real_choices > 50
}

test "on a heaving deck, a step back and a snatched hoof go to the steadiest plank too" {
  set_time_limit(120s)
  var world = under_way(), real_choices = List<Heading>()
  for frame in 0..5400 {
    if frame % 200 == 0 { world.deck.thump(12, 300.0) }
    if frame % 90 == 0 {
      world.mend()
      for plank in 40..44 { try_to_lift(edit world, plank) }
      for who in Who.all { make(edit world, :snatch(who)) }
    }

    before = copy world
    tick(edit world)
    for yak in world.yaks {
      leg = world.stance(yak.who).raised else continue
      (from, chosen) = (before.stance(yak.who).plank(leg), world.stance(yak.who).plank(leg))
      heading: Heading = if not world.crossing.has_plank(from) {
        :either
      } else if chosen < from {
        :backward
      } else {
        continue
      }

      felt = before.deck.shake()
      expect yak.options.has(chosen)
        and (heading == :either or felt.at(chosen) <= yak.who.tolerance)
      expect yak.options.all(plank => felt.at(chosen) <= felt.at(plank))
      if yak.options.any(plank => felt.at(chosen) < felt.at(plank)) { real_choices.push(heading) }
    }
  }

  for heading in [Heading.backward, :either] {
    expect real_choices.count(choice => choice == heading) > 10
  }
}

test "as waves meet the caravan, no yak lifts a hoof while it stands on more than it tolerates" {
  var world = under_way(), steps = 0
  for frame in 0..1800 {
    if frame % 450 == 0 { world.deck.thump(58, 620.0) }
    before = copy world
    tick(edit world)
    for who in Who.all {
      leg = world.stance(who).raised else continue
      stood = before.stance(who)
      if world.stance(who).plank(leg) == stood.plank(leg) { continue }
      expect Leg.all.all(other => before.shake.at(stood.plank(other)) <= who.tolerance)
      steps += 1
    }
  }

  expect steps > 100
}

test "left alone, the caravan keeps crossing, and nobody is frightened" {
  var world = World()
  for _ in 0..700 {
    world.advance(0.2)
    expect world.yaks.all(yak => yak.mood is :walking | :queueing)
  }

  // At 1.55 planks a second, the leader's 69 take 45 seconds, and one follows every 12 or 13.
  expect world.crossings() == 8
}

test "the first crossing isn't counted while Pema's last hoof is still over the gorge" {
  var world = under_way()
  while world.crossings() == 0 { tick(edit world) }
  expect world.pose(:pema).limbs.all(limb => limb.hoof.x > 1280.0)
}

test "at every tick, the count is how often a yak has set its fourth hoof on the far bank" (
  mischiefs: [Mischief; 6],
) {
  set_time_limit(120s)
  var world = under_way(), landed = Set<(Who, Leg)>(), arrivals = 0
  for frame in 0..3600 {
    if frame % 60 == 0 and mischiefs.get(frame / 60) is some(mischief) {
      make(edit world, mischief)
    }

    if frame == 600 {
      world.mend()
      world.deck.let_go()
    }

    tick(edit world)
    for who in Who.all {
      stance = world.stance(who)
      had_arrived = Leg.all.all(leg => landed.has((who, leg)))
      for leg in Leg.all {
        if stance.plank(leg) < 64 {
          _ = landed.swap_remove((who, leg))
        } else if stance.is_down(leg) {
          landed.add((who, leg))
        }
      }

      if not had_arrived and Leg.all.all(leg => landed.has((who, leg))) { arrivals += 1 }
    }

    expect world.crossings() == arrivals
  }

  expect arrivals >= 2
}

test "a gap of two planks stops the calf, and the rest line up behind" {
  var world = World()
  for plank in 40..42 { world.lift_out(plank) }
  world.advance(120.0)
  expect world.crossings() == 1 and world.stance(:momo).front() < 40
  world.mend()
  world.advance(75.0)
  expect world.crossings() >= 6
}

test "wherever the caravan has piled up, its own weight doesn't keep it there" {
  set_time_limit(120s)
  first = each(0, 6, 12, 20, 32, 46, 54, 60)
  var world = World(), backed_up = Set<Who>()
  for plank in first..(first + 4) { world.lift_out(plank) }
  for _ in 0..400 {
    world.advance(0.25)
    for yak in world.yaks {
      if yak.mood == :backing { backed_up.add(yak.who) }
    }
  }

  expect world.crossings() == 0 and backed_up.has(:pema) and backed_up.has(:momo)
  world.mend()
  world.advance(120.0)
  expect world.crossings() >= 5
}

test "after any mischief, a mended bridge gets every yak walking again" (
  mischiefs: [Mischief; 12],
) {
  set_time_limit(120s)
  var world = under_way()
  for mischief in mischiefs {
    make(edit world, mischief)
    world.advance(0.7)
    for who in Who.all { check_pose(world, who) }
    for plank in 0..span { expect -200.0 < world.deck.y(plank) < 380.0 }
  }

  world.mend()
  world.deck.let_go()
  var stalled = Set.of(Who.all)
  for _ in 0..60 {
    world.advance(0.5)
    for yak in world.yaks {
      if yak.mood == :walking { _ = stalled.swap_remove(yak.who) }
    }

    if stalled.is_empty() { break }
  }

  expect stalled.is_empty()
}

// These places were recorded before the yaks had anything to spill.
test "without spills, the yaks walk as they always have" {
  var world = World()
  for plank in 10..60 by 7 { world.lift_out(plank) }
  for plank in 40..42 { world.lift_out(plank) }
  world.advance(100.0)
  world.mend()
  world.advance(50.0)
  expect Who.all.flat_map(who => Leg.all.map(leg => world.stance(who).plank(leg)))
    == [45, 49, 45, 47, 10, 13, 8, 11, -8, -3, -8, -6, 75, 77, 73, 77, 59, 63, 60, 63]
}
