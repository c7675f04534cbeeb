import sim
import ./crossing { Heading }
import ./deck { plank_at }
import ./herd { Mood }
import ./moves { Mischief, Move, Plank, bounce_under, make, try_to_lift }
import ./pose { Limb }

pub fn under_way() -> World {
  var world = World()
  world.advance(36.0)
  world
}

// Each hoof that's down is drawn on its own plank, at the end of a leg of about the right length.
fn check_pose(world: World, who: Who) {
  pose = world.pose(who)
  expect pose.limbs.count(limb => limb.is_down) >= 3
  for limb in pose.limbs {
    expect limb.hip.distance(limb.hoof) < 75.0 * pose.scale
    if not limb.is_down { continue }
    plank = world.stance(who).plank(limb.leg)
    expect world.crossing.has_plank(plank) and limb.hoof.distance(world.deck.point(plank)) < 4.5
  }
}

// The plank that a hoof is seen to be on, which is any that it's drawn within 2.5 units of.
fn plank_touched(world: World, limb: Limb) -> Int? {
  side = if limb.leg.is_near { 1.0 } else { -1.0 }
  x = limb.hoof.x + 1.5 * side
  if world.deck.y_at(x) + 4.0 * side - limb.hoof.y < 2.5 { plank_at(x) } else { none }
}

fn hip_clearance(world: World, who: Who) -> F64 {
  center = world.pose(who).center
  world.deck.y_at(center.x) - center.y
}

test "a load rocks as its yak walks, and swings wider when the deck is thumped" {
  var world = under_way(), sways = List<F64>()
  for frame in 0..120 {
    if frame == 60 { world.deck.thump(world.stance(:norbu).front(), 600.0) }
    world.advance(0.05)
    pose = world.pose(:norbu)
    sways.push((pose.pitch + pose.sway).abs())
  }

  expect 5.0 < (sways[..60].max() else 0.0) < 22.0
  expect (sways[60..].max() else 0.0) > 30.0
}

test "on a heaving deck, each step goes to the steadiest of the planks on offer" {
  var world = under_way(), real_choices = 0
  for frame in 0..3600 {
    if frame % 200 == 0 { world.deck.thump(12, 300.0) }
    before = copy world
    world.tick(longest_tick)
    for yak in world.yaks {
      leg = world.stance(yak.who).raised else continue
      chosen = world.stance(yak.who).plank(leg)
      if chosen == before.stance(yak.who).plank(leg) { continue }
      felt = before.deck.shake()
      expect yak.options.has(chosen) and felt.at(chosen) <= yak.who.tolerance
      expect yak.options.all(plank => felt.at(chosen) <= felt.at(plank))
      if yak.options.any(plank => felt.at(chosen) < felt.at(plank)) { real_choices += 1 }
    }
  }

  expect real_choices > 50
}

test "on a heaving deck, a step back and a snatched hoof go to the steadiest plank too" {
  set_time_limit(120s)
  var world = under_way(), real_choices = List<Heading>()
  for frame in 0..5400 {
    if frame % 200 == 0 { world.deck.thump(12, 300.0) }
    if frame % 90 == 0 {
      world.mend()
      for plank in 40..44 { try_to_lift(edit world, plank) }
      for who in Who.all { make(edit world, :snatch(who)) }
    }

    before = copy world
    world.tick(longest_tick)
    for yak in world.yaks {
      leg = world.stance(yak.who).raised else continue
      (from, chosen) = (before.stance(yak.who).plank(leg), world.stance(yak.who).plank(leg))
      heading: Heading = if not world.crossing.has_plank(from) {
        :either
      } else if chosen < from {
        :backward
      } else {
        continue
      }

      felt = before.deck.shake()
      expect yak.options.has(chosen)
        and (heading == :either or felt.at(chosen) <= yak.who.tolerance)
      expect yak.options.all(plank => felt.at(chosen) <= felt.at(plank))
      if yak.options.any(plank => felt.at(chosen) < felt.at(plank)) { real_choices.push(heading) }
    }
  }

  for heading in [Heading.backward, :either] {
    expect real_choices.count(choice => choice == heading) > 10
  }
}

test "as Momo begins a step, the plank that she leaves can't be taken from under her hoof" {
  var world = under_way()
  while world.stance(:momo).raised == :far_fore { world.tick(longest_tick) }
  while world.stance(:momo).raised != :far_fore { world.tick(longest_tick) }
  limb = world.pose(:momo).limbs[Int(Leg.far_fore)]
  left = plank_at(limb.hoof.x)
  expect world.lift_out(left) succeeds
  expect plank_touched(world, limb) != left
}

test "in any frame, a plank that a hoof is drawn on can't be lifted out" (
  mischiefs: [Mischief; 8],
) {
  set_time_limit(120s)
  var world = under_way(), touches = 0
  for mischief in mischiefs {
    make(edit world, mischief)
    for _ in 0..30 {
      world.tick(longest_tick)
      for limb in Who.all.flat_map(who => world.pose(who).limbs) {
        plank = plank_touched(world, limb) else continue
        expect world.crossing.has_plank(plank)
        expect world.lift_out(plank) fails _
        touches += 1
      }
    }
  }

  expect touches >= 8 * 30 * 15
}

test "a kneeling yak is low on the deck" {
  var world = under_way()
  expect hip_clearance(world, :momo) > 30.0
  for _ in 0..4 {
    world.deck.thump(world.stance(:momo).front(), 600.0)
    world.advance(0.8)
  }

  expect world.yak(:momo).mood == :kneeling and hip_clearance(world, :momo) < 24.0
}

test "left alone, the caravan keeps crossing, and nobody is frightened" {
  var world = World()
  for _ in 0..700 {
    world.advance(0.2)
    expect world.yaks.all(yak => yak.mood is :walking | :queueing)
  }

  // At 1.55 planks a second, the leader's 69 take 45 seconds, and one follows every 12 or 13.
  expect world.crossings() == 8
}

test "the first crossing isn't counted while Pema's last hoof is still over the gorge" {
  var world = under_way()
  while world.crossings() == 0 { world.tick(longest_tick) }
  expect world.pose(:pema).limbs.all(limb => limb.hoof.x > 1280.0)
}

test "at every tick, the count is how often a yak has set its fourth hoof on the far bank" (
  mischiefs: [Mischief; 6],
) {
  set_time_limit(120s)
  var world = under_way(), landed = Set<(Who, Leg)>(), arrivals = 0
  for frame in 0..3600 {
    if frame % 60 == 0 and mischiefs.get(frame / 60) is some(mischief) {
      make(edit world, mischief)
    }

    if frame == 600 {
      world.mend()
      world.deck.let_go()
    }

    world.tick(longest_tick)
    for who in Who.all {
      stance = world.stance(who)
      had_arrived = Leg.all.all(leg => landed.has((who, leg)))
      for leg in Leg.all {
        if stance.plank(leg) < 64 {
          _ = landed.swap_remove((who, leg))
        } else if stance.is_down(leg) {
          landed.add((who, leg))
        }
      }

      if not had_arrived and Leg.all.all(leg => landed.has((who, leg))) { arrivals += 1 }
    }

    expect world.crossings() == arrivals
  }

  expect arrivals >= 2
}

test "a gap of two planks stops the calf, and the rest line up behind" {
  var world = World()
  for plank in 40..42 { world.lift_out(plank) }
  world.advance(120.0)
  expect world.crossings() == 1 and world.stance(:momo).front() < 40
  world.mend()
  world.advance(75.0)
  expect world.crossings() >= 6
}

test "wherever the caravan has piled up, its own weight doesn't keep it there" {
  set_time_limit(120s)
  first = each(0, 6, 12, 20, 32, 46, 54, 60)
  var world = World(), backed_up = Set<Who>()
  for plank in first..(first + 4) { world.lift_out(plank) }
  for _ in 0..400 {
    world.advance(0.25)
    for yak in world.yaks {
      if yak.mood == :backing { backed_up.add(yak.who) }
    }
  }

  expect world.crossings() == 0 and backed_up.has(:pema) and backed_up.has(:momo)
  world.mend()
  world.advance(120.0)
  expect world.crossings() >= 5
}

test "after any mischief, a mended bridge gets every yak walking again" (
  mischiefs: [Mischief; 12],
) {
  set_time_limit(120s)
  var world = under_way()
  for mischief in mischiefs {
    make(edit world, mischief)
    world.advance(0.7)
    for who in Who.all { check_pose(world, who) }
    for plank in 0..span { expect -200.0 < world.deck.y(plank) < 380.0 }
  }

  world.mend()
  world.deck.let_go()
  var stalled = Set.of(Who.all)
  for _ in 0..60 {
    world.advance(0.5)
    for yak in world.yaks {
      if yak.mood == :walking { _ = stalled.swap_remove(yak.who) }
    }

    if stalled.is_empty() { break }
  }

  expect stalled.is_empty()
}

test "as waves meet the caravan, no yak lifts a hoof while it stands on more than it tolerates" {
  var world = under_way(), steps = 0
  for frame in 0..1800 {
    if frame % 450 == 0 { world.deck.thump(58, 620.0) }
    before = copy world
    world.tick(longest_tick)
    for who in Who.all {
      leg = world.stance(who).raised else continue
      stood = before.stance(who)
      if world.stance(who).plank(leg) == stood.plank(leg) { continue }
      expect Leg.all.all(other => before.shake.at(stood.plank(other)) <= who.tolerance)
      steps += 1
    }
  }

  expect steps > 100
}

test "left alone for three minutes, the caravan delivers three pieces for each safe crossing" {
  set_time_limit(120s)
  var world = under_way()
  if each(none, some(0), some(1)) is some(first_gap) {
    // Each of these is lifted out as soon as no hoof is on it.
    while world.crossing.planks_out() < 32 {
      for plank in first_gap..span by 2 { try_to_lift(edit world, plank) }
      world.tick(longest_tick)
    }
  }

  for _ in 0..(180 * 60) {
    world.tick(longest_tick)
    expect world.cargo.delivered() == 3 * world.crossings()
    expect world.cargo.spills == 0 and world.cargo.lost() == 0
    for who in Who.all {
      expect world.cargo.load(who).carried == if is_across(world.stance(who)) { 0 } else { 3 }
    }
  }

  expect world.crossings() > 5
}

// These places were recorded before the yaks had anything to spill.
test "without spills, the yaks walk as they always have" {
  var world = World()
  for plank in 10..60 by 7 { world.lift_out(plank) }
  for plank in 40..42 { world.lift_out(plank) }
  world.advance(100.0)
  world.mend()
  world.advance(50.0)
  expect Who.all.flat_map(who => Leg.all.map(leg => world.stance(who).plank(leg)))
    == [45, 49, 45, 47, 10, 13, 8, 11, -8, -3, -8, -6, 75, 77, 73, 77, 59, 63, 60, 63]
}

fn walk_to(edit world: World, who: Who, plank: Int) {
  while not world.body(who).x.is_near(plank_x(plank), 10.0) { world.tick(longest_tick) }
}

test "one bounce under a yak that's walking mid-bridge throws one piece, at any point in its stride" {
  set_time_limit(120s)
  who = each(Who.all)
  var walking = under_way()
  walk_to(edit walking, who, 30)
  for _ in 0..30 {
    walking.advance(0.1)
    var world = copy walking
    expect world.yak(who).mood == :walking
    bounce_under(edit world, who)
    world.advance(2.5)
    expect world.cargo.load(who).carried == 2
    expect world.crossing.pieces.count((_, lying) => lying.piece.owner == who) == 1
  }
}

test "a taut bridge that nobody jiggles keeps every load well short of spilling, whatever its gaps" (
  is_out: [Bool; 64],
  are_gaps_narrow: Bool,
) {
  set_time_limit(120s)
  var world = under_way()
  for frame in 0..2400 {
    if frame == 1200 { world.mend() }
    if frame % 400 == 0 {
      for plank in 0..span {
        if are_gaps_narrow and not world.crossing.has_plank(plank - 1) { continue }
        if is_out[(plank + frame / 1200) % span] { try_to_lift(edit world, plank) }
      }
    }

    world.tick(longest_tick)
    expect Who.all.all(who => world.body(who).sway().abs().to_degrees() < 40.0)
  }

  expect world.cargo.spills == 0
}

test "however it's bounced, Norbu spills near his hooves, two seconds apart, and never kneeling" {
  frames_between_bounces = each(1, 20, 45, 58, 130)
  var world = under_way(), spill_frames = List<Int>(), held_on_kneeling = false
  walk_to(edit world, :norbu, 32)
  for frame in 0..900 {
    if frame % frames_between_bounces == 0 { bounce_under(edit world, :norbu) }
    carried = world.cargo.load(:norbu).carried
    world.tick(longest_tick)
    is_kneeling = world.yak(:norbu).mood == :kneeling
    if is_kneeling and carried > 0 and world.body(:norbu).swings_hard() { held_on_kneeling = true }
    if world.cargo.load(:norbu).carried == carried { continue }
    expect world.cargo.load(:norbu).carried == carried - 1 and not is_kneeling
    expect spill_frames.all(earlier => frame - earlier >= 120)
    flight =
      world.cargo.flights.last_where(one => one.piece.owner == :norbu) else panic("it's in the air")
    expect Leg.all.any(leg => (flight.plank - world.stance(:norbu).plank(leg)).abs() <= 4)
    spill_frames.push(frame)
  }

  if frames_between_bounces == 58 { expect spill_frames.size == 1 and held_on_kneeling }
  if frames_between_bounces == 130 { expect spill_frames.size == 3 }
}

// Has a yak throw a piece at a plank, as though its load had swung.
pub fn throw(edit world: World, who: Who, plank: Int) {
  world.cargo.spill(who, world.pose(who).saddle(), plank, world.deck.time)
}

test "a piece is lost if the plank that it's flying toward is lifted out before it comes down" {
  var world = under_way()
  throw(edit world, :momo, 44)
  world.advance(0.7)
  world.lift_out(44)
  expect world.cargo.flights.size == 1 and world.cargo.lost() == 0
  world.advance(0.2)
  expect world.cargo.flights.is_empty() and world.crossing.pieces.is_empty()
  expect world.cargo.lost() == 1 and world.cargo.falls.size == 1
  world.advance(2.0)
  expect world.cargo.lost() == 1 and world.cargo.falls.is_empty()
}

test "pieces that come down on one plank in the same tick settle side by side" {
  var world = under_way()
  for who in [Who.pema, :momo, :norbu] { throw(edit world, who, 44) }
  world.advance(0.9)
  expect [43, 44, 45].map(plank => world.crossing.pieces[plank].piece.owner)
    == [Who.momo, :pema, :norbu]
}

test "a piece rolls off twenty seconds after it settles, and its plank can be trodden again" {
  var world = World()
  throw(edit world, :pema, 50)
  while world.crossing.pieces.is_empty() { world.tick(longest_tick) }
  world.advance(19.95)
  expect not world.crossing.has_footing(50) and world.cargo.lost() == 0
  world.advance(0.1)
  expect world.crossing.has_footing(50) and world.cargo.lost() == 1
}

test "bouncing the bridge jiggles a piece downhill" {
  var world = World()
  throw(edit world, :tashi, 54)
  world.advance(1.5)
  expect world.crossing.pieces.keys() == [54]
  for _ in 0..4 {
    world.deck.thump(44, 620.0)
    world.advance(1.5)
  }

  expect world.crossing.pieces.size == 1 and world.crossing.pieces.keys()[0] < 52
}

fn carried(world: World) -> List<Int> { Who.all.map(who => world.cargo.load(who).carried) }

test "Momo waits at two pieces and backs up, and stretches past one once the other is rescued" {
  var world = World()
  walk_to(edit world, :momo, 15)
  throw(edit world, :pema, 22)
  throw(edit world, :norbu, 23)
  while world.yak(:momo).mood != :waiting { world.tick(longest_tick) }
  expect world.stance(:momo).front() == 21
  world.advance(3.9)
  expect world.yak(:momo).mood == :waiting
  has_backed_up = each(false, true)
  if has_backed_up {
    world.advance(0.2)
    expect world.yak(:momo).mood == :backing
  }

  expect world.lift_out(22) fails _
  world.rescue(22)
  expect world.crossing.has_plank(22) and world.crossing.pieces.keys() == [23]
  var tapped_again = copy world
  expect tapped_again.lift_out(22) succeeds

  // If she has backed up, the piece's twenty seconds run out before her hind hooves are past.
  last_leg = if has_backed_up { Leg.far_fore } else { :far_hind }
  var has_stretched = false
  while world.stance(:momo).foothold(last_leg) <= 23 {
    world.tick(longest_tick)
    expect world.crossing.pieces.has(23) and not world.stance(:momo).stands_on(23)
    if world.yak(:momo).mood == :stretching { has_stretched = true }
  }

  expect has_stretched
}

test "a brick that's rescued after Pema has crossed is delivered, and she comes round with three" {
  var world = under_way()
  walk_to(edit world, :pema, 62)
  throw(edit world, :pema, 57)
  while world.crossings() == 0 { world.tick(longest_tick) }
  expect world.cargo.delivered() == 2

  is_late = each(false, true)
  while is_late and world.stance(:pema).back() > 0 { world.tick(longest_tick) }
  world.rescue(57)
  expect world.cargo.delivered() == 3 and carried(world)[0] == if is_late { 3 } else { 0 }
  while world.stance(:pema).back() > 0 { world.tick(longest_tick) }
  expect world.cargo.delivered() == 3 and carried(world)[0] == 3
}

test "mending gives Dolma her egg and Tashi his pot, and leaves a piece that's still in the air" {
  var world = under_way()
  throw(edit world, :dolma, 26)
  throw(edit world, :tashi, 44)
  expect not world.needs_mending()
  world.advance(1.0)
  throw(edit world, :momo, 46)
  expect world.needs_mending() and carried(world) == [3, 2, 3, 2, 2]
  world.mend()
  expect not world.needs_mending() and carried(world) == [3, 2, 3, 3, 3]
  expect world.cargo.delivered() == 0 and world.cargo.lost() == 0 and world.cargo.flights.size == 1
}

fn gaps(world: World) -> List<Int> {
  List.filled_by(64, plank => plank).filter(plank => not world.crossing.has_plank(plank))
}

fn slacks(world: World) -> (Int, Int) { (world.deck.slack(:left), world.deck.slack(:right)) }

test "undoing a Mend brings back the gap at 42, and leaves Norbu the salt bag from 20" {
  var world = under_way()
  world.lift_out(42)
  throw(edit world, :norbu, 20)
  world.advance(0.9)
  expect world.crossing.pieces.keys() == [20] and carried(world) == [3, 3, 2, 3, 3]
  world.mend()
  expect world.undo_mend() == 0
  expect gaps(world) == [42] and world.crossing.pieces.is_empty()
  expect carried(world) == [3, 3, 3, 3, 3]
}

test "Undo leaves in a plank with a hoof or a piece on it, and doesn't take it out later" {
  var world = World()
  for plank in [3, 30, 50] { world.lift_out(plank) }
  world.mend()
  throw(edit world, :tashi, 30)
  world.advance(0.9)
  while not world.stance(:pema).stands_on(3) { world.tick(longest_tick) }
  expect world.undo_mend() == 2
  expect gaps(world) == [50] and world.crossing.pieces.keys() == [30] and not world.can_undo()
  expect carried(world) == [3, 3, 3, 3, 2] and world.cargo.lost() == 0
  world.advance(25.0)
  expect world.undo_mend() == 0 and gaps(world) == [50]
}

test "Undo snatches a plank that a hoof is only heading for, and the hoof comes down on another" {
  var world = World()
  world.lift_out(3)
  world.mend()
  while world.stance(:pema).front() != 3 { world.tick(longest_tick) }
  expect world.undo_mend() == 0 and gaps(world) == [3]
  for _ in 0..120 {
    world.tick(longest_tick)
    check_pose(world, :pema)
  }

  expect world.stance(:pema).front() > 3
}

test "under any meddling, Undo brings back the course that a watcher noted at the last Mend" (
  draws: [(Mischief, Who); 30],
) {
  set_time_limit(120s)
  var world = under_way(), noted: (List<Int>, (Int, Int))? = none
  for (mischief, target) in draws {
    move = sim.one_of<Move>([mischief, :bounce(target), :mend, :undo])
    var before = copy world
    make(edit world, move)
    if move == :mend and (not gaps(before).is_empty() or slacks(before) != (0, 0)) {
      noted = (gaps(before), slacks(before))
    }

    if move == :undo {
      (planks, settings) = noted.take() else ([], slacks(before))
      held = planks.filter(plank => {
        before.crossing.pieces.has(plank) or Who.all.any(who => before.stance(who).stands_on(plank))
      })

      expect slacks(world) == settings
      for plank in 0..64 {
        expect gaps(world).has(plank)
          == (gaps(before).has(plank) or (planks.has(plank) and not held.has(plank)))
      }

      expect carried(world) == carried(before) and world.crossings() == before.crossings()
      expect world.cargo.delivered() == before.cargo.delivered()
      expect world.cargo.lost() == before.cargo.lost()

      // `make` drops the count of planks that stayed in, so this asks for it again.
      expect before.undo_mend() == held.size
    }

    world.advance(0.9)
    expect world.can_undo() == (noted is not none)
    for who in Who.all { check_pose(world, who) }
  }
}

// What someone watching would note down. `strays` has the pieces that they've seen thrown, by
// serial, with how many crossings that yak had made by then.
type Ledger {
  carried: List<Int> = [3, 3, 3, 3, 3],
  crossings: List<Int> = [0, 0, 0, 0, 0],
  strays: Map<Int, (Who, Int)> = Map(),
  delivered: Int = 0,
  lost: Int = 0,
}

fn Ledger.note_rescue(edit self, serial: Int) {
  (who, crossings) = @strays.swap_remove(serial) else panic("only a stray is rescued")
  if crossings == @crossings[Int(who)] { @carried[Int(who)] += 1 } else { @delivered += 1 }
}

fn Ledger.note_move(edit self, before: World, move: Move) {
  for plank, lying in before.crossing.pieces {
    if move == :mend or move == :rescue(Plank(plank)) { @note_rescue(lying.piece.serial) }
  }
}

fn Ledger.note_tick(edit self, before: World, after: World) {
  for i, who in Who.all {
    was_over = Leg.all.all(leg => before.stance(who).foothold(leg) > 63)
    is_over = Leg.all.all(leg => after.stance(who).foothold(leg) > 63)
    if is_over and not was_over {
      @delivered += replace(edit @carried[i], 0)
      @crossings[i] += 1
    }

    if was_over and not is_over { @carried[i] = 3 }
  }

  seen = after.cargo.flights.map(flight => flight.piece)
    + after.crossing.pieces.values().map(lying => lying.piece)
  for piece in seen {
    if @strays.has(piece.serial) { continue }
    @strays[piece.serial] = (piece.owner, @crossings[Int(piece.owner)])
    @carried[Int(piece.owner)] -= 1
  }

  for serial in @strays.keys() {
    if seen.any(piece => piece.serial == serial) { continue }
    expect after.cargo.falls.any(fall => fall.piece.serial == serial)
    @strays.swap_remove(serial)
    @lost += 1
  }

  expect @strays.size == seen.size
}

test "under any meddling, the loads and the counts agree with a ledger kept by watching" (
  draws: [(Mischief, Who); 14],
) {
  set_time_limit(120s)
  var world = under_way(), ledger = Ledger {}
  bounce_under(edit world, :pema)
  for (mischief, target) in draws {
    // With no piece lying, a rescue does nothing at any plank.
    first_piece = Plank(world.crossing.pieces.keys().first() else 0)
    move = sim.one_of<Move>([mischief, :bounce(target), :rescue(first_piece), :mend])
    ledger.note_move(world, move)
    make(edit world, move)
    if move == :mend { world.deck.let_go() }

    for _ in 0..180 {
      before = copy world
      world.tick(longest_tick)
      ledger.note_tick(before, world)
      expect carried(world) == ledger.carried
      expect (world.cargo.delivered(), world.cargo.lost()) == (ledger.delivered, ledger.lost)
    }
  }

  expect world.cargo.spills > 0
}
