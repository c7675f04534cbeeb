import ./crossing { litter }

type Trial { yak: Yak, crossing: Crossing }

// Pema has a reach of 3 and a tolerance of 6. She has walked a little way onto the bridge.
fn Trial.new() -> Trial {
  var trial = Trial { yak: Yak(:pema), crossing: Crossing() }
  trial.crossing.join(Who.pema.reach, 0)
  _ = trial.moods(8, 0)
  trial
}

// The moods that she goes through while every plank shakes alike.
fn Trial.moods(edit self, seconds: Int, level: Int, leader: Leader? = none) -> List<Mood> {
  shake = Shake { of_planks: List.filled(64, level) }
  var moods: List<Mood> = [@yak.mood]
  for _ in 0..(seconds * 20) {
    @yak.advance(edit @crossing, shake, leader, 0.05)
    if moods.last() != @yak.mood { moods.push(@yak.mood) }
  }

  moods
}

fn Trial.stance(self) -> Stance { @crossing.yaks[Int(@yak.who)] }

// This yak is on the near bank, and the others stand behind it.
fn first_in_line(who: Who) -> Trial {
  var crossing = Crossing()
  for member in Who.all { crossing.join(member.reach, 0) }
  for ahead in 0..Int(who) { crossing.rejoin(ahead, 0) }
  Trial { yak: Yak(who), crossing }
}

// Puts a walking yak's hooves on these planks, which are in the order of `Leg`.
fn standing_on(planks: [Int; 4], who: Who = :pema) -> Trial {
  var trial = first_in_line(who)
  one_plank = Intent { heading: :forward, stride: 1, tolerance: 0 }
  for _ in 0..70 {
    for leg in Leg.all {
      if trial.stance().plank(leg) == planks[Int(leg)] { continue }
      _ = trial.crossing.step(Int(who), leg, one_plank, Shake {})
      _ = trial.crossing.land(Int(who))
    }
  }

  expect Leg.all.map(leg => trial.stance().plank(leg)) == planks
  trial
}

fn standing_square(who: Who, rump: Int) -> Trial {
  shoulder = rump + who.reach + 1
  standing_on([rump, shoulder, rump, shoulder], who: who)
}

// The planks from `first` on have these levels, and the rest are still.
fn shaking(first: Int, levels: [Int]) -> Shake {
  Shake { of_planks: List.filled_by(64, plank => levels.get(plank - first) else 0) }
}

// The leg that's raised a moment later, and the plank that it's heading for.
fn Trial.aim(edit self, shake: Shake, leader: Leader? = none) -> (Leg, Int)? {
  @yak.advance(edit @crossing, shake, leader, 0.01)
  leg = try @stance().raised
  (leg, @stance().plank(leg))
}

// The mood that comes next, and after how many seconds, to the nearest tenth.
fn Trial.next_mood(
  edit self,
  shake: Shake,
  tick: F64 = 0.01,
  leader: Leader? = none,
) -> (Mood, F64) {
  first = @yak.mood
  var seconds = 0.0
  while @yak.mood == first and seconds < 20.0 {
    @yak.advance(edit @crossing, shake, leader, tick)
    seconds += tick
  }

  (@yak.mood, (seconds * 10.0).round() / 10.0)
}

test "the harder the deck shakes, the more a yak does about it" {
  var trial = Trial()
  expect trial.moods(3, 3) == [:walking]
  expect trial.moods(3, 6) == [:walking, :shuffling]
  expect trial.moods(9, 7) == [:shuffling, :bracing]
  braced = copy trial.crossing
  expect trial.moods(9, 12) == [:bracing]
  expect trial.moods(9, 13) == [:bracing, :kneeling]
  expect trial.crossing == braced and braced.yaks[0].raised is none
  expect trial.moods(3, 0) == [:kneeling, :bracing, :walking]
}

test "each yak shuffles, braces and kneels by its own tolerance" {
  // These are the least levels at which it does each.
  (who, shuffle, brace, kneel) =
    each((Who.momo, 3, 5, 9), (Who.norbu, 6, 12, 23), (Who.dolma, 2, 3, 5), (Who.tashi, 5, 9, 17))
  var trial = standing_square(who, 12)
  expect trial.moods(3, shuffle - 1) == [:walking]
  expect trial.moods(3, shuffle) == [:walking, :shuffling]
  expect trial.moods(3, brace - 1) == [:shuffling]
  expect trial.moods(3, brace) == [:shuffling, :bracing]
  expect trial.moods(3, kneel - 1) == [:bracing]
  expect trial.moods(3, kneel) == [:bracing, :kneeling]
}

test "among equal planks, each yak takes its own stride either way, and stretches by its own reach" {
  (who, stride, reach) = each((Who.momo, 2, 2), (Who.norbu, 3, 4))
  shoulder = 13 + reach
  var walker = standing_square(who, 12)
  expect walker.aim(Shake {}) == (Leg.near_hind, 12 + stride)

  var backer = standing_square(who, 12)
  expect backer.aim(Shake {}, leader: Leader { distance: 8, mood: :backing })
    == (Leg.near_hind, 12 - stride)

  var stretcher = standing_square(who, 12)
  stretcher.crossing.lift_out(shoulder + 1)
  expect stretcher.aim(Shake {}) == (Leg.near_hind, 12 + reach)
}

test "a yak has planks on offer while it waits, and none while it braces" {
  var trial = standing_on([12, 16, 12, 16])
  expect trial.aim(shaking(13, [7, 7, 7])) is none and trial.yak.options == [13, 14, 15]
  expect trial.moods(1, 7) == [:waiting, :bracing] and trial.yak.options.is_empty()
}

test "a yak stretches over a narrow gap" {
  var trial = Trial()
  for plank in 20..22 { trial.crossing.lift_out(plank) }
  expect trial.moods(20, 0) == [:walking, :stretching, :walking]
}

// Moving only the trailing leg mustn't strand a yak that some other order of legs would get across.
test "each yak gets as far as the first gap that's as wide as its reach" (
  who: Who,
  is_out: [Bool; 16],
  levels: [u8; 16],
) {
  var trial = first_in_line(who)
  var edge: Int? = none, width = 0
  for plank in 0..16 {
    if is_out[plank] { trial.crossing.lift_out(plank) }
    width = if is_out[plank] { width + 1 } else { 0 }
    if width == who.reach and edge is none { edge = plank - width }
  }

  shake = Shake { of_planks: levels.map(level => Int(level) % (who.tolerance + 1)) }
  for _ in 0..200 {
    trial.yak.advance(edit trial.crossing, shake, none, 1.0)
    if trial.yak.mood == :waiting { break }
  }

  match edge {
    some(plank) => expect trial.yak.mood == :waiting and trial.stance().front() == plank
    none => expect trial.yak.mood == :walking and trial.stance().back() >= 16
  }
}

test "at a wide gap a yak waits and backs up, and it goes on once there's a plank" {
  var trial = Trial()
  for plank in 16..19 { trial.crossing.lift_out(plank) }
  expect trial.moods(6, 0).last() == :waiting and trial.crossing.yaks[0].front() == 15
  expect trial.moods(7, 0) == [:waiting, :backing, :pondering]
  expect trial.crossing.yaks[0].front() <= 13
  trial.crossing.put_back(17)
  expect trial.moods(20, 0) == [:pondering, :walking, :stretching, :walking]
}

test "a yak waits four seconds each time, then backs up, ponders and tries again" {
  tick = each(1.0 / 60.0, 1.0 / 144.0)
  var trial = standing_on([12, 15, 12, 15]), shake = Shake {}
  if each(true, false) {
    for plank in 16..=18 { trial.crossing.lift_out(plank) }
  } else {
    shake = shaking(16, [7, 7, 7])
  }

  for _ in 0..2 {
    for _ in 0..3 {
      if trial.yak.mood != :waiting { _ = trial.next_mood(shake, tick: tick) }
    }

    expect trial.yak.mood == :waiting and trial.stance().front() == 15
    expect trial.next_mood(shake, tick: tick) == (Mood.backing, 4.0)

    // She finishes the step that she's taking, and ends up at least a stride from the edge.
    (mood, seconds) = trial.next_mood(shake, tick: tick)
    expect mood == :pondering and 3.2 <= seconds <= 3.7 and trial.stance().front() <= 13
    expect trial.next_mood(shake, tick: tick) == (Mood.walking, 3.0)
  }
}

test "a yak kneels only if a hard shake lasts, and gets up a while after it stops" {
  storm = Shake { of_planks: List.filled(64, 13) }
  var trial = standing_on([12, 16, 12, 16])
  expect trial.moods(1, 99) == [:walking, :bracing]
  expect trial.next_mood(Shake {}) == (Mood.walking, 0.7)
  expect trial.next_mood(storm).0 == :bracing
  expect trial.next_mood(storm) == (Mood.kneeling, 1.2)
  expect trial.moods(5, 7) == [:kneeling]
  expect trial.next_mood(Shake {}) == (Mood.bracing, 1.2)
  expect trial.next_mood(Shake {}) == (Mood.walking, 0.7)
}

test "the wobble underfoot is the most under any hoof that's down" {
  var trial = standing_on([11, 16, 12, 17])
  (plank, unease) = each((11, 7), (16, 7), (12, 7), (17, 7), (10, 0), (14, 0), (18, 0))
  _ = trial.aim(shaking(plank, [7]))
  expect trial.yak.unease == unease
}

test "a hoof in the air feels nothing" {
  var trial = standing_on([12, 16, 12, 16])
  expect trial.aim(Shake {}) == (Leg.near_hind, 14)
  expect trial.aim(shaking(14, [99])) == (Leg.near_hind, 14) and trial.yak.unease == 0
}

test "among equal planks, a shuffle is one plank, a walk is two and a stretch is her whole reach" {
  (level, gap, mood, plank) = each(
    (4, 40, Mood.shuffling, 13),
    (3, 18, Mood.walking, 14),
    (3, 11, Mood.walking, 14),
    (3, 17, Mood.stretching, 15),
    (4, 13, Mood.stretching, 15),
  )
  var trial = standing_on([12, 16, 12, 16])
  trial.crossing.lift_out(gap)
  expect trial.aim(Shake { of_planks: List.filled(64, level) }) == (Leg.near_hind, plank)
  expect trial.yak.mood == mood
}

test "a yak that's marooned isn't said to be backing up while it stands still" {
  var trial = Trial()
  _ = trial.moods(2, 7)
  for plank in 0..30 {
    if not trial.crossing.yaks[0].stands_on(plank) { trial.crossing.lift_out(plank) }
  }

  for _ in 0..600 {
    trial.yak.advance(edit trial.crossing, Shake {}, none, 0.05)
    expect trial.yak.mood != :backing or trial.yak.swing is not none
  }
}

test "a yak keeps its distance, and makes room for one that's backing up" {
  var trial = Trial()
  expect trial.moods(9, 0, leader: Leader { distance: 8, mood: :waiting }) == [:walking, :queueing]
  expect trial.moods(1, 0, leader: Leader { distance: 8, mood: :backing }) == [:queueing, :backing]
}

test "a yak that has stopped in line doesn't start again at once" {
  var trial = standing_on([12, 16, 12, 16])
  expect trial.aim(Shake {}, leader: Leader { distance: 8, mood: :walking }) is none
  expect trial.next_mood(Shake {}, leader: Leader { distance: 9, mood: :walking })
    == (Mood.walking, 1.0)
}

test "a hoof whose plank is snatched away comes down on another, even in a storm" {
  var trial = Trial()
  while trial.crossing.yaks[0].raised != :near_fore {
    trial.yak.advance(edit trial.crossing, Shake {}, none, 0.05)
  }

  snatched = trial.crossing.yaks[0].plank(:near_fore)
  trial.crossing.lift_out(snatched)
  _ = trial.moods(2, 99)
  stance = trial.crossing.yaks[0]
  expect stance.raised is none and stance.plank(:near_fore) == snatched - 1
}

test "a hoof whose plank is snatched away takes the steadiest other one, ahead or behind" {
  // These are for the planks 11 to 15, which it can reach. A tie goes to one beside the gap.
  (levels, plank) = each(
    ([4, 5, 5, 0, 5], 11),
    ([5, 5, 5, 0, 4], 15),
    ([99, 98, 99, 0, 99], 12),
    ([4, 4, 4, 0, 5], 13),
    ([4, 4, 5, 0, 4], 15),
  )
  var trial = standing_on([12, 16, 12, 16])
  expect trial.aim(Shake {}) == (Leg.near_hind, 14)
  trial.crossing.lift_out(14)
  expect trial.aim(shaking(11, levels)) == (Leg.near_hind, plank)
}

test "a snatched hoof still comes down within reach of the plank that it left" {
  var trial = standing_on([12, 18, 14, 18])
  expect trial.aim(shaking(13, [1, 1, 0])) == (Leg.near_hind, 15)
  trial.crossing.lift_out(15)

  // The planks 16 and 17 are the steadiest, but Pema's reach from 12 ends at 15.
  expect trial.aim(shaking(12, [5, 5, 4, 0, 1, 0])) == (Leg.near_hind, 14)
}

test "a yak that's backing up takes the steadiest plank behind its leading leg" {
  // These are for the planks 14 to 16. A tie goes to her stride of two.
  (levels, plank) = each(([1, 2, 2], 14), ([2, 2, 1], 16), ([2, 2, 2], 15), ([6, 7, 7], 14))
  var trial = standing_on([11, 17, 11, 17])
  ahead = Leader { distance: 8, mood: :backing }
  expect trial.aim(shaking(14, levels), leader: ahead) == (Leg.near_fore, plank)
  expect trial.yak.mood == :backing
}

test "a yak waits if its trailing leg has no plank, though another leg could step" {
  var trial = standing_on([10, 17, 10, 14]), shake = Shake {}
  if each(true, false) {
    for plank in 11..=13 { trial.crossing.lift_out(plank) }
  } else {
    shake = shaking(11, [7, 7, 7])
  }

  expect trial.crossing.planks_within_reach(0, :far_fore, :forward) == [15, 16, 17]
  expect trial.aim(shake) is none and trial.yak.mood == :waiting
  trial.crossing.put_back(13)
  expect trial.aim(shaking(11, [7, 7, 6])) == (Leg.near_hind, 13)
}

test "a yak stops backing up if its leading leg has no plank, though another leg could step" {
  var trial = standing_on([12, 17, 12, 17]), shake = Shake {}
  if each(true, false) {
    for plank in 14..=16 { trial.crossing.lift_out(plank) }
  } else {
    shake = shaking(14, [7, 7, 7])
  }

  expect trial.crossing.planks_within_reach(0, :near_hind, :backward) == [10, 11]
  expect trial.aim(shake, leader: Leader { distance: 8, mood: :backing }) is none
  expect trial.yak.mood == :pondering
}

test "a yak feels the plank that it has just landed on, before it lifts another hoof" {
  (level, mood) = each((3, Mood.walking), (4, Mood.shuffling), (7, Mood.bracing))
  var trial = standing_on([12, 16, 12, 16])
  expect trial.aim(Shake {}) == (Leg.near_hind, 14)
  while trial.stance().raised == :near_hind { _ = trial.aim(shaking(14, [level])) }
  expect trial.yak.mood == mood
}

test "a yak does at pieces just what it does at gaps, whether it's walking, backing or snatched" (
  who: Who,
  is_blocked: [Bool; 16],
  snatches: [u8; 4],
) {
  var at_gaps = first_in_line(who), at_pieces = first_in_line(who)
  for plank in 0..16 {
    if not is_blocked[plank] { continue }
    at_gaps.crossing.lift_out(plank)
    litter(edit at_pieces.crossing, plank)
  }

  for tick in 0..256 {
    if snatches.has(u8(tick)) and at_gaps.stance().raised is some(leg) {
      plank = at_gaps.stance().plank(leg)
      at_gaps.crossing.lift_out(plank) catch _ {}
      at_pieces.crossing.lift_out(plank) catch _ {}
    }

    at_gaps.yak.advance(edit at_gaps.crossing, Shake {}, none, 0.1)
    at_pieces.yak.advance(edit at_pieces.crossing, Shake {}, none, 0.1)
    expect at_pieces.yak == at_gaps.yak and at_pieces.stance() == at_gaps.stance()
  }
}
