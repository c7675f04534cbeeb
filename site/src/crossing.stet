// The rules of the bridge: which planks are in, and which hooves and pieces are on them. Nothing
// else can move a hoof or a plank.
import ./piece { Lying, Piece }
import ./rules { is_clear_of, is_free, is_in_reach, is_resting_place }
import ./stance { Leg, Reach, Stance }
import ./steadiness { Shake }

// The bridge has the planks 0..span. All other numbers are the boardwalks, which are nailed down.
pub const span = 64

// The least distance between two yaks' hooves, which leaves room for a head and a tail.
pub const clearance = 6

pub type Refusal = nailed_down | already_out | under_hoof(yak: Int) | under_piece
pub type Heading = forward | backward | either

// What a yak wants of a step. `stride` is the length that it likes, and is negative going backward.
// `tolerance` is the most shake that it will step onto.
pub data Intent { heading: Heading, stride: Int, tolerance: Int }

// `pieces` is by plank, so no two can share one.
pub type Crossing {
  pub readonly gaps: Set<Int>,
  pub readonly yaks: List<Stance>,
  pub readonly pieces: Map<Int, Lying> = Map(),
}
  // A hoof that's down has a plank under it.
  claim every yak in @yaks {
    every leg: Leg {
      if yak.is_down(leg) { not @gaps.has(yak.plank(leg)) }
    }
  }
  claim every gap in @gaps { 0 <= gap < span }
  // A piece lies on one of the bridge's planks that's in, with no hoof on it or heading for it.
  claim every plank, _ in @pieces { 0 <= plank < span and not @gaps.has(plank) }
  claim every yak in @yaks {
    every leg: Leg { not @pieces.has(yak.plank(leg)) }
  }
  // No yak walks into another.
  claim every i in 0..@yaks.size {
    every j in 0..@yaks.size { i == j or are_apart(@yaks[i], @yaks[j]) }
  }

spec fn are_apart(a: Stance, b: Stance) -> Bool {
  a.front() + clearance <= b.back() or b.front() + clearance <= a.back()
}

// Two crossings have the same planks, pieces and yaks, apart from where one yak's hooves are.
pub spec fn differ_only_in_hooves_of(yak: Int, a: Crossing, b: Crossing) -> Bool {
  identical(a.gaps, b.gaps)
    and identical(a.pieces, b.pieces)
    and a.yaks.size == b.yaks.size
    and every i in 0..a.yaks.size {
      if i == yak { a.yaks[i].reach == b.yaks[i].reach } else { identical(a.yaks[i], b.yaks[i]) }
    }
}

pub spec fn differ_only_in_pieces(a: Crossing, b: Crossing) -> Bool {
  identical(a.gaps, b.gaps) and identical(a.yaks, b.yaks)
}

pub proof fn three_hooves_are_on_planks(crossing: Crossing) {
  claim every yak in crossing.yaks {
    Leg.all.count(leg => yak.raised != leg and crossing.has_plank(yak.plank(leg))) >= 3
  }
}

pub proof fn yaks_keep_apart(crossing: Crossing, leg: Leg) {
  claim every i, yak in crossing.yaks {
    every j, other in crossing.yaks { i == j or is_clear_of(other, yak.plank(leg)) }
  }
}

pub fn Crossing.new() -> Crossing { Crossing { gaps: Set(), yaks: [] } }

pub fn Crossing.has_plank(self, plank: Int) -> Bool { not @gaps.has(plank) }

// A yak treats a plank with a piece on it just as it does a gap.
pub fn Crossing.has_footing(self, plank: Int) -> Bool {
  @has_plank(plank) and not @pieces.has(plank)
}

pub fn Crossing.planks_out(self) -> Int { @gaps.size }

// Which yak has a hoof down on a plank.
pub fn Crossing.yak_on(self, plank: Int) -> Int? { @yaks.find_where(yak => yak.stands_on(plank)) }

// Which plank a piece is lying on.
pub fn Crossing.plank_under(self, piece: Piece) -> Int? {
  @pieces.keys().first_where(plank => @pieces[plank].piece == piece)
}

pub fn Crossing.lift_out(edit self, plank: Int) {
  spec is_trodden = any yak in old @yaks { yak.stands_on(plank) }
  claim succeeds
    == (0 <= plank < span
      and old @has_plank(plank)
      and not is_trodden
      and not old @pieces.has(plank))
  claim if fails { identical(self, old self) } else { not @has_plank(plank) }
  claim every other: Int { other == plank or @has_plank(other) == old @has_plank(other) }
  claim @yaks == old @yaks and identical(@pieces, old @pieces)

  if not (0 <= plank < span) { fail Refusal.nailed_down }
  if @gaps.has(plank) { fail Refusal.already_out }
  if @yak_on(plank) is some(yak) { fail Refusal.under_hoof(yak) }
  if @pieces.has(plank) { fail Refusal.under_piece }
  @gaps.add(plank)
}

pub fn Crossing.put_back(edit self, plank: Int) {
  claim every other: Int {
    @has_plank(other) == (other == plank or old @has_plank(other))
  }

  claim @yaks == old @yaks and identical(@pieces, old @pieces)

  _ = @gaps.swap_remove(plank)
}

pub fn Crossing.mend(edit self) {
  claim every plank: Int { @has_plank(plank) }
  claim @yaks == old @yaks and identical(@pieces, old @pieces)

  @gaps = Set()
}

pub fn Crossing.has_room_for_piece(self, plank: Int) -> Bool {
  claim result == is_free(self, plank)

  0 <= plank < span
    and @has_footing(plank)
    and not @yaks.any(yak => Leg.all.any(leg => yak.plank(leg) == plank))
}

// Where a piece that comes down at a plank settles, unless it's lost.
pub fn Crossing.resting_place(self, plank: Int) -> Int? {
  claim is_resting_place(self, plank, result)

  if not @has_plank(plank) { return none }
  for distance in 0..=3 {
    if @has_room_for_piece(plank - distance) { return plank - distance }
    if @has_room_for_piece(plank + distance) { return plank + distance }
  }

  none
}

pub fn Crossing.lay(edit self, plank: Int, lying: Lying) {
  proved require is_free(self, plank)

  @pieces[plank] = lying
}

pub fn Crossing.pick_up(edit self, plank: Int) -> Lying {
  proved require @pieces.has(plank)

  @pieces.swap_remove(plank) else panic("the plank has a piece")
}

// A plank is within reach if it's there and bare, the leg gets to it, and it isn't crowding another
// yak.
fn Crossing.is_within_reach(self, yak: Int, leg: Leg, heading: Heading, plank: Int) -> Bool {
  claim result == is_in_reach(self, yak, leg, heading, plank)

  stance = @yaks[yak]
  is_on_the_way = match heading {
    :forward => plank > stance.plank(leg)
    :backward => plank < stance.plank(leg)
    :either => true
  }

  is_on_the_way and @has_footing(plank) and stance.can_reach(leg, plank) and @has_room(yak, plank)
}

fn Crossing.has_room(self, yak: Int, plank: Int) -> Bool {
  for i, other in @yaks {
    if i != yak and other.back() - clearance < plank < other.front() + clearance { return false }
  }

  true
}

pub fn Crossing.planks_within_reach(self, yak: Int, leg: Leg, heading: Heading) -> List<Int> {
  claim every plank: Int {
    result.has(plank) == is_in_reach(self, yak, leg, heading, plank)
  }

  claim every plank in result { @yaks[yak].can_reach(leg, plank) }

  (here, reach) = (@yaks[yak].plank(leg), @yaks[yak].reach)
  var found = List<Int>()
  for plank in (here - reach)..=(here + reach) {
    if @is_within_reach(yak, leg, heading, plank) { found.push(plank) }
  }

  found
}

// Raises a leg toward the steadiest plank within its reach, and returns that plank. If there's none
// that the yak will tolerate, it stays just as it is.
pub fn Crossing.step(edit self, yak: Int, leg: Leg, intent: Intent, shake: Shake) -> Int? {
  claim match result {
    some(chosen) => {
      is_in_reach(old self, yak, leg, intent.heading, chosen)
        and shake.at(chosen) <= intent.tolerance
        and @yaks[yak].raised == leg
        and @yaks[yak].plank(leg) == chosen
    }
    none => identical(self, old self)
  }

  claim every plank: Int {
    if is_in_reach(old self, yak, leg, intent.heading, plank) {
      match result {
        some(chosen) => shake.at(chosen) <= shake.at(plank)
        none => shake.at(plank) > intent.tolerance
      }
    }
  }

  // A tie goes to the stride that the yak likes.
  spec liked = old @yaks[yak].plank(leg) + intent.stride
  claim if result is some(chosen) {
    every plank: Int {
      if is_in_reach(old self, yak, leg, intent.heading, plank)
          and shake.at(plank) == shake.at(chosen) {
        (chosen - liked).abs() <= (plank - liked).abs()
      }
    }
  }

  // Whatever "within reach" means, no hoof is sent at a hole or a piece, or further than a leg
  // goes, and no other hoof slides.
  claim if result is some(chosen) {
    not @gaps.has(chosen)
      and not @pieces.has(chosen)
      and (chosen - old @yaks[yak].plank(leg)).abs() <= @yaks[yak].reach
  }

  claim every other: Leg {
    other == leg or @yaks[yak].plank(other) == old @yaks[yak].plank(other)
  }

  // Only landing changes where a hoof last stood, so a new aim can't lengthen its step.
  claim every hoof: Leg { @yaks[yak].foothold(hoof) == old @yaks[yak].foothold(hoof) }
  claim differ_only_in_hooves_of(yak, self, old self)

  favorite = @yaks[yak].plank(leg) + intent.stride
  chosen = try shake.steadiest(@planks_within_reach(yak, leg, intent.heading), favorite)
  if shake.at(chosen) > intent.tolerance { return none }
  @yaks[yak].raise(leg, chosen)
  chosen
}

// Puts a raised hoof down. It returns false if its plank was lifted out while it was in the air.
pub fn Crossing.land(edit self, yak: Int) -> Bool {
  claim result == (@yaks[yak].raised is none)
  claim result == every leg: Leg { @has_plank(@yaks[yak].plank(leg)) }
  claim result or identical(self, old self)
  claim every leg: Leg { @yaks[yak].plank(leg) == old @yaks[yak].plank(leg) }
  claim differ_only_in_hooves_of(yak, self, old self)

  leg = @yaks[yak].raised else return true
  if not @has_plank(@yaks[yak].plank(leg)) { return false }
  @yaks[yak].put_down()
  true
}

// Whatever is lifted out, a raised hoof can still come down beside the other one of its pair.
pub proof fn no_hoof_is_stranded(crossing: Crossing, yak: Int, leg: Leg, other: Leg) {
  require 0 <= yak < crossing.yaks.size and crossing.yaks[yak].raised == leg
  require other != leg and other.is_fore == leg.is_fore
  claim is_in_reach(crossing, yak, leg, :either, crossing.yaks[yak].plank(other))
}

// Adds a yak on the near bank, behind all the others, and at least `distance` from the bridge.
pub fn Crossing.join(edit self, reach: Reach, distance: Size) {
  claim @yaks.size == old @yaks.size + 1
    and identical(@gaps, old @gaps)
    and identical(@pieces, old @pieces)
  claim every i in 0..(old @yaks.size) { @yaks[i] == old @yaks[i] }
  claim @yaks.last() is some(newcomer)
    and newcomer.reach == reach
    and is_last_in_line(newcomer, old @yaks, distance)

  @yaks.push(@last_in_line(reach, distance))
}

// Brings a yak that has crossed round to the back of the line.
pub fn Crossing.rejoin(edit self, yak: Int, distance: Size) {
  claim is_last_in_line(@yaks[yak], old @yaks, distance)
  claim differ_only_in_hooves_of(yak, self, old self)

  @yaks[yak] = @last_in_line(@yaks[yak].reach, distance)
}

spec fn is_last_in_line(stance: Stance, line: [Stance], distance: Int) -> Bool {
  stance.raised is none
    and stance.front() < -distance
    and every other in line { stance.front() + clearance <= other.back() }
}

fn Crossing.last_in_line(self, reach: Reach, distance: Size) -> Stance {
  claim every leg: Leg { result.plank(leg) < 0 }
  claim every other in @yaks { result.front() + clearance <= other.back() }

  var front = -1 - distance
  for other in @yaks { front = min(front, other.back() - clearance) }
  Stance(reach, front - reach - 1)
}
