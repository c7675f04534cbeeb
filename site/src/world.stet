// The whole toy as one value: the caravan, and the deck that it weighs on.
import ./body { Body }
import ./cargo { Cargo }
import ./pose { Pose }
import ./crossing { Crossing, span }
import ./deck { Cable, Deck, Percent, plank_x }
import ./herd { Who }
import ./rules { is_occupied }
import ./stance { Leg, Stance }
import ./steadiness { Shake }
import ./yak { Leader, Yak }

const longest_tick = 1.0 / 60.0

// A yak this many planks from the bridge is out of the picture.
const offstage = 14

// The planks from one yak's nose to the next one's, which spreads them evenly round their circuit.
const spacing = 19

// The gaps and the slack that someone has laid out.
type Course { gaps: Set<Int>, left: Percent, right: Percent }

pub type World {
  pub deck: Deck,
  pub readonly crossing: Crossing,
  pub readonly yaks: List<Yak>,
  pub readonly cargo: Cargo = Cargo(),
  pub readonly shake: Shake = Shake {},
  bodies: List<Body>,
  laps: Int = 0,
  // What the last Mend took away, until that's undone.
  course_for_undo: Course? = none,
}
  claim @yaks.size == Who.all.size and @crossing.yaks.size == Who.all.size
  claim every i, yak in @yaks { Int(yak.who) == i and yak.agrees_with(@crossing.yaks[i]) }
  claim @cargo.agrees_with(@crossing.pieces)

pub proof fn no_yak_carries_more_than_three(world: World, who: Who) {
  claim 0 <= world.cargo.account(who).carried <= 3
}

// The caravan starts on the near bank, with its leader about to step onto the bridge.
pub fn World.new() -> World {
  var crossing = Crossing()
  for i, who in Who.all { crossing.join(who.reach, i * spacing) }
  deck = Deck()
  yaks = Who.all.map(who => Yak(who))
  bodies = yaks.map(yak => Body(yak, crossing.yaks[Int(yak.who)], deck))
  World { deck, crossing, yaks, bodies }
}

pub fn World.stance(self, who: Who) -> Stance { @crossing.yaks[Int(who)] }

pub fn World.yak(self, who: Who) -> read Yak { @yaks[Int(who)] }

pub fn World.body(self, who: Who) -> read Body { @bodies[Int(who)] }

pub fn World.pose(self, who: Who) -> Pose { Pose(@body(who), @yak(who), @stance(who), @deck) }

// How many times a yak has got all four hooves onto the far bank.
pub fn World.crossings(self) -> Int { @laps + @crossing.yaks.count(is_across) }

fn is_across(yak: Stance) -> Bool { Leg.all.all(leg => yak.foothold(leg) >= span) }

pub fn World.lift_out(edit self, plank: Int) { @crossing.lift_out(plank) }

pub fn World.put_back(edit self, plank: Int) { @crossing.put_back(plank) }

pub fn World.rescue(edit self, plank: Int) { @cargo.rescue(edit @crossing, plank) }

pub fn World.rescue_in_air(edit self, index: Int) { @cargo.rescue_in_air(@crossing, index) }

fn World.has_course(self) -> Bool {
  @crossing.planks_out() > 0 or Cable.all.any(cable => @deck.slack(cable) > 0)
}

pub fn World.needs_mending(self) -> Bool { @has_course() or not @crossing.pieces.is_empty() }

pub fn World.mend(edit self) {
  claim every plank: Int { @crossing.has_footing(plank) }
  claim every who: Who { @cargo.account(who).lost == old @cargo.account(who).lost }

  // Undo gets just the gaps and the slack that this took away. If there were none, it's left alone.
  spec left = old @deck.slack(:left)
  spec right = old @deck.slack(:right)
  spec had_gap = any plank: Int { not old @crossing.has_plank(plank) }
  claim if had_gap or left > 0 or right > 0 {
    @course_for_undo is some(course)
      and course.left == left
      and course.right == right
      and every plank: Int { course.gaps.has(plank) != old @crossing.has_plank(plank) }
  } else {
    identical(@course_for_undo, old @course_for_undo)
  }

  if @has_course() {
    @course_for_undo = Course {
      gaps: @crossing.gaps,
      left: @deck.slack(:left),
      right: @deck.slack(:right),
    }
  }

  @crossing.mend()
  for plank in 0..span { @rescue(plank) }
  for cable in Cable.all { @deck.slacken(cable, 0) }
}

pub fn World.can_undo(self) -> Bool { @course_for_undo is not none }

// Lays the last Mend's course out again. It returns how many of its planks had to stay in, for the
// hoof or the piece that's on them.
pub fn World.undo_mend(edit self) -> Int {
  claim not @can_undo()
  claim match old @course_for_undo {
    none => identical(self, old self)
    some(course) => {
      @deck.slack(:left) == course.left
        and @deck.slack(:right) == course.right
        and every plank in 0..64 {
          if course.gaps.has(plank) and not is_occupied(old @crossing, plank) {
            not @crossing.has_plank(plank)
          }
        }
    }
  }

  // It never puts a plank in, and takes out only bare ones that the Mend put back.
  claim every plank: Int {
    @crossing.has_plank(plank) == old @crossing.has_plank(plank)
      or (old @crossing.has_plank(plank)
        and not is_occupied(old @crossing, plank)
        and old @course_for_undo is some(course)
        and course.gaps.has(plank))
  }

  // No load, count, piece or hoof changes.
  claim identical(@cargo, old @cargo) and @crossings() == old @crossings()
  claim identical(@crossing.pieces, old @crossing.pieces) and @crossing.yaks == old @crossing.yaks

  course = @course_for_undo.take() else return 0
  @deck.slacken(:left, course.left)
  @deck.slacken(:right, course.right)
  var left_in = 0
  for plank in course.gaps {
    if not @crossing.has_plank(plank) { continue }
    @crossing.lift_out(plank) catch _ { left_in += 1 }
  }

  left_in
}

pub fn World.advance(edit self, seconds: F64) {
  ticks = (seconds / longest_tick).ceil()
  for _ in 0..ticks.to_int_clamped() { @tick(seconds / ticks) }
}

fn World.tick(edit self, seconds: F64) {
  // The yaks judge the planks by the deck's shake at the end of the tick before.
  claim before Crossing.step(_, _, _, _, judged) { judged == old @shake }
  claim @shake == @deck.shake()

  // However long ago the last Mend was, it can still be undone.
  claim identical(@course_for_undo, old @course_for_undo)

  // No plank comes or goes by itself, and no yak is whisked away before it has crossed.
  claim every plank: Int { @crossing.has_plank(plank) == old @crossing.has_plank(plank) }
  claim before Crossing.rejoin(crossing, yak, _) {
    every leg: Leg { crossing.yaks[yak].plank(leg) >= span }
  }

  for who in Who.all {
    leader = @leader_of(who)
    @yaks[Int(who)].advance(edit @crossing, @shake, leader, seconds)
    @finish_trip(who)
    @weigh_down(who)
    @bodies[Int(who)].advance(@yaks[Int(who)], @crossing.yaks[Int(who)], @deck, seconds)
  }

  @deck.advance(seconds)
  @shake = @deck.shake()
  for who in Who.all { @spill_if_swinging_hard(who) }
  @cargo.advance(edit @crossing, @deck, @shake)
}

// A piece goes the way that the load is swinging. Each falls shorter than the last, so they
// scatter.
fn World.spill_if_swinging_hard(edit self, who: Who) {
  claim before Cargo.spill(_, spiller, _, plank, _) {
    spiller == who
      and (old self).yak(who).mood != :kneeling
      and any leg: Leg { (plank - (old self).stance(who).plank(leg)).abs() <= 4 }
  }

  if not @body(who).swings_hard() or @yak(who).mood == :kneeling { return }
  (stance, distance) = (@stance(who), @cargo.account(who).carried)
  plank = if @body(who).sway() > 0.0 { stance.back() - distance } else { stance.front() + distance }
  @cargo.spill(who, @pose(who).saddle(), plank, @deck.time)
}

fn World.leader_of(self, who: Who) -> Leader? {
  ahead = @yaks[(Int(who) - 1).floor_mod(@yaks.size)]
  distance = @stance(ahead.who).back() - @stance(who).front()
  if distance > 0 { Leader { distance, mood: ahead.mood } } else { none }
}

// A yak that has crossed is unloaded, and comes round again once it's out of the picture.
fn World.finish_trip(edit self, who: Who) {
  spec has_landed = every leg: Leg { (old self).stance(who).foothold(leg) >= 64 }
  spec before = (old self).cargo.account(who)
  claim if has_landed {
    @cargo.account(who).delivered == before.delivered + before.carried
  } else {
    identical(self, old self)
  }

  if not is_across(@stance(who)) { return }
  @cargo.unload(who)
  if @stance(who).back() < span + offstage { return }
  @crossing.rejoin(Int(who), offstage)
  @yaks[Int(who)] = Yak(who)
  @bodies[Int(who)] = Body(@yak(who), @stance(who), @deck)
  @cargo.reload(who)
  @laps += 1
}

// A raised hoof keeps its share of the weight, so that a dip glides along. If the weight jumped at
// each step, the yaks would frighten themselves.
fn World.weigh_down(edit self, who: Who) {
  for leg in Leg.all {
    @deck.press(@yak(who).hoof_x(@stance(who), leg), who.weight / 4.0)
  }
}
