// What a yak decides to do. It only ever asks the crossing for a step, so no mood can break a rule.
import math { pi }
import ./crossing { Crossing, Intent, clearance, differ_only_in_hooves_of, no_hoof_is_stranded }
import ./deck { plank_width, plank_x }
import ./geometry { mix }
import ./herd { Mood, Who }
import ./rules {
  is_in_reach, is_leading, is_trailing, none_is_steadier, other_of_pair, stands_firm,
}
import ./stance { Leg, Stance }
import ./steadiness { Shake }

const planks_a_second = 1.55
const polite_distance = clearance + 3

// These are in seconds.
const brace_before_kneeling = 1.2
const calm_before_walking = 0.7
const calm_before_rising = 1.2
const wait_before_backing = 4.0
const backing_time = 3.2
const pondering_time = 3.0
const least_time_in_line = 1.0

// A hoof on its way through the air, from one x to another.
pub type Swing { from: F64, to: F64, duration: F64, progress: F64 = 0.0, first_lift: F64 = 0.0 }

fn Swing.x(self) -> F64 { mix(@from, @to, (1.0 - (pi * @progress).cos()) / 2.0) }

// How high the hoof is, where 1 is the top of an ordinary step.
pub fn Swing.lift(self) -> F64 { (pi * @progress).sin() + @first_lift * (1.0 - @progress) }

// What a yak can see of the one in front.
pub data Leader { distance: Int, mood: Mood }

pub type Yak {
  pub readonly who: Who,
  pub readonly mood: Mood = :walking,
  pub readonly swing: Swing? = none,
  // The planks that were within reach for the step that it's taking, or is waiting to take.
  pub readonly options: List<Int> = [],
  // The most shake under any hoof that's down.
  pub readonly unease: Int = 0,
  time_in_mood: F64 = 0.0,
  time_calm: F64 = 0.0,
}

pub fn Yak.new(who: Who) -> Yak { Yak { who } }

// Its place in the crossing's list.
fn Yak.number(self) -> Int { Int(@who) }

// Its legs are its own size, a hoof is seen in the air just when one is raised, and a yak that has
// stopped has all four down.
pub spec fn Yak.agrees_with(self, stance: Stance) -> Bool {
  stance.reach == @who.reach
    and (@swing is none) == (stance.raised is none)
    and if @mood is :bracing | :kneeling | :waiting | :queueing | :pondering {
      stance.raised is none
    }
}

pub fn Yak.hoof_x(self, stance: Stance, leg: Leg) -> F64 {
  if stance.raised == leg and @swing is some(swing) {
    swing.x()
  } else {
    plank_x(stance.plank(leg))
  }
}

pub fn Yak.advance(
  edit self,
  edit crossing: Crossing,
  shake: Shake,
  leader: Leader?,
  seconds: F64,
) {
  proved require 0 <= @number() < crossing.yaks.size and @agrees_with(crossing.yaks[@number()])

  spec me = Int(old @who)
  claim @agrees_with(crossing.yaks[me])
  claim @who == old @who and differ_only_in_hooves_of(me, crossing, old crossing)

  // The crossing's choice of plank is only as good as what it's asked.
  claim before Crossing.step(bridge, yak, leg, intent, judged) {
    yak == me and judged == shake and may_try(old @who, bridge, leg, intent)
  }

  // It never lifts a hoof while it stands on more shake than it tolerates.
  claim before Crossing.step(bridge, _, _, intent, _) {
    intent.heading == :either or stands_firm(bridge.yaks[me], shake, old @who.tolerance)
  }

  // A step is the only way that it can move a hoof.
  claim never uses Crossing.rejoin

  // A hoof whose plank was snatched has been given another.
  claim every leg: Leg { crossing.has_plank(crossing.yaks[me].plank(leg)) }

  // With nothing to alarm it or hold it up, it does try a step: forward, or backward once it has
  // waited four seconds.
  spec has_waited = old @mood == :waiting and old @time_in_mood + seconds > 4.0
  claim if (old self).is_free_to_step(old crossing.yaks[me], shake, leader) {
    any Crossing.step(_, _, _, intent, _) returned _ {
      intent.heading == if has_waited { :backward } else { :forward }
    }
  }

  // It waits just when it has tried its trailing leg in vain. It doesn't then try another.
  claim every Crossing.step(_, _, _, intent, _) returned chosen {
    if intent.heading == :forward { (@mood == :waiting) == (chosen is none) }
  }

  claim if @mood == :waiting {
    any leg: Leg {
      is_trailing(crossing.yaks[me], leg)
        and none_is_steadier(crossing, me, leg, :forward, shake, @who.tolerance + 1)
    }
  }

  // A hoof lands first, so that the yak feels that plank before it lifts another.
  @continue_step(edit crossing, shake, seconds)
  @unease = shake_underfoot(crossing.yaks[@number()], shake)
  @time_in_mood += seconds
  @time_calm = if @is_alarmed() { 0.0 } else { @time_calm + seconds }
  if @swing is not none { return }

  @options.clear()
  mood = @reaction(leader) else @gait(crossing)
  match mood {
    :walking | :shuffling | :stretching => @go_forward(edit crossing, shake, mood)
    :backing => @go_backward(edit crossing, shake)
    :bracing | :kneeling | :waiting | :queueing | :pondering => @become(mood)
  }
}

// Which leg a yak may try to move each way, and how much shake it will put up with.
spec fn may_try(who: Who, crossing: Crossing, leg: Leg, intent: Intent) -> Bool {
  stance = crossing.yaks[Int(who)]
  match intent.heading {
    :forward => is_trailing(stance, leg) and intent.tolerance == who.tolerance
    :backward => is_leading(stance, leg) and intent.tolerance == who.tolerance
    :either => {
      stance.raised == leg
        and not crossing.has_plank(stance.plank(leg))
        and intent.tolerance == Int.max_value()
    }
  }
}

spec fn Yak.is_free_to_step(self, stance: Stance, shake: Shake, leader: Leader?) -> Bool {
  @mood is :walking | :shuffling | :stretching | :waiting
    and stands_firm(stance, shake, @who.tolerance)
    and if leader is some(ahead) { ahead.distance >= 9 }
}

fn shake_underfoot(stance: Stance, shake: Shake) -> Int {
  var most = 0
  for leg in Leg.all {
    if stance.is_down(leg) { most = max(most, shake.at(stance.plank(leg))) }
  }

  most
}

fn Yak.is_alarmed(self) -> Bool { @unease > @who.tolerance }

fn Yak.become(edit self, mood: Mood) {
  if mood != @mood { @time_in_mood = 0.0 }
  @mood = mood
}

// What the yak would do instead of walking on, if anything.
fn Yak.reaction(self, leader: Leader?) -> Mood? {
  @reaction_to_shake() else @retreat() else @reaction_to(try leader)
}

fn Yak.reaction_to_shake(self) -> Mood? {
  match @mood {
    :kneeling if @time_calm < calm_before_rising => :kneeling
    :kneeling => :bracing
    :bracing if @unease > 2 * @who.tolerance and @time_in_mood > brace_before_kneeling => :kneeling
    :bracing if min(@time_calm, @time_in_mood) < calm_before_walking => :bracing
    else => if @is_alarmed() { :bracing } else { none }
  }
}

// A yak that has waited in vain backs up, thinks it over, and then tries again.
fn Yak.retreat(self) -> Mood? {
  match @mood {
    :waiting if @time_in_mood > wait_before_backing => :backing
    :backing if @time_in_mood < backing_time => :backing
    :backing => :pondering
    :pondering if @time_in_mood < pondering_time => :pondering
    else => none
  }
}

fn Yak.reaction_to(self, leader: Leader) -> Mood? {
  if leader.distance < polite_distance {
    return if leader.mood == :backing { :backing } else { :queueing }
  }

  if @mood == :queueing and @time_in_mood < least_time_in_line { :queueing } else { none }
}

fn Yak.gait(self, crossing: Crossing) -> Mood {
  stance = crossing.yaks[@number()]
  for plank in stance.back()..=(stance.front() + 1) {
    if not crossing.has_footing(plank) { return :stretching }
  }

  if 2 * @unease > @who.tolerance { :shuffling } else { :walking }
}

fn Yak.go_forward(edit self, edit crossing: Crossing, shake: Shake, gait: Mood) {
  (stride, slowness) = match gait {
    :shuffling => (1, 1.0)
    :stretching => (Int(@who.reach), 1.5)
    else => (@who.stride, 1.0)
  }

  leg = crossing.yaks[@number()].trailing_leg()
  intent = Intent { heading: :forward, stride, tolerance: @who.tolerance }
  @begin_step(edit crossing, shake, leg, intent, slowness)
  @become(if @swing is none { :waiting } else { gait })
}

fn Yak.go_backward(edit self, edit crossing: Crossing, shake: Shake) {
  leg = crossing.yaks[@number()].leading_leg()
  intent = Intent { heading: :backward, stride: -@who.stride, tolerance: @who.tolerance }
  @begin_step(edit crossing, shake, leg, intent, 1.2)
  @become(if @swing is none { :pondering } else { :backing })
}

fn Yak.begin_step(
  edit self,
  edit crossing: Crossing,
  shake: Shake,
  leg: Leg,
  intent: Intent,
  slowness: F64,
) {
  from = @hoof_x(crossing.yaks[@number()], leg)
  @options = crossing.planks_within_reach(@number(), leg, intent.heading)
  plank = crossing.step(@number(), leg, intent, shake) else return
  to = plank_x(plank)
  planks = (to - from).abs() / plank_width

  // An easy step takes just long enough that the whole caravan keeps one pace.
  duration = slowness * mix(planks, F64(@who.stride), 0.5) / (4.0 * planks_a_second)
  @swing = Swing { from, to, duration, first_lift: @swing?.lift() else 0.0 }
}

fn Yak.continue_step(edit self, edit crossing: Crossing, shake: Shake, seconds: F64) {
  claim every leg: Leg { crossing.has_plank(crossing.yaks[@number()].plank(leg)) }

  leg = crossing.yaks[@number()].raised else return

  // If its plank has been snatched away, the hoof has to come down somewhere, however shaky.
  if not crossing.has_plank(crossing.yaks[@number()].plank(leg)) {
    proof no_hoof_is_stranded(crossing, @number(), leg, other_of_pair(leg))
    anywhere = Intent { heading: :either, stride: 0, tolerance: Int.max_value() }
    @begin_step(edit crossing, shake, leg, anywhere, 2.0)
  }

  if edit @swing is some(swing) {
    swing.progress = min(swing.progress + seconds / swing.duration, 1.0)
    if swing.progress < 1.0 { return }
  }

  if crossing.land(@number()) { @swing = none }
}
