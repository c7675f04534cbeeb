// How the deck moves. It's a taut string with a bead for each plank, and each bead also hangs by a
// spring from the cable above. The ropes run on under a missing plank, so waves cross a gap.
import math { pi }
import ./crossing { span }
import ./geometry { Point, approach, mix }
import ./steadiness { Shake }

pub const plank_width = 20.0
pub const longest_pull = 120.0

// These were tuned by eye. A wave crosses the bridge in about three seconds.
const tension = 520.0
const hanger_stiffness = 8.0
const drag = 0.62
const viscosity = 3.0
const grip_stiffness = 420.0
const grip_drag = 32.0
const hand_width = 2.2
const taut_sag = 46.0
const slack_sag = 84.0
const wind_force = 210.0
const droop_rate = 4.0

// These turn a plank's speed, in units a second, into points of shake. The yaks are used to the
// little that their own tread causes.
const unnoticed_speed = 14.0
const speed_per_point = 12.0

// The yaks' own weight mustn't tilt a plank past this, or a queue could frighten itself for good.
const steepest_easy_slope = 0.65
const points_per_slope = 20.0

// Each cable runs from a tower to the middle, and holds up that half of the deck.
pub table Cable | label: Str {
  left          | "Left cable"
  right         | "Right cable"
}

pub type Percent = Int where 0 <= it <= 100

// A hand that holds the deck at a plank, and is pulling it to the height `y`.
pub data Grip { plank: Int, y: F64 }

// `tremor` is the recent peak of the speed, so that a plank isn't thought still at the top of a
// swing. `weight` is what has been put on it for the next `advance`.
type Bead { y: F64, speed: F64 = 0.0, tremor: F64 = 0.0, weight: F64 = 0.0 }

pub type Deck {
  beads: List<Bead>,
  slacks: [Percent; 2] = [0, 0],
  // These trail `slacks`, much as the planks do. No force depends on them.
  slacks_so_far: [F64; 2] = [0.0, 0.0],
  pub readonly grip: Grip? = none,
  pub readonly time: F64 = 0.0,
}

pub fn Deck.new() -> Deck {
  Deck { beads: List.filled_by(span, plank => Bead { y: taut_y(plank) }) }
}

pub fn plank_x(plank: Int) -> F64 { (F64(plank) + 0.5) * plank_width }

pub fn plank_at(x: F64) -> Int { (x / plank_width).floor().to_int_clamped() }

// How far along the bridge a plank is, from 0 at one anchor to 1 at the other.
fn part_of_span(plank: Int) -> F64 { F64(plank + 1) / F64(span + 1) }

fn taut_y(plank: Int) -> F64 {
  part = part_of_span(plank)
  4.0 * taut_sag * part * (1.0 - part)
}

fn bell_curve(distance: F64, width: F64) -> F64 { (-(distance / width).powi(2)).exp() }

// The banks are at the height 0.
pub fn Deck.y(self, plank: Int) -> F64 { @beads.get(plank)?.y else 0.0 }

pub fn Deck.point(self, plank: Int) -> Point { Point(plank_x(plank), @y(plank)) }

pub fn Deck.y_at(self, x: F64) -> F64 {
  before = plank_at(x - plank_width / 2.0)
  mix(@y(before), @y(before + 1), (x - plank_x(before)) / plank_width)
}

fn Deck.slope(self, plank: Int) -> F64 { (@y(plank + 1) - @y(plank - 1)) / (2.0 * plank_width) }

// How far a plank is turned clockwise, in radians. The boardwalks lie level.
pub fn Deck.tilt(self, plank: Int) -> F64 {
  if 0 <= plank < span { @slope(plank).atan() } else { 0.0 }
}

// The lower of the two planks beside this one, unless they're level.
pub fn Deck.downhill_from(self, plank: Int) -> Int? {
  (left, right) = (@y(plank - 1), @y(plank + 1))
  if right > left { plank + 1 } else if left > right { plank - 1 } else { none }
}

pub fn Deck.slack(self, cable: Cable) -> Percent { @slacks[Int(cable)] }

pub fn Deck.slacken(edit self, cable: Cable, slack: Percent) { @slacks[Int(cable)] = slack }

// How loosely a plank hangs, from 0 to 1. It's most in the middle of a slack cable's half. This
// follows the sliders at once, even in a pause, so the camera mustn't go by it (the README's rule
// 10).
pub fn Deck.looseness_as_set(self, plank: Int) -> F64 {
  looseness_from(F64(@slack(:left)), F64(@slack(:right)), plank)
}

fn looseness_from(left_slack: F64, right_slack: F64, plank: Int) -> F64 {
  part = part_of_span(plank)
  left = left_slack * (pi * min(part / 0.62, 1.0)).sin().powi(2)
  right = right_slack * (pi * min((1.0 - part) / 0.62, 1.0)).sin().powi(2)
  (left + right) / 100.0
}

// How far the slack has let a plank down from its taut height by now. A change of slack takes time
// to show here, as it does in the planks, so the camera can go by it. The boardwalks don't hang.
pub fn Deck.droop_so_far(self, plank: Int) -> F64 {
  if not (0 <= plank < span) { return 0.0 }
  slack_sag * looseness_from(@slacks_so_far[0], @slacks_so_far[1], plank)
}

// Where a plank would hang by now, with no weight, wind or waves.
pub fn Deck.bare_y_so_far(self, plank: Int) -> F64 {
  if 0 <= plank < span { taut_y(plank) + @droop_so_far(plank) } else { 0.0 }
}

// A plank is unsteady if it's been moving, or if it's steeply tilted.
pub fn Deck.shake(self) -> Shake {
  of_planks = List.filled_by(span, plank => {
    tilt = max(@slope(plank).abs() - steepest_easy_slope, 0.0) * points_per_slope
    motion = max(@beads[plank].tremor - unnoticed_speed, 0.0) / speed_per_point
    (motion + tilt).to_int_clamped(0, 99)
  })

  Shake { of_planks }
}

pub fn Deck.hold(edit self, plank: Int, y: F64) {
  rest = taut_y(plank) + slack_sag * @looseness_as_set(plank)

  // Next to an anchor there's less rope to give.
  give = min(longest_pull, 12.0 * F64(min(plank + 1, span - plank)))
  @grip = Grip { plank, y: y.clamp(rest - give * 0.7, rest + give * 1.2) }
}

pub fn Deck.let_go(edit self) { @grip = none }

// Knocks the deck downward around a plank. A knock sets its speed and doesn't add to it, and does
// less to a deck that's already low, so that a flurry of them can't fling it out of the picture.
pub fn Deck.thump(edit self, plank: Int, speed: F64) {
  room = (1.5 - @dip(plank) / longest_pull).clamp(0.0, 1.0)
  for i in 0..span {
    @beads[i].speed = mix(@beads[i].speed, speed * room, bell_curve(F64(i - plank), 4.5))
  }
}

// Puts a weight on the deck for the next `advance`.
pub fn Deck.press(edit self, x: F64, weight: F64) {
  nearest = plank_at(x)
  for plank in max(nearest - 2, 0)..min(nearest + 3, span) {
    distance = (plank_x(plank) - x).abs() / plank_width
    @beads[plank].weight += weight * max(2.0 - distance, 0.0) / 4.0
  }
}

// The springs are stable for steps of up to a sixtieth of a second.
pub fn Deck.advance(edit self, seconds: F64) {
  @time += seconds
  for i, slack in @slacks {
    @slacks_so_far[i] = approach(@slacks_so_far[i], F64(slack), droop_rate, seconds)
  }

  forces =
    List.filled_by(span, plank => @rope_force(plank) + @cable_force(plank) + @hand_force(plank))
  for plank, force in forces {
    edit bead = @beads[plank]
    bead.speed += (force + bead.weight - drag * bead.speed) * seconds
    bead.y += bead.speed * seconds
    bead.tremor = max(bead.speed.abs(), approach(bead.tremor, 0.0, 1.0, seconds))
    bead.weight = 0.0
  }
}

fn Deck.speed(self, plank: Int) -> F64 { @beads.get(plank)?.speed else 0.0 }

fn Deck.dip(self, plank: Int) -> F64 { @y(plank) - taut_y(plank) }

fn Deck.rope_force(self, plank: Int) -> F64 {
  bend = @dip(plank - 1) - 2.0 * @dip(plank) + @dip(plank + 1)
  ripple = @speed(plank - 1) - 2.0 * @speed(plank) + @speed(plank + 1)
  tension * bend + viscosity * ripple
}

// A slack cable lets its planks hang lower, and lets the wind up the gorge roll them.
fn Deck.cable_force(self, plank: Int) -> F64 {
  looseness = @looseness_as_set(plank)
  gust = 0.72 + 0.28 * (@time * 0.4).sin()
  wind = wind_force * gust * (@time * 2.6 + F64(plank) * 0.13).sin()
  hanger_stiffness * (slack_sag * looseness - @dip(plank)) + wind * looseness
}

fn Deck.hand_force(self, plank: Int) -> F64 {
  grip = @grip else return 0.0
  pull = grip_stiffness * (grip.y - @y(grip.plank)) - grip_drag * @speed(plank)
  pull * bell_curve(F64(plank - grip.plank), hand_width)
}
