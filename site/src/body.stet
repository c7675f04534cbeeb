// How a yak's body rides on its hooves. None of this affects where it steps, unless its load
// spills.
import ./deck { Deck }
import ./geometry { Point, approach }
import ./herd { Mood }
import ./stance { Leg, Stance }
import ./yak { Yak }

// A load that swings further than this many degrees throws a piece. Walking takes it to about 33 at
// most, and a bounce from right underneath to over 50.
const hard_swing = 45.0

// `crouch` lowers the hips, `lean` moves them forward, and `nod` lowers the head, in degrees.
pub data Posture { crouch: F64 = 0.0, lean: F64 = 0.0, nod: F64 = 0.0 }

table posture_for(mood: Mood) -> Posture {
  :walking or :queueing => Posture { lean: 3.0 }
  :shuffling            => Posture { crouch: 4.0, nod: 16.0 }
  :stretching           => Posture { crouch: 4.0, lean: 5.0, nod: 22.0 }
  :bracing              => Posture { crouch: 11.0, lean: -9.0, nod: -14.0 }
  :kneeling             => Posture { crouch: 27.0, lean: 8.0, nod: 6.0 }
  :waiting              => Posture { crouch: 1.0, nod: 32.0 }
  :backing              => Posture { crouch: 2.0, lean: -4.0, nod: -8.0 }
  :pondering            => Posture { nod: -20.0 }
}

type Spring { value: F64 = 0.0, speed: F64 = 0.0 }

fn Spring.chase(edit self, goal: F64, stiffness: F64, drag: F64, seconds: F64) {
  @speed += (stiffness * (goal - @value) - drag * @speed) * seconds
  @value += @speed * seconds
}

pub type Body {
  pub readonly x: F64,
  pub readonly posture: Posture = Posture {},
  // This follows the height of the deck, a little late.
  bounce: Spring = Spring {},
  // This swings the load.
  sway_spring: Spring = Spring {},
}

pub fn Body.new(yak: Yak, stance: Stance, deck: Deck) -> Body {
  Body { x: ground_under(yak, stance, deck).middle.x }
}

// The line through a yak's hind and fore hooves. `pitch` is in radians, and positive downhill.
pub data Ground { middle: Point, pitch: F64 }

pub fn ground_under(yak: Yak, stance: Stance, deck: Deck) -> Ground {
  hind =
    footprint(yak, stance, deck, :near_hind).toward(footprint(yak, stance, deck, :far_hind), 0.5)
  fore =
    footprint(yak, stance, deck, :near_fore).toward(footprint(yak, stance, deck, :far_fore), 0.5)
  Ground { middle: hind.toward(fore, 0.5), pitch: (fore.y - hind.y).atan2(fore.x - hind.x) }
}

// The point of the deck that's under a hoof.
pub fn footprint(yak: Yak, stance: Stance, deck: Deck, leg: Leg) -> Point {
  x = yak.hoof_x(stance, leg)
  Point(x, deck.y_at(x))
}

pub fn Body.advance(edit self, yak: Yak, stance: Stance, deck: Deck, seconds: F64) {
  ground = ground_under(yak, stance, deck)
  @x = approach(@x, ground.middle.x, 7.0, seconds)
  @bounce.chase(ground.middle.y, 420.0, 18.0, seconds)

  // The load rocks with each stride, and is thrown about when the deck heaves or tips.
  rocking = stance.raised.map(leg => if leg.is_near { 0.1 } else { -0.1 }) else 0.0
  heaving = (@bounce.speed * 0.004 + ground.pitch * 0.3).clamp(-0.7, 0.7)
  @sway_spring.chase(rocking + heaving, 42.0, 1.8, seconds)

  goal = posture_for(yak.mood)
  @posture = Posture {
    crouch: approach(@posture.crouch, goal.crouch, 5.0, seconds),
    lean: approach(@posture.lean, goal.lean, 5.0, seconds),
    nod: approach(@posture.nod, goal.nod, 4.0, seconds),
  }
}

// How far the knees give as the deck comes up under them. It's negative as the deck falls away.
pub fn Body.squash(self, ground: Ground) -> F64 {
  (@bounce.value - ground.middle.y).clamp(-8.0, 8.0)
}

// The load's angle from hanging straight down, in radians, which is positive as it swings back. Its
// straps stop it at 1.
pub fn Body.sway(self) -> F64 { @sway_spring.value.tanh() }

pub fn Body.swings_hard(self) -> Bool { @sway().abs().to_degrees() > hard_swing }

pub fn Body.sway_speed(self) -> F64 { @sway_spring.speed }
