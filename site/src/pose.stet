// Works out where each joint of a yak is drawn.
import ./body { Body, footprint, ground_under }
import ./deck { Deck }
import ./geometry { Placement, Point }
import ./stance { Leg, Stance }
import ./yak { Yak }

// These are for a yak whose scale is 1.
const bone_length = 25.0
const hip_height = 47.0
const lowest_hip = 19.0
const half_length = 40.0
const step_height = 12.0

// A raised hoof doesn't hold its plank in, so it's never drawn lower than this part of a step.
const least_lift = 0.3

// A hip slides this much of the way toward its hoof, as a shoulder blade does.
const hip_slide = 0.38

// The deck is seen from a little above, so the near hooves are drawn this far from its middle.
const near_side = Point(-1.5, 4.0)

// The top of the saddle, in the trunk's frame. The load is drawn there, and its pieces fly from it.
pub const seat = Point(-12.0, -46.0)

pub data Limb { key leg: Leg, hip: Point, knee: Point, hoof: Point, is_down: Bool }

// `center` is midway between the hips and the shoulders. Angles are in degrees, and `sway` is
// measured against the body. `hop` is how far anything loose has left the saddle.
pub data Pose {
  center: Point,
  scale: F64,
  pitch: F64,
  nod: F64,
  sway: F64,
  hop: F64,
  limbs: List<Limb>,
}

pub fn Pose.new(body: Body, yak: Yak, stance: Stance, deck: Deck) -> Pose {
  scale = F64(stance.length()) / 4.0
  ground = ground_under(yak, stance, deck)
  squash = body.squash(ground)
  height = (hip_height - body.posture.crouch - squash).clamp(lowest_hip, hip_height)
  ahead = body.x - ground.middle.x + body.posture.lean * scale
  var pose = Pose {
    center: ground.middle.plus(Point(ahead, -height * scale).turned(ground.pitch)),
    scale,
    pitch: ground.pitch.to_degrees(),
    nod: body.posture.nod + squash + body.sway() * 12.0,
    sway: (body.sway() - ground.pitch).to_degrees(),
    hop: max(-squash - 1.0, 0.0) * 2.0,
    limbs: [],
  }

  for leg in Leg.all {
    lift = if stance.raised == leg and yak.swing is some(swing) {
      max(swing.lift(), least_lift)
    } else {
      0.0
    }

    hoof = footprint(yak, stance, deck, leg).minus(Point(0.0, lift * step_height * scale))
    pose.limbs.push(pose.limb(leg, hoof, stance.is_down(leg), deck))
  }

  pose
}

pub fn Pose.trunk(self) -> Placement {
  Placement { origin: @center, degrees: @pitch, scale: @scale }
}

pub fn Pose.saddle(self) -> Point { @trunk().place(seat) }

fn Pose.limb(self, leg: Leg, hoof: Point, is_down: Bool, deck: Deck) -> Limb {
  pitch = @pitch.to_radians()
  forward = if leg.is_fore { 1.0 } else { -1.0 }
  socket = forward * half_length * @scale
  reach = hoof.minus(@center).turned(-pitch).x - socket
  hip = @center.plus(Point(socket + hip_slide * reach, 0.0).turned(pitch))

  // Knees bend forward and hocks backward, and either comes to rest on the deck.
  var knee = joint(hip, hoof, bone_length * @scale, forward)
  knee.y = min(knee.y, deck.y_at(knee.x) - 5.0 * @scale)

  side = near_side.times(if leg.is_near { 1.0 } else { -1.0 })
  Limb { leg, hip, knee: knee.plus(side), hoof: hoof.plus(side), is_down }
}

// Where two equal bones meet. If they're too short for the distance, the leg is drawn straight.
fn joint(hip: Point, hoof: Point, bone: F64, forward: F64) -> Point {
  distance = max(hip.distance(hoof), 1.0)
  bend = max(bone * bone - distance * distance / 4.0, 0.0).sqrt()
  down = hoof.minus(hip).times(1.0 / distance)
  hip.toward(hoof, 0.5).plus(Point(down.y, -down.x).times(bend * forward))
}

expect joint(Point(0.0, 0.0), Point(0.0, 8.0), 5.0, 1.0) == Point(3.0, 4.0)
expect joint(Point(0.0, 0.0), Point(0.0, 8.0), 5.0, -1.0) == Point(-3.0, 4.0)
expect joint(Point(0.0, 0.0), Point(0.0, 12.0), 5.0, 1.0) == Point(0.0, 6.0)
