// Draws a yak. In its own frame it faces right, with its hips at (-40, 0) and shoulders at (40, 0).
import ./geometry { Placement, Point }
import ./herd { Mood, Who }
import ./loads { HangingLoad, TopLoad }
import ./pose { Limb, Pose, seat }

// A part that can stick out. `tips` has the points of its path that can be the furthest forward or
// back of the whole yak, so change the two together.
type Shape { path: Text, tips: List<Point> }

const tail = Shape {
  path: "M3-3Q-12-2-15 16Q-21 30-15 44L-11 38-7 48-3 38 1 42Q4 26-3 14Z",
  tips: [Point(-12.0, 6.0), Point(-18.0, 30.0), Point(-15.0, 44.0)],
}

const hoof = Shape { path: "M-6 1L-5.5-6H4.5L7.5 1Z", tips: [Point(-6.0, 0.0)] }

// These are on the front side of the head, and the other side is their mirror image.
const ear = Shape { path: "M13-10Q26-12 31-2Q20 2 13-3Z", tips: [Point(31.0, -2.0)] }
const tassel = Shape { path: "M27-2L24 9H31Z", tips: [Point(31.0, 9.0)] }
const calf_horn = Shape { path: "M8-19Q14-21 15-28Q20-19 13-13Z", tips: [] }

const grown_horn = Shape {
  path: "M9-20Q29-20 24-44Q42-16 13-11Z",
  tips: [Point(31.0, -26.0), Point(24.0, -44.0)],
}

fn horn(is_calf: Bool) -> read Shape {
  if is_calf { calf_horn } else { grown_horn }
}

fn head_size(is_calf: Bool) -> F64 {
  if is_calf { 1.2 } else { 1.0 }
}

// `Figure` and `extremities` both place the parts by these.
const head_on_neck = Placement { origin: Point(20.0, 2.0), degrees: -12.0 }

fn neck_on_trunk(pose: Pose) -> Placement {
  Placement { origin: Point(48.0, -26.0), degrees: pose.nod }
}

fn tail_on_trunk(pose: Pose) -> Placement {
  Placement { origin: Point(-54.0, -30.0), degrees: pose.sway * 0.7 + 8.0 }
}

fn top_load_on_trunk(pose: Pose) -> Placement {
  Placement { origin: seat.minus(Point(0.0, pose.hop)), degrees: pose.sway * -0.3 }
}

fn hanging_load_on_trunk(pose: Pose) -> Placement {
  Placement { origin: seat.plus(Point(0.0, 4.0)), degrees: pose.sway }
}

pub view Figure(who: Who, mood: Mood, pose: Pose, carried: Int) {
  <g id={who.name} class="yak coat-{who.name} {mood.name}">
    for limb in pose.limbs {
      if not limb.leg.is_near { <JointedLeg limb={limb} scale={pose.scale}/> }
    }
    for limb in pose.limbs {
      if limb.leg.is_near { <JointedLeg limb={limb} scale={pose.scale}/> }
    }
    <g class="trunk" transform={pose.trunk().svg()}>
      <g transform={tail_on_trunk(pose).svg()}><path class="mane" d={tail.path}/></g>
      <Coat/>
      <g transform={top_load_on_trunk(pose).svg()}>
        <TopLoad who={who} count={carried} is_flustered={mood is :bracing | :kneeling}/>
      </g>
      <g class="load" transform={hanging_load_on_trunk(pose).svg()}>
        <HangingLoad who={who} count={carried}/>
      </g>
      <g transform={neck_on_trunk(pose).svg()}>
        <g transform="translate(9 24) rotate({(pose.sway * 1.3 - pose.nod).to_fixed(0)})">
          <Bell/>
        </g>
        <Head mood={mood} is_calf={who == :momo}/>
      </g>
    </g>
  </g>
}

// The points of a `Figure` that can be furthest forward or back, which are its shapes' tips. Those
// on the head are taken to the nearest unit, once it has its size.
pub fn extremities(who: Who, pose: Pose) -> List<Point> {
  is_calf = who == :momo
  (trunk, neck, rump) = (pose.trunk(), neck_on_trunk(pose), tail_on_trunk(pose))
  on_head = (ear.tips + tassel.tips + horn(is_calf).tips).map(tip => {
    neck.place(head_on_neck.place(tip.times(head_size(is_calf)).rounded()))
  })

  on_tail = tail.tips.map(tip => rump.place(tip))
  (on_head + on_tail).map(tip => trunk.place(tip))
    + pose.limbs.flat_map(limb => hoof.tips.map(tip => limb.hoof.plus(tip.times(pose.scale))))
}

view JointedLeg(limb: Limb, scale: F64) {
  live ankle = limb.hoof.minus(Point(0.0, 6.0 * scale))

  <g class="leg {limb.leg.name}" class.far={not limb.leg.is_near} class.down={limb.is_down}>
    <path class="shin" stroke-width={9.0 * scale} d="M{limb.knee.svg()}L{@ankle.svg()}"/>
    <path class="thigh" stroke-width={15.0 * scale} d="M{limb.hip.svg()}L{limb.knee.svg()}"/>
    <path class="hoof" transform="translate({limb.hoof.svg()}) scale({scale})" d={hoof.path}/>
  </g>
}

view Coat() {
  <path
    class="mane"
    d="M-57-18Q-62-4-57 9L-51 3-47 11-40 5-34 13-27 7-21 17-14 10-7 19 0 11 7 19 13 10 20 16 26 7 33 13 39 5 46 12 51 4 57 10Q64-4 58-22Z"
  />
  <path
    class="fur"
    d="M-59-12Q-63-44-34-44Q-12-41 2-47Q14-64 32-60Q48-55 58-34Q64-18 59-2L53-7 48 3 42-4 35 6 29-3 21 6 14-2H-22L-29 6-35-3-42 4-47-5-54 1Z"
  />
  <path
    class="tufts"
    d="M-48-30q-4 8-2 15M-41-22q-2 6-1 11M24-48q-4 8-2 15M33-42q-3 8-1 14M27-22q-2 7 0 13"
  />
  <path class="blanket" d="M-35-46Q-14-42 7-53L13-14Q-12-7-37-13Z"/>
  <path class="trim" d="M-36-18Q-12-12 12-19"/>
}

view Bell() {
  <path d="M0-4V6" stroke="#b5352a" stroke-width="3"/>
  <circle cy="17" r="2.2" fill="#6b4a1c"/>
  <path d="M-6.5 16Q-5 4 0 4T6.5 16Z" fill="#efb83c"/>
}

pub view Head(mood: Mood, is_calf: Bool) {
  <g transform="{head_on_neck.svg()} scale({head_size(is_calf)})">
    for side in [-1, 1] {
      <g transform="scale({side} 1)">
        <path class="horn" d={horn(is_calf).path}/>
        <path class="mane" d={ear.path}/>
        <path class="blanket" d={tassel.path}/>
      </g>
    }
    <path class="face" d="M-17-8Q-17-21 0-21T17-8L15 16H-11Z"/>
    <rect class="muzzle" x="-12" y="9" width="29" height="19" rx="9.5"/>
    <path class="line" d="M-3 15v1.5M9 15v1.5"/>
    <Expression mood={mood}/>
    <path
      class="mane"
      d="M-19-4Q-21-24-3-25L-1-29 3-25Q21-24 19-4L13-10 9-6 4-11 0-4-4-11-9-6-13-10Z"
    />
  </g>
}

view Expression(mood: Mood) {
  match mood {
    :bracing => {
      <Eyes size={5.2} gaze_x={0.0} gaze_y={0.0}/>
      <ellipse class="pupil" cx="3" cy="23" rx="2.4" ry="2"/>
    }
    :kneeling => <path class="lids" d="M-10 1q4 4 8 0M5 1q4 4 8 0"/>
    :walking | :queueing => {
      <Eyes size={3.5} gaze_x={1.0} gaze_y={0.0}/>
      <path class="line" d="M-1 22q4 3 8 0"/>
    }
    :shuffling | :stretching | :waiting => <Eyes size={4.0} gaze_x={1.2} gaze_y={1.4}/>
    :backing => <Eyes size={4.0} gaze_x={-1.8} gaze_y={0.0}/>
    :pondering => <Eyes size={4.0} gaze_x={0.8} gaze_y={-1.6}/>
  }
}

view Eyes(size: F64, gaze_x: F64, gaze_y: F64) {
  for x in [-6, 9] {
    <circle cx={x} cy="1" r={size} fill="#fffdf7"/>
    <circle class="pupil" cx={F64(x) + gaze_x} cy={1.0 + gaze_y} r="2.2"/>
  }
}
