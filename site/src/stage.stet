// The picture, and the handlers that let someone reach into it.
import ./bridge { Bridge }
import ./figure { Figure }
import ./hand
import ./marker { Marker, SpokenMarker }
import ./footing
import ./play
import ./geometry { Point }
import ./pose { Pose }
import ./yak { Yak }
import ./scenery { Backdrop }
import ./spillage { Spillage }

pub view Stage() {
  <svg
    id="stage"
    class.tugging={hand.tug is not none}
    viewBox={play.camera.view_box()}
    class.pointing={hand.marked is not none}
    role="application"
    aria-label="The footbridge. The left and right arrows pick a plank, and Enter lifts it out, puts it back or rescues the piece on it. Hold the up or down arrow to tug it."
    tabindex="0"
    on.keydown.left.prevent={hand.nudge_marker(-1)}
    on.keydown.right.prevent={hand.nudge_marker(1)}
    on.keydown.up.prevent={hand.start_pull(event.key, -1.0)}
    on.keydown.down.prevent={hand.start_pull(event.key, 1.0)}
    on.keyup={hand.end_pull(event.key)}
    on.keydown.enter={if not event.repeat { hand.press_marked() }}
    on.blur={hand.lose_focus()}
    on.pointerleave={hand.leave()}
    on.pointerdown={hand.go_down(event)}
    on.pointermove={hand.move(event)}
    on.pointerup={hand.come_up(event)}
    on.pointercancel={hand.cancel(event)}
  >
    <Backdrop/>
    <Bridge world={play.world}/>
    if footing.is_shown { <footing.Overlay world={play.world}/> }
    for yak in play.world.yaks key yak.who {
      <Figure
        who={yak.who}
        mood={yak.mood}
        pose={play.world.pose(yak.who)}
        carried={play.world.cargo.account(yak.who).carried}
      />
    }
    <Spillage world={play.world} homecomings={play.homecomings} pixel={play.pixel}/>
    <Marker/>
    <TugRope/>
  </svg>
  <div class="bubbles">
    for yak in play.world.yaks key yak.who {
      if yak.mood is :walking | :queueing { continue }
      <Bubble yak={yak} pose={play.world.pose(yak.who)}/>
    }
  </div>
  <SpokenMarker/>
}

// A bubble isn't part of the stage, so that it can be in front of the mist and stop at the hint.
// Its style sheet places it, from where its tip is and how wide the camera's view is.
view Bubble(yak: Yak, pose: Pose) {
  live tip = pose.center.plus(Point(12.0, -92.0 * pose.scale)).minus(play.camera.center)

  <svg
    id="bubble-{yak.who.name}"
    class="bubble"
    viewBox="-48 -33 96 33"
    style.--x={@tip.x}
    style.--y={@tip.y}
    style.--view={play.camera.width}
  >
    <rect x="-48" y="-33" width="96" height="26" rx="13"/>
    <path d="M4-8H18L15 0Z"/>
    <text y="-15">{yak.mood.label}</text>
  </svg>
}

view TugRope() {
  if hand.tug is some(end) and play.world.deck.grip is some(grip) {
    knot = play.world.deck.point(grip.plank)
    <g class="tug-rope">
      <path d="M{knot.svg()}L{end.svg()}"/>
      <circle cx={knot.x} cy={knot.y} r="5"/>
      <circle cx={end.x} cy={end.y} r="11"/>
    </g>
  }
}
