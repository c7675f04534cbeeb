// The picture, and the handlers that let someone reach into it.
import ./bridge { Bridge }
import ./figure { Figure }
import ./hand
import ./play
import ./scenery { Backdrop }

pub view Stage() {
  <svg
    id="stage"
    class.tugging={hand.tug is not none}
    viewBox={play.camera.view_box()}
    role="img"
    aria-label="The footbridge"
    on.pointerdown={hand.go_down(event)}
    on.pointermove={hand.move(event)}
    on.pointerup={hand.come_up(event)}
    on.pointercancel={hand.cancel(event)}
  >
    <Backdrop/>
    <Bridge world={play.world}/>
    for yak in play.world.yaks key yak.who {
      <Figure who={yak.who} mood={yak.mood} pose={play.world.pose(yak.who)}/>
    }
    <TugRope/>
  </svg>
}

view TugRope() {
  if hand.tug is some(end) and play.world.deck.grip is some(grip) {
    knot = play.world.deck.point(grip.plank)
    <g class="tug-rope">
      <path d="M{knot.svg()}L{end.svg()}"/>
      <circle cx={knot.x} cy={knot.y} r="5"/>
      <circle cx={end.x} cy={end.y} r="11"/>
    </g>
  }
}
