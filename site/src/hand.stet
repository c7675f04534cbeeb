// What the pointer is doing to the bridge.
import ./crossing { span }
import ./deck { plank_at }
import ./geometry { Point }
import ./marker
import ./play

// A press becomes a tug once it has moved this many pixels.
const drag_threshold = 6.0

// A plank is a small and moving target, so this much above or below it counts too.
const plank_margin = 36.0

// `offset` is how far the deck was below the pointer, so that it doesn't jump when it's grabbed.
type Press { pointer: Int, pixel: Point, offset: F64, plank: Int? }

var press: Press? = none

// The latest move of a pointer that's resting on the picture.
var hover: PointerEvent? = none

// The latest move of a pointer that's tugging.
var drag: PointerEvent? = none

// The camera and the deck move under a pointer that doesn't, so its place in the scene isn't
// stored.
pub live tug = @drag.map(event => scene_point(event))

// The plank of the bridge that a click would lift out or put back.
pub live pointed = plank_to_click()

fn scene_point(event: PointerEvent) -> Point {
  play.camera.point_at(Point(event.x, event.y), Point(event.width, event.height))
}

fn plank_near(point: Point) -> Int? {
  if play.world.deck.y_at(point.x).is_near(point.y, plank_margin) {
    plank_at(point.x)
  } else {
    none
  }
}

fn plank_to_click() -> Int? {
  event = try @hover
  plank = try if @press is some(held) { held.plank } else { plank_near(scene_point(event)) }
  if 0 <= plank < span { plank } else { none }
}

pub fn go_down(event: PointerEvent) {
  if event.button != 0 or @press is not none { return }
  point = scene_point(event)
  offset = play.world.deck.y_at(point.x) - point.y
  @press = Press {
    pointer: event.id,
    pixel: Point(event.x, event.y),
    offset,
    plank: plank_near(point),
  }
}

pub fn move(event: PointerEvent) {
  held = @press else {
    @hover = event
    marker.forget_pick()
    return
  }

  if held.pointer != event.id { return }
  if @drag is none and held.pixel.distance(Point(event.x, event.y)) < drag_threshold { return }
  @hover = none
  marker.forget_pick()
  @drag = event
  grip_deck()
}

fn grip_deck() {
  (some(point), some(held)) = (@tug, @press) else return
  play.hold(plank_at(point.x).clamp(0, span - 1), point.y + held.offset)
}

// Only the pointer's own moves end a pause, and not the camera's.
task keep_grip_under_pointer {
  run while not play.is_paused
  restart on @tug

  grip_deck()
}

pub fn leave() { @hover = none }

// The arrow keys take the marker over until the pointer moves again.
pub fn nudge_marker(planks: Int) {
  marker.move_by(planks)
  @hover = none
}

pub fn come_up(event: PointerEvent) {
  held = @press else return
  if held.pointer != event.id { return }
  if @drag is none and held.plank is some(plank) { marker.press(plank) }
  release()
}

pub fn cancel(event: PointerEvent) {
  if @press?.pointer == event.id { release() }
}

fn release() {
  @press = none
  @drag = none
  play.let_go()
}

// A button that's let go in another window is never reported.
task release_on_blur {
  loop {
    await Window.wait_for(["blur"])
    release()
  }
}
