// What the pointer is doing to the bridge.
import ./crossing { span }
import ./deck { plank_at }
import ./geometry { Point }
import ./marker
import ./play

// A press becomes a tug once it has moved this many pixels.
const drag_threshold = 6.0

// A plank is a small and moving target, so this much above or below it counts too.
const plank_margin = 36.0

// `offset` is how far the deck was below the pointer, so that it doesn't jump when it's grabbed.
type Press { pointer: Int, pixel: Point, offset: F64, plank: Int? }

var press: Press? = none

// The latest move of a pointer that's resting on the picture.
var hover: PointerEvent? = none

// Where the pointer is in the scene, while it's tugging.
pub var tug: Point? = none

live view_box = play.camera.view_box()

fn scene_point(event: PointerEvent) -> Point {
  play.camera.point_at(Point(event.x, event.y), Point(event.width, event.height))
}

fn plank_near(point: Point) -> Int? {
  if play.world.deck.y_at(point.x).is_near(point.y, plank_margin) {
    plank_at(point.x)
  } else {
    none
  }
}

pub fn go_down(event: PointerEvent) {
  if event.button != 0 or @press is not none { return }
  point = scene_point(event)
  offset = play.world.deck.y_at(point.x) - point.y
  @press = Press {
    pointer: event.id,
    pixel: Point(event.x, event.y),
    offset,
    plank: plank_near(point),
  }
}

pub fn move(event: PointerEvent) {
  point = scene_point(event)
  held = @press else {
    @hover = event
    mark_under(event)
    return
  }

  if held.pointer != event.id { return }
  if @tug is none and held.pixel.distance(Point(event.x, event.y)) < drag_threshold { return }
  leave()
  @tug = point
  play.hold(plank_at(point.x).clamp(0, span - 1), point.y + held.offset)
}

fn mark_under(event: PointerEvent) {
  point = scene_point(event)
  marker.mark(if 0 <= plank_at(point.x) < span { plank_near(point) } else { none })
}

// When the camera follows a yak, the planks slide along under a pointer that isn't moving.
task keep_marker_under_pointer {
  restart on @view_box

  if @hover is some(event) and @press is none { mark_under(event) }
}

pub fn leave() {
  @hover = none
  marker.mark(none)
}

// The arrow keys take the marker over until the pointer moves again.
pub fn nudge_marker(planks: Int) {
  @hover = none
  marker.move_by(planks)
}

pub fn come_up(event: PointerEvent) {
  held = @press else return
  if held.pointer != event.id { return }
  if @tug is none and held.plank is some(plank) { marker.press(plank) }
  release()
}

pub fn cancel(event: PointerEvent) {
  if @press?.pointer == event.id { release() }
}

fn release() {
  @press = none
  @tug = none
  play.let_go()
}

// A button that's let go in another window is never reported.
task release_on_blur {
  loop {
    await Window.wait_for(["blur"])
    release()
  }
}
