// What the pointer or the arrow keys are doing to the bridge. Only one of them tugs at a time.
import ./crossing { span }
import ./deck { plank_at, plank_x }
import ./geometry { Point }
import ./play
import ./target { Target, target_at }

// A press becomes a tug once it has moved this many pixels.
const drag_threshold = 6.0

// A held key pulls this far in a second, so a tap is a gentle jiggle. It stops beyond what the
// ropes give.
const pull_speed = 150.0
const longest_key_pull = 180.0

// `offset` is how far the deck was below the pointer, so that it doesn't jump when it's grabbed.
type Press { pointer: Int, pixel: Point, offset: F64, target: Target? }

// `direction` is 1 for down and -1 for up, and `from` is the deck's height when the key went down.
type Pull { key: Text, direction: F64, from: F64, length: F64 = 0.0 }

var press: Press? = none
var pull: Pull? = none

// The plank that the keys have picked.
var picked: Int? = none

// The latest move of a pointer that's resting on the picture.
var hover: PointerEvent? = none

// The latest move of a pointer that's tugging.
var drag: PointerEvent? = none

// The camera and the deck move under a pointer that doesn't, so its place in the scene isn't
// stored.
pub live tug = @drag.map(event => scene_point(event)) else pulled_point()

// The plank that has the marker. If a close-up moves on, its edge pushes the keys' pick along.
pub live marked = if @picked is some(plank) { some(in_picture(plank)) } else { plank_to_click() }

fn scene_point(event: PointerEvent) -> Point {
  play.camera.point_at(Point(event.x, event.y), Point(event.width, event.height))
}

fn pulled_point() -> Point? {
  held = try @pull
  Point(plank_x(try @marked), held.from + held.direction * held.length)
}

fn target_under(event: PointerEvent) -> Target? {
  target_at(play.world, play.homecomings, scene_point(event), play.pixel)
}

// The plank of the bridge that a click would press, or that has the piece that it would.
fn plank_to_click() -> Int? {
  event = try @hover
  target = try if @press is some(held) { held.target } else { target_under(event) }
  match target {
    :plank(plank) => if 0 <= plank < span { plank } else { none }
    :piece(piece) => play.world.crossing.plank_under(piece)
  }
}

fn in_picture(plank: Int) -> Int {
  (left, right) = play.camera.edges()
  plank.clamp(plank_at(left) + 1, plank_at(right) - 1).clamp(0, span - 1)
}

pub fn go_down(event: PointerEvent) {
  if event.button != 0 or @press is not none or @pull is not none { return }
  point = scene_point(event)
  offset = play.world.deck.y_at(point.x) - point.y
  @press = Press {
    pointer: event.id,
    pixel: Point(event.x, event.y),
    offset,
    target: target_under(event),
  }
}

pub fn move(event: PointerEvent) {
  if @pull is not none { return }
  held = @press else {
    @hover = event
    @picked = none
    return
  }

  if held.pointer != event.id { return }
  if @drag is none and held.pixel.distance(Point(event.x, event.y)) < drag_threshold { return }
  @hover = none
  @picked = none
  @drag = event
  grip_deck()
}

fn grip_deck() {
  point = @tug else return
  play.hold(plank_at(point.x).clamp(0, span - 1), point.y + (@press?.offset else 0.0))
}

// Only the hand's own moves end a pause, and not the camera's.
task keep_grip_with_hand {
  run while not play.is_paused
  restart on @tug

  grip_deck()
}

pub fn leave() { @hover = none }

// The marker first appears in the middle of the picture.
fn move_marker(planks: Int) {
  @picked = in_picture(@marked.map(plank => plank + planks) else plank_at(play.camera.center.x))
}

pub fn press_marked() {
  if @marked is some(plank) { play.press(:plank(plank)) } else { move_marker(0) }
}

// The arrow keys take the marker over until the pointer moves again.
pub fn nudge_marker(planks: Int) {
  move_marker(planks)
  @hover = none
}

pub fn start_pull(key: Str, direction: F64) {
  if @press is not none or @pull is not none { return }
  nudge_marker(0)
  plank = @marked else panic("a nudge marks a plank")
  @pull = Pull { key, direction, from: play.world.deck.y(plank) }
  grip_deck()
}

task lengthen_pull {
  run while @pull is not none and not play.is_paused

  loop {
    await sleep(20ms)
    if edit @pull is some(held) {
      held.length = min(held.length + pull_speed * 0.02, longest_key_pull)
    }
  }
}

pub fn end_pull(key: Str) {
  if @pull?.key == key { release() }
}

// A key that's let go after the focus has left is never reported to the picture.
pub fn lose_focus() {
  if @pull is not none { release() }
  @picked = none
}

pub fn come_up(event: PointerEvent) {
  held = @press else return
  if held.pointer != event.id { return }
  if @drag is none and held.target is some(target) { play.press(target) }
  release()
}

pub fn cancel(event: PointerEvent) {
  if @press?.pointer == event.id { release() }
}

fn release() {
  @press = none
  @drag = none
  @pull = none
  play.let_go()
}

// A button that's let go in another window is never reported.
task release_on_blur {
  loop {
    await Window.wait_for(["blur"])
    release()
  }
}
