// Which part of the scene is in the picture.
import ./crossing { span }
import ./deck { Deck, plank_at }
import ./geometry { Point, approach }
import ./herd { Who }
import ./world { World }

pub data Camera { center: Point, width: F64 }

pub const whole_bridge = Camera { center: Point(640.0, -60.0), width: 1640.0 }

// A yak's hooves and dots are within this many planks of its middle.
const dot_reach = 7

// The yaks' weight and the wind take a plank up to 70 below its bare height, and a dot ends 35
// below its plank.
const dot_depth = 105.0

// A yak with its load is about this tall, and the mist behind the title this many pixels deep.
const yak_height = 140.0
const mist_depth = 80.0

// The picture is at least this many pixels high, and also takes any that the page has left over.
pub fn least_height(window_size: (Int, Int)) -> F64 {
  (width, height) = (F64(window_size.0), F64(window_size.1))

  // Only a phone's picture gives up height to the strip under it. A wide one needs room for both
  // the towers and a slack deck.
  usual = max((0.84 * width).clamp(328.0, 384.0), 0.29 * width)

  // The strip, the controls and the cards take no more than this.
  below = if width < 1200.0 { 420.0 } else { 280.0 }

  // The picture takes every swipe as a tug, so it never fills the window. The strip, which has two
  // rows in a narrow one, and the first row of controls stay in sight, and can be swiped.
  kept_in_sight = if width < 704.0 { 120.0 } else { 100.0 }
  min(max(usual, height - below), height - kept_in_sight)
}

// Whether the whole bridge's left tower can reach up to where the title usually is.
pub fn has_low_sky(window_size: (Int, Int)) -> Bool { window_size.1 < window_size.0 * 3 / 10 + 368 }

// Where the camera is heading.
pub fn framing(world: World, subject: Who?, window_size: (Int, Int)) -> Camera {
  who = subject else return whole_bridge.lowered_to(world.deck, 0, span - 1, window_size)
  x = world.body(who).x
  plank = plank_at(x)
  close_up(x, world.deck.droop(plank), window_size)
    .raised_to(world.deck.bare_y(plank) - yak_height, window_size)
    .lowered_to(world.deck, plank - dot_reach, plank + dot_reach, window_size)
}

// Where the picture is too short, it gives up some of the gorge to keep `top` out of the mist.
fn Camera.raised_to(self, top: F64, window_size: (Int, Int)) -> Camera {
  clear_sky = (least_height(window_size) / 2.0 - mist_depth) * @pixel(window_size)
  Camera { center: Point(@center.x, min(@center.y, top + clear_sky)), width: @width }
}

// Where the picture is too short, it gives up some sky to keep the dots under these planks.
fn Camera.lowered_to(self, deck: Deck, first: Int, last: Int, window_size: (Int, Int)) -> Camera {
  half_height = least_height(window_size) / 2.0 * @pixel(window_size)
  var y = @center.y
  for plank in first..=last { y = max(y, deck.bare_y(plank) + dot_depth - half_height) }
  Camera { center: Point(@center.x, y), width: @width }
}

// Looks at a yak and the planks ahead of it, without showing anything past the ends of the scene.
// It doesn't bob with the yak, since that would hide the bounce. It does sink as slack lets the
// deck droop there, which keeps the planks clear of the picture's lower edge.
fn close_up(x: F64, droop: F64, window_size: (Int, Int)) -> Camera {
  // A short window has to stand further back, or a slack deck would hang out of the picture.
  width = (560.0 * F64(window_size.0) / F64(max(window_size.1, 1))).clamp(480.0, 1300.0)
  leeway = (whole_bridge.width - width) / 2.0
  middle = whole_bridge.center.x

  // A phone's picture is too short for both a yak on the bank and a slack deck, so it moves
  // further.
  y = if window_size.0 < 480 { droop - 25.0 } else { 5.0 + droop / 2.0 }
  Camera { center: Point((x + 40.0).clamp(middle - leeway, middle + leeway), y), width }
}

pub fn Camera.glide(edit self, goal: Camera, seconds: F64) {
  rate = 4.0
  @center.x = approach(@center.x, goal.center.x, rate, seconds)
  @center.y = approach(@center.y, goal.center.y, rate, seconds)
  @width = approach(@width, goal.width, rate, seconds)
}

// How far one pixel of the screen is in the scene.
pub fn Camera.pixel(self, window_size: (Int, Int)) -> F64 { @width / F64(max(window_size.0, 1)) }

pub fn Camera.edges(self) -> (F64, F64) { (@center.x - @width / 2.0, @center.x + @width / 2.0) }

// The box is flatter than the stage ever is, so its width always fits exactly, and the scene spills
// over above and below to fill the rest.
pub fn Camera.view_box(self) -> Text {
  size = Point(@width, @width / 5.0)
  "{@center.minus(size.times(0.5)).svg()} {size.svg()}"
}

// The point of the scene that's at a pixel of a stage whose size is `stage`.
pub fn Camera.point_at(self, pixel: Point, stage: Point) -> Point {
  @center.plus(pixel.minus(stage.times(0.5)).times(@width / max(stage.x, 1.0)))
}

expect whole_bridge.view_box() == "-180.0 -224.0 1640.0 328.0"
expect whole_bridge.point_at(Point(90.0, 230.0), Point(820.0, 400.0)) == Point(0.0, 0.0)
expect close_up(-900.0, 0.0, (1280, 800)).view_box().starts_with("-180.0 ")
