// Which part of the scene is in the picture.
import ./crossing { span }
import ./deck { Deck, plank_at }
import ./geometry { Point, approach }
import ./herd { Who }
import ./layout { WindowSize, mist_depth }
import ./world { World }

pub data Camera { center: Point, width: F64 }

pub const whole_bridge = Camera { center: Point(640.0, -60.0), width: 1640.0 }

// A yak's hooves and dots are within this many planks of its middle.
const dot_reach = 7

// The yaks' weight and the wind take a plank up to 70 below its bare height, and a dot ends 35
// below its plank.
const dot_depth = 105.0

// A yak with its load is about this tall.
const yak_height = 140.0

// A close-up is as wide as would show this much of the scene's height in the whole window, so a
// short window stands further back, where a slack deck doesn't hang out of the picture.
const close_up_height = 560.0
const narrowest_close_up = 480.0
const widest_close_up = 1300.0

// Where the camera is heading. It goes by the deck's droop so far, and never by the slack as it's
// set, so that Mend and Undo don't move it in a pause.
pub fn framing(world: World, subject: Who?, window_size: WindowSize) -> Camera {
  who = subject else return whole_bridge.lowered_to(world.deck, 0, span - 1, window_size)
  x = world.body(who).x
  plank = plank_at(x)
  close_up(x, world.deck.droop_so_far(plank), window_size)
    .raised_to(world.deck.bare_y_so_far(plank) - yak_height, window_size)
    .lowered_to(world.deck, plank - dot_reach, plank + dot_reach, window_size)
}

// Where the picture is too short, it gives up some of the gorge to keep `top` out of the mist.
fn Camera.raised_to(self, top: F64, window_size: WindowSize) -> Camera {
  clear_sky = (window_size.least_picture_height() / 2.0 - mist_depth) * @pixel(window_size)
  Camera { center: Point(@center.x, min(@center.y, top + clear_sky)), width: @width }
}

// Where the picture is too short, it gives up some sky to keep the dots under these planks.
fn Camera.lowered_to(self, deck: Deck, first: Int, last: Int, window_size: WindowSize) -> Camera {
  half_height = window_size.least_picture_height() / 2.0 * @pixel(window_size)
  var y = @center.y
  for plank in first..=last {
    y = max(y, deck.bare_y_so_far(plank) + dot_depth - half_height)
  }

  Camera { center: Point(@center.x, y), width: @width }
}

// Looks at a yak and the planks ahead of it, without showing anything past the ends of the scene.
// It doesn't bob with the yak, since that would hide the bounce. It does sink as slack lets the
// deck droop there, which keeps the planks clear of the picture's lower edge.
fn close_up(x: F64, droop: F64, window_size: WindowSize) -> Camera {
  wanted = close_up_height * F64(window_size.width) / F64(max(window_size.height, 1))
  width = wanted.clamp(narrowest_close_up, widest_close_up)
  leeway = (whole_bridge.width - width) / 2.0
  middle = whole_bridge.center.x

  // With less room, it has to follow all of the droop, and not just half.
  y = if window_size.has_cramped_close_up() { droop - 25.0 } else { 5.0 + droop / 2.0 }
  Camera { center: Point((x + 40.0).clamp(middle - leeway, middle + leeway), y), width }
}

pub fn Camera.glide(edit self, goal: Camera, seconds: F64) {
  rate = 4.0
  @center.x = approach(@center.x, goal.center.x, rate, seconds)
  @center.y = approach(@center.y, goal.center.y, rate, seconds)
  @width = approach(@width, goal.width, rate, seconds)
}

// How far one pixel of the screen is in the scene.
pub fn Camera.pixel(self, window_size: WindowSize) -> F64 {
  @width / F64(max(window_size.width, 1))
}

pub fn Camera.edges(self) -> (F64, F64) { (@center.x - @width / 2.0, @center.x + @width / 2.0) }

// The box is flatter than the stage ever is, so its width always fits exactly, and the scene spills
// over above and below to fill the rest.
pub fn Camera.view_box(self) -> Text {
  size = Point(@width, @width / 5.0)
  "{@center.minus(size.times(0.5)).svg()} {size.svg()}"
}

// The point of the scene that's at a pixel of a stage whose size is `stage`.
pub fn Camera.point_at(self, pixel: Point, stage: Point) -> Point {
  @center.plus(pixel.minus(stage.times(0.5)).times(@width / max(stage.x, 1.0)))
}

expect whole_bridge.view_box() == "-180.0 -224.0 1640.0 328.0"
expect whole_bridge.point_at(Point(90.0, 230.0), Point(820.0, 400.0)) == Point(0.0, 0.0)

expect close_up(-900.0, 0.0, WindowSize { width: 1280, height: 800 })
  .view_box()
  .starts_with("-180.0 ")
