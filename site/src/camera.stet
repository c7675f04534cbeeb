// Which part of the scene is in the picture.
import ./geometry { Point }

pub data Camera { center: Point, width: F64 }

pub const whole_bridge = Camera { center: Point(640.0, -60.0), width: 1640.0 }

// The box is flatter than the stage ever is, so its width always fits exactly, and the scene spills
// over above and below to fill the rest.
pub fn Camera.view_box(self) -> Text {
  size = Point(@width, @width / 5.0)
  "{@center.minus(size.times(0.5)).svg()} {size.svg()}"
}

// The point of the scene that's at a pixel of a stage whose size is `stage`.
pub fn Camera.point_at(self, pixel: Point, stage: Point) -> Point {
  @center.plus(pixel.minus(stage.times(0.5)).times(@width / max(stage.x, 1.0)))
}

expect whole_bridge.view_box() == "-180.0 -224.0 1640.0 328.0"
expect whole_bridge.point_at(Point(90.0, 230.0), Point(820.0, 400.0)) == Point(0.0, 0.0)
