// Points are in the scene's units, with y growing downward as it does in SVG.

pub data Point { x: F64, y: F64 }

pub fn Point.new(x: F64, y: F64) -> Point { Point { x, y } }

pub fn Point.plus(self, other: Point) -> Point { Point(@x + other.x, @y + other.y) }

pub fn Point.minus(self, other: Point) -> Point { Point(@x - other.x, @y - other.y) }

pub fn Point.times(self, factor: F64) -> Point { Point(@x * factor, @y * factor) }

pub fn Point.distance(self, other: Point) -> F64 { (@x - other.x).hypot(@y - other.y) }

pub fn Point.toward(self, other: Point, part: F64) -> Point {
  Point(mix(@x, other.x, part), mix(@y, other.y, part))
}

// Turns clockwise about the origin.
pub fn Point.turned(self, radians: F64) -> Point {
  (sine, cosine) = (radians.sin(), radians.cos())
  Point(@x * cosine - @y * sine, @x * sine + @y * cosine)
}

pub fn Point.rounded(self) -> Point { Point(@x.round(), @y.round()) }

// The point as it's written in a path or a transform.
pub fn Point.svg(self) -> Text { "{@x.to_fixed(1)} {@y.to_fixed(1)}" }

pub fn line_through(points: [Point]) -> Text { "M" + points.map(point => point.svg()).join("L") }

// Where a part sits in whatever holds it. It's scaled, turned clockwise, and then moved to
// `origin`.
pub data Placement { origin: Point, degrees: F64, scale: F64 = 1.0 }

// The transform that draws the part there.
pub fn Placement.svg(self) -> Text {
  unscaled = "translate({@origin.svg()}) rotate({@degrees.to_fixed(1)})"
  if @scale == 1.0 { unscaled } else { "{unscaled} scale({@scale})" }
}

// Where that transform puts a point of the part.
pub fn Placement.place(self, point: Point) -> Point {
  @origin.plus(point.times(@scale).turned(@degrees.to_radians()))
}

pub fn mix(from: F64, to: F64, part: F64) -> F64 { from + (to - from) * part }

// Closes on a goal by the same amount in a second, however that second is cut into frames.
pub fn approach(value: F64, goal: F64, rate: F64, seconds: F64) -> F64 {
  mix(goal, value, (-rate * seconds).exp())
}

expect Point(2.0, 0.0).turned(90.0.to_radians()).svg() == "0.0 2.0"

test "a placement scales, then turns, then moves, as its transform does" {
  placement = Placement { origin: Point(10.0, 20.0), degrees: 90.0, scale: 1.5 }
  expect placement.svg() == "translate(10.0 20.0) rotate(90.0) scale(1.5)"
  expect placement.place(Point(2.0, 0.0)).svg() == "10.0 23.0"
}

expect approach(approach(0.0, 9.0, 2.0, 0.5), 9.0, 2.0, 0.5)
  .is_near(approach(0.0, 9.0, 2.0, 1.0), 1e-9)
