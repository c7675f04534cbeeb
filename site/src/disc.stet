// Where each piece that's off its yak is. It's drawn on a disc of its yak's color, which sets it
// off from legs and planks. Throughout, `pixel` is how far one pixel of the screen is in the scene.
import ./deck { Deck }
import ./geometry { Point }
import ./piece { Fall, Flight, Homecoming, Lying, Piece, fall_time, flight_time, lying_time }
import ./world { World }

const teeter_time = 3.0
const hop_time = 0.25

const far_bank = Point(1380.0, -10.0)

pub const plain_radius = 17.0

// However far off the camera is, a disc is this many pixels across.
const least_width = 24.0

pub fn radius(pixel: F64) -> F64 { max(plain_radius, least_width / 2.0 * pixel) }

pub type State = lying | flying | falling | rescued

// It stands on `foot`, leans about that by `tilt` degrees, and turns about its own middle by
// `spin`. Only one that's lying has a `plank`.
pub data Disc {
  piece: Piece,
  state: State,
  plank: Int? = none,
  foot: Point,
  tilt: F64 = 0.0,
  spin: F64 = 0.0,
  size: F64 = 1.0,
  is_teetering: Bool = false,
}

pub fn Disc.can_be_rescued(self) -> Bool { @state is :lying | :flying }

pub fn Disc.rim_width(self) -> F64 {
  if @is_teetering { 5.0 } else { 2.5 }
}

// `middle` has to follow this, down to the tilt's being in whole degrees.
pub fn Disc.transform(self) -> Text {
  "translate({@foot.svg()}) rotate({@tilt.to_fixed(0)}) scale({@size.to_fixed(2)})"
}

pub fn Disc.middle(self, pixel: F64) -> Point {
  upright = Point(0.0, -radius(pixel) * @size)
  @foot.plus(upright.turned(@tilt.round().to_radians()))
}

// From its middle to the outside of its rim.
pub fn Disc.outer_radius(self, pixel: F64) -> F64 {
  radius(pixel) * @size * (1.0 + @rim_width() / 2.0 / plain_radius)
}

// They're in the order that they're drawn.
pub fn all_discs(world: World, homecomings: [Homecoming]) -> List<Disc> {
  world.crossing.pieces.map((plank, lying) => lying_disc(lying, plank, world.deck))
    + world.cargo.flights.map(flight => flying_disc(flight, world.deck))
    + world.cargo.falls.map(fall => falling_disc(fall, world.deck.time))
    + homecomings.map(homecoming => homing_disc(homecoming, world))
}

// A point on the way from one place to another, for something that's thrown `height` above the
// line.
fn arc(from: Point, to: Point, height: F64, part: F64) -> Point {
  from.toward(to, part).minus(Point(0.0, 4.0 * height * part * (1.0 - part)))
}

fn progress_of(flight: Flight, deck: Deck) -> F64 { (deck.time - flight.thrown_at) / flight_time }

pub fn place_in_air(flight: Flight, deck: Deck) -> Point {
  arc(flight.from, deck.point(flight.plank), 80.0, progress_of(flight, deck))
}

fn flying_disc(flight: Flight, deck: Deck) -> Disc {
  Disc {
    piece: flight.piece,
    state: :flying,
    foot: place_in_air(flight, deck),
    spin: 360.0 * progress_of(flight, deck),
  }
}

fn lying_disc(lying: Lying, plank: Int, deck: Deck) -> Disc {
  part = min((deck.time - lying.moved_at) / hop_time, 1.0)
  teetered = deck.time - lying.settled_at - (lying_time - teeter_time)
  rocking = if teetered >= 0.0 { (16.0 + 8.0 * teetered) * (teetered * 13.0).sin() } else { 0.0 }
  Disc {
    piece: lying.piece,
    state: :lying,
    plank,
    foot: arc(deck.point(lying.came_from), deck.point(plank), 14.0, part),
    tilt: deck.tilt(plank).to_degrees() + rocking,
    is_teetering: teetered >= 0.0,
  }
}

// It dwindles as it drops toward the river, far below the middle of the bridge.
fn falling_disc(fall: Fall, now: F64) -> Disc {
  part = (now - fall.lost_at) / fall_time
  foot = fall.from.toward(Point(660.0, 300.0), part * part)
  Disc { piece: fall.piece, state: :falling, foot, size: 1.0 - 0.85 * part, spin: 540.0 * part }
}

// The load shows it already, so it shrinks into that as it arrives.
fn homing_disc(homecoming: Homecoming, world: World) -> Disc {
  (piece, part) = (homecoming.piece, homecoming.progress)
  home = if homecoming.is_delivered { far_bank } else { world.pose(piece.owner).saddle() }
  foot = arc(homecoming.from, home, 70.0, part)
  Disc { piece, state: :rescued, foot, size: 1.0 - 0.6 * part * part, spin: -360.0 * part }
}
