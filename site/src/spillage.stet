// Draws the pieces that are off their yaks, and says which one a tap is on.
import ./deck { Deck }
import ./geometry { Point }
import ./loads { Goods }
import ./piece { Fall, Flight, Homecoming, Lying, Piece, fall_time, flight_time, lying_time }
import ./play
import ./world { World }

const teeter_time = 3.0
const hop_time = 0.25

const far_bank = Point(1380.0, -10.0)

// A piece is drawn on a disc of its yak's color, which sets it off from legs and planks.
const disc_radius = 17.0

// However far off the camera is, a disc is this many pixels across, and a tap on it has this many.
const least_disc_width = 24.0
const least_target_width = 44.0

live radius = max(disc_radius, least_disc_width / 2.0 * play.pixel)

// Where a piece's disc is, both for drawing it and for finding it under a tap. It stands on `foot`,
// leans about that by `tilt` degrees, and turns about its own middle by `spin`.
type Disc {
  piece: Piece,
  foot: Point,
  tilt: F64 = 0.0,
  spin: F64 = 0.0,
  size: F64 = 1.0,
  is_teetering: Bool = false,
}

fn Disc.transform(self) -> Text {
  "translate({@foot.svg()}) rotate({@tilt.to_fixed(0)}) scale({@size.to_fixed(2)})"
}

fn Disc.rim_width(self) -> F64 {
  if @is_teetering { 5.0 } else { 2.5 }
}

fn distance_to_middle(disc: Disc, point: Point) -> F64 {
  upright = Point(0.0, -@radius * disc.size)
  disc.foot.plus(upright.turned(disc.tilt.round().to_radians())).distance(point)
}

fn covers(disc: Disc, point: Point) -> Bool {
  with_rim = 1.0 + disc.rim_width() / 2.0 / disc_radius
  distance_to_middle(disc, point) <= @radius * disc.size * with_rim
}

// The pieces that can still be rescued, with the nearest to a point first.
fn loose_discs(world: World, point: Point) -> List<Disc> {
  lying = world.crossing.pieces.map((plank, lying) => lying_disc(lying, plank, world.deck))
  flying = world.cargo.flights.map(flight => flying_disc(flight, world.deck))
  (lying + flying).sorted_by(disc => distance_to_middle(disc, point))
}

pub fn piece_under(world: World, point: Point) -> Piece? {
  loose_discs(world, point).first_where(disc => covers(disc, point))?.piece
}

pub fn piece_near(world: World, point: Point) -> Piece? {
  reach = least_target_width / 2.0 * play.pixel
  loose_discs(world, point).first_where(disc => distance_to_middle(disc, point) <= reach)?.piece
}

// Whether the point is on a piece that's already lost or rescued, and can still be seen.
pub fn is_on_gone_piece(world: World, homecomings: [Homecoming], point: Point) -> Bool {
  world.cargo.falls.any(fall => covers(falling_disc(fall, world.deck.time), point))
    or homecomings.any(homecoming => covers(homing_disc(homecoming, world), point))
}

pub view Spillage(world: World, homecomings: [Homecoming]) {
  for plank, lying in world.crossing.pieces key plank {
    <OnPlank plank={plank} lying={lying} deck={world.deck}/>
  }
  for flight in world.cargo.flights key flight.piece.serial {
    <InFlight flight={flight} deck={world.deck}/>
  }
  for fall in world.cargo.falls key fall.piece.serial {
    <Falling fall={fall} now={world.deck.time}/>
  }
  for homecoming in homecomings key homecoming.piece.serial {
    <FlyingHome homecoming={homecoming} world={world}/>
  }
}

// A point on the way from one place to another, for something that's thrown `height` above the
// line.
fn arc(from: Point, to: Point, height: F64, part: F64) -> Point {
  from.toward(to, part).minus(Point(0.0, 4.0 * height * part * (1.0 - part)))
}

fn progress_of(flight: Flight, deck: Deck) -> F64 { (deck.time - flight.thrown_at) / flight_time }

pub fn place_in_air(flight: Flight, deck: Deck) -> Point {
  arc(flight.from, deck.point(flight.plank), 80.0, progress_of(flight, deck))
}

fn flying_disc(flight: Flight, deck: Deck) -> Disc {
  Disc {
    piece: flight.piece,
    foot: place_in_air(flight, deck),
    spin: 360.0 * progress_of(flight, deck),
  }
}

view InFlight(flight: Flight, deck: Deck) {
  disc = flying_disc(flight, deck)

  <g class="flying coat-{flight.piece.owner.name}" transform={disc.transform()}>
    <Token disc={disc}/>
  </g>
}

fn lying_disc(lying: Lying, plank: Int, deck: Deck) -> Disc {
  part = min((deck.time - lying.moved_at) / hop_time, 1.0)
  teetered = deck.time - lying.settled_at - (lying_time - teeter_time)
  rocking = if teetered >= 0.0 { (16.0 + 8.0 * teetered) * (teetered * 13.0).sin() } else { 0.0 }
  Disc {
    piece: lying.piece,
    foot: arc(deck.point(lying.came_from), deck.point(plank), 14.0, part),
    tilt: deck.tilt(plank).to_degrees() + rocking,
    is_teetering: teetered >= 0.0,
  }
}

view OnPlank(plank: Int, lying: Lying, deck: Deck) {
  disc = lying_disc(lying, plank, deck)

  <g
    id="piece-{plank}"
    class="lying coat-{lying.piece.owner.name}"
    class.teetering={disc.is_teetering}
    transform={disc.transform()}
  >
    <Token disc={disc}/>
  </g>
}

// It dwindles as it drops toward the river, far below the middle of the bridge.
fn falling_disc(fall: Fall, now: F64) -> Disc {
  part = (now - fall.lost_at) / fall_time
  foot = fall.from.toward(Point(660.0, 300.0), part * part)
  Disc { piece: fall.piece, foot, size: 1.0 - 0.85 * part, spin: 540.0 * part }
}

view Falling(fall: Fall, now: F64) {
  disc = falling_disc(fall, now)

  <g class="falling coat-{fall.piece.owner.name}" transform={disc.transform()}>
    <Token disc={disc}/>
  </g>
}

// The load shows it already, so it shrinks into that as it arrives.
fn homing_disc(homecoming: Homecoming, world: World) -> Disc {
  (piece, part) = (homecoming.piece, homecoming.progress)
  home = if homecoming.is_delivered { far_bank } else { world.pose(piece.owner).saddle() }
  foot = arc(homecoming.from, home, 70.0, part)
  Disc { piece, foot, size: 1.0 - 0.6 * part * part, spin: -360.0 * part }
}

view FlyingHome(homecoming: Homecoming, world: World) {
  disc = homing_disc(homecoming, world)

  <g class="rescued coat-{homecoming.piece.owner.name}" transform={disc.transform()}>
    <Token disc={disc}/>
  </g>
}

// It stands on the origin.
view Token(disc: Disc) {
  <g transform="scale({(@radius / disc_radius).to_fixed(2)}) translate(0 {-disc_radius}) rotate({disc.spin.to_fixed(0)})">
    <circle class="disc" r={disc_radius} stroke-width={disc.rim_width()}/>
    <g transform="translate(0 10) scale(0.7)"><Goods who={disc.piece.owner}/></g>
  </g>
}
