// Draws the pieces that are off their yaks, and says which one a tap is on.
import ./deck { Deck }
import ./geometry { Point }
import ./herd { Who }
import ./loads { Goods }
import ./piece { Fall, Flight, Homecoming, Lying, fall_time, flight_time, lying_time }
import ./play
import ./world { World }

const teeter_time = 3.0
const hop_time = 0.25

const far_bank = Point(1380.0, -10.0)

// A piece is drawn on a disc of its yak's color, which sets it off from legs and planks.
const disc_radius = 17.0

// However far off the camera is, a disc is this many pixels across, and a tap on it has this many.
const least_disc_width = 24.0
const least_target_width = 44.0

live radius = max(disc_radius, least_disc_width / 2.0 * play.pixel)

// The plank of the nearest lying piece that a tap here would hit.
pub fn plank_of_piece_near(world: World, point: Point) -> Int? {
  (plank, distance) = try world.crossing.pieces
    .map((plank, lying) => {
      (plank, place_of(lying, plank, world.deck).minus(Point(0.0, @radius)).distance(point))
    })
    .min_by(found => found.1)
  if distance <= max(@radius, least_target_width / 2.0 * play.pixel) { plank } else { none }
}

pub view Spillage(world: World, homecomings: [Homecoming]) {
  for plank, lying in world.crossing.pieces key plank {
    <OnPlank plank={plank} lying={lying} deck={world.deck}/>
  }
  for flight in world.cargo.flights key flight.piece.serial {
    <InFlight flight={flight} deck={world.deck}/>
  }
  for fall in world.cargo.falls key fall.piece.serial {
    <Falling fall={fall} now={world.deck.time}/>
  }
  for homecoming in homecomings key homecoming.piece.serial {
    <FlyingHome homecoming={homecoming} world={world}/>
  }
}

// A point on the way from one place to another, for something that's thrown `height` above the
// line.
fn arc(from: Point, to: Point, height: F64, part: F64) -> Point {
  from.toward(to, part).minus(Point(0.0, 4.0 * height * part * (1.0 - part)))
}

view InFlight(flight: Flight, deck: Deck) {
  part = (deck.time - flight.thrown_at) / flight_time
  at = arc(flight.from, deck.point(flight.plank), 80.0, part)

  <g class="flying coat-{flight.piece.owner.name}" transform="translate({at.svg()})">
    <Token who={flight.piece.owner} spin={360.0 * part}/>
  </g>
}

fn place_of(lying: Lying, plank: Int, deck: Deck) -> Point {
  part = min((deck.time - lying.moved_at) / hop_time, 1.0)
  arc(deck.point(lying.came_from), deck.point(plank), 14.0, part)
}

view OnPlank(plank: Int, lying: Lying, deck: Deck) {
  at = place_of(lying, plank, deck)
  teetered = deck.time - lying.settled_at - (lying_time - teeter_time)
  rocking = if teetered >= 0.0 { (16.0 + 8.0 * teetered) * (teetered * 13.0).sin() } else { 0.0 }
  tilt = deck.slope(plank).atan().to_degrees() + rocking

  <g
    id="piece-{plank}"
    class="lying coat-{lying.piece.owner.name}"
    class.teetering={teetered >= 0.0}
    transform="translate({at.svg()}) rotate({tilt.to_fixed(0)})"
  >
    <Token who={lying.piece.owner} spin={0.0}/>
  </g>
}

// It dwindles as it drops toward the river, far below the middle of the bridge.
view Falling(fall: Fall, now: F64) {
  part = (now - fall.lost_at) / fall_time
  at = fall.from.toward(Point(660.0, 300.0), part * part)

  <g
    class="falling coat-{fall.piece.owner.name}"
    transform="translate({at.svg()}) scale({(1.0 - 0.85 * part).to_fixed(2)})"
  >
    <Token who={fall.piece.owner} spin={540.0 * part}/>
  </g>
}

// The load shows it already, so it shrinks into that as it arrives.
view FlyingHome(homecoming: Homecoming, world: World) {
  (who, part) = (homecoming.piece.owner, homecoming.progress)
  home = if homecoming.is_delivered { far_bank } else { world.pose(who).saddle() }
  at = arc(homecoming.from, home, 70.0, part)

  <g
    class="rescued coat-{who.name}"
    transform="translate({at.svg()}) scale({(1.0 - 0.6 * part * part).to_fixed(2)})"
  >
    <Token who={who} spin={-360.0 * part}/>
  </g>
}

// It stands on the origin.
view Token(who: Who, spin: F64) {
  <g transform="scale({(@radius / disc_radius).to_fixed(2)}) translate(0 {-disc_radius}) rotate({spin.to_fixed(0)})">
    <circle class="disc" r={disc_radius}/>
    <g transform="translate(0 10) scale(0.7)"><Goods who={who}/></g>
  </g>
}
