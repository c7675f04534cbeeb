// Where every piece of the caravan's cargo is. Nothing else can move a piece.
import ./crossing { Crossing, span }
import ./deck { Deck }
import ./geometry { Point }
import ./herd { Who }
import ./piece { Fall, Flight, Lying, Piece, fall_time, flight_time, lying_time }
import ./steadiness { Shake }

pub const full_load = 3

const seconds_between_spills = 2.0
const seconds_between_hops = 0.5

// This much shake makes a piece hop. It's more than any yak will walk on.
const hard_shake = 12

// One yak's account. `trips` is how often it has set out, and `has_crossed` is for the latest time.
pub data Load {
  carried: Int = full_load,
  trips: Int = 1,
  has_crossed: Bool = false,
  delivered: Int = 0,
  lost: Int = 0,
  spilled_at: F64? = none,
}

// The pieces that lie on planks are kept by the crossing, where the yaks can see them.
pub type Cargo {
  loads: List<Load>,
  pub readonly flights: List<Flight> = [],
  pub readonly falls: List<Fall> = [],
  pub readonly spills: Int = 0,
}

pub fn Cargo.new() -> Cargo { Cargo { loads: Who.all.map(_ => Load {}) } }

pub fn Cargo.load(self, who: Who) -> Load { @loads[Int(who)] }

pub fn Cargo.delivered(self) -> Int { @loads.sum(load => load.delivered) }

pub fn Cargo.lost(self) -> Int { @loads.sum(load => load.lost) }

pub fn Cargo.unload(edit self, who: Who) {
  edit load = @loads[Int(who)]
  load.delivered += load.carried
  load.carried = 0
  load.has_crossed = true
}

pub fn Cargo.reload(edit self, who: Who) {
  proved require @load(who).has_crossed

  edit load = @loads[Int(who)]
  load.carried = full_load
  load.trips += 1
  load.has_crossed = false
}

// Throws a piece toward a plank, unless the yak has none, or has only just spilled one.
pub fn Cargo.spill(edit self, who: Who, from: Point, plank: Int, now: F64) {
  edit load = @loads[Int(who)]
  if load.carried == 0 { return }
  if load.spilled_at is some(then) and now - then < seconds_between_spills { return }
  load.carried -= 1
  load.spilled_at = now
  piece = Piece { serial: @spills, owner: who, trip: load.trips }
  @flights.push(Flight { piece, from, plank, thrown_at: now })
  @spills += 1
}

// Whether its yak is still on the trip that it was spilled on.
pub fn Cargo.is_awaited(self, piece: Piece) -> Bool {
  load = @load(piece.owner)
  piece.trip == load.trips and not load.has_crossed
}

pub fn Cargo.rescue(edit self, edit crossing: Crossing, plank: Int) {
  if not crossing.pieces.has(plank) { return }
  piece = crossing.pick_up(plank).piece
  if @is_awaited(piece) {
    @loads[Int(piece.owner)].carried += 1
  } else {
    @loads[Int(piece.owner)].delivered += 1
  }
}

pub fn Cargo.advance(edit self, edit crossing: Crossing, deck: Deck, shake: Shake) {
  @falls.retain(fall => deck.time - fall.lost_at < fall_time)
  for plank in 0..span { @tumble(edit crossing, deck, shake, plank) }

  // Every flight is as long as any other, so they end in the order that they began.
  while not @flights.is_empty() and deck.time - @flights[0].thrown_at >= flight_time {
    @land_first(edit crossing, deck)
  }
}

fn Cargo.land_first(edit self, edit crossing: Crossing, deck: Deck) {
  flight = @flights.remove(0)
  (piece, now) = (flight.piece, deck.time)
  match crossing.resting_place(flight.plank) {
    some(plank) =>
      crossing.lay(plank, Lying { piece, settled_at: now, came_from: flight.plank, moved_at: now })
    none => @lose(piece, flight.plank, deck)
  }
}

fn Cargo.tumble(edit self, edit crossing: Crossing, deck: Deck, shake: Shake, plank: Int) {
  lying = crossing.pieces.get(plank) else return
  if deck.time - lying.settled_at >= lying_time {
    @lose(crossing.pick_up(plank).piece, plank, deck)
    return
  }

  if shake.at(plank) < hard_shake or deck.time - lying.moved_at < seconds_between_hops { return }
  next = deck.downhill_from(plank) else return
  if not crossing.has_plank(next) {
    @lose(crossing.pick_up(plank).piece, next, deck)
  } else if crossing.has_room_for_piece(next) {
    hopper = crossing.pick_up(plank)
    crossing.lay(next, Lying { ..hopper, came_from: plank, moved_at: deck.time })
  }
}

fn Cargo.lose(edit self, piece: Piece, plank: Int, deck: Deck) {
  @loads[Int(piece.owner)].lost += 1
  @falls.push(Fall { piece, from: deck.point(plank), lost_at: deck.time })
}
