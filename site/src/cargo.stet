// Where every piece of the caravan's cargo is. Nothing else can move a piece.
import ./crossing { Crossing, differ_only_in_pieces, span }
import ./deck { Deck }
import ./geometry { Point }
import ./herd { Who }
import ./piece { Fall, Flight, Lying, Piece, fall_time, flight_time, lying_time }
import ./rules { is_resting_place }
import ./steadiness { Shake }

pub const full_load = 3

const seconds_between_spills = 2.0
const seconds_between_hops = 0.5

// This much shake makes a piece hop. It's more than any yak will walk on.
const hard_shake = 12

// What has become of one yak's pieces. `trips` is how often it has set out, and `has_crossed` is
// for the latest time.
pub data Account {
  carried: Int = full_load,
  trips: Int = 1,
  has_crossed: Bool = false,
  delivered: Int = 0,
  lost: Int = 0,
  spilled_at: F64? = none,
}

// The pieces that lie on planks are kept by the crossing, where the yaks can see them.
pub type Cargo {
  accounts: List<Account>,
  pub readonly flights: List<Flight> = [],
  pub readonly falls: List<Fall> = [],
  pub readonly spills: Int = 0,
}
  claim @accounts.size == Who.all.size

// Each of the three pieces that a yak has set out with on each trip is in just one place.
pub spec fn Cargo.accounts_for(self, pieces: Map<Int, Lying>) -> Bool {
  every who: Who {
    account = @account(who)
    in_air = @flights.count(flight => flight.piece.owner == who)
    on_planks = pieces.values().count(lying => lying.piece.owner == who)
    3 * account.trips == account.carried + in_air + on_planks + account.delivered + account.lost
  }
}

// A yak has room for every piece that can still come back to it, so it never carries over three.
pub spec fn Cargo.leaves_room_for(self, pieces: Map<Int, Lying>) -> Bool {
  every who: Who {
    account = @account(who)
    0 <= account.carried
      and account.carried + @strays(pieces, who, account.trips) <= 3
      and if account.has_crossed { account.carried == 0 }
      and every trip: Int { trip <= account.trips or @strays(pieces, who, trip) == 0 }
  }
}

// How many of the pieces from one of a yak's trips are in the air or on planks.
spec fn Cargo.strays(self, pieces: Map<Int, Lying>, who: Who, trip: Int) -> Int {
  @flights.count(flight => flight.piece.owner == who and flight.piece.trip == trip)
    + pieces.values().count(lying => lying.piece.owner == who and lying.piece.trip == trip)
}

pub spec fn Cargo.agrees_with(self, pieces: Map<Int, Lying>) -> Bool {
  @accounts_for(pieces) and @leaves_room_for(pieces)
}

pub fn Cargo.new() -> Cargo { Cargo { accounts: Who.all.map(_ => Account {}) } }

pub fn Cargo.account(self, who: Who) -> Account { @accounts[Int(who)] }

pub fn Cargo.delivered(self) -> Int { @accounts.sum(account => account.delivered) }

pub fn Cargo.lost(self) -> Int { @accounts.sum(account => account.lost) }

pub fn Cargo.unload(edit self, who: Who) {
  spec before = old @account(who)
  claim @account(who).carried == 0 and @account(who).delivered == before.delivered + before.carried

  edit account = @accounts[Int(who)]
  account.delivered += account.carried
  account.carried = 0
  account.has_crossed = true
}

pub fn Cargo.reload(edit self, who: Who) {
  proved require @account(who).has_crossed

  claim @account(who).carried == 3

  edit account = @accounts[Int(who)]
  account.carried = full_load
  account.trips += 1
  account.has_crossed = false
}

// Throws a piece toward a plank, unless the yak has none, or has only just spilled one.
pub fn Cargo.spill(edit self, who: Who, from: Point, plank: Int, now: F64) {
  spec before = old @account(who)
  spec is_too_soon = before.spilled_at is some(last) and now - last < 2.0
  claim if before.carried == 0 or is_too_soon {
    identical(self, old self)
  } else {
    @account(who).carried == before.carried - 1
      and @flights.size == old @flights.size + 1
      and @flights.last() is some(flight)
      and flight.piece.owner == who
      and flight.plank == plank
  }

  edit account = @accounts[Int(who)]
  if account.carried == 0 { return }
  if account.spilled_at is some(then) and now - then < seconds_between_spills { return }
  account.carried -= 1
  account.spilled_at = now
  piece = Piece { serial: @spills, owner: who, trip: account.trips }
  @flights.push(Flight { piece, from, plank, thrown_at: now })
  @spills += 1
}

// Which of `flights` a piece is on.
pub fn Cargo.flight_of(self, piece: Piece) -> Int? {
  @flights.find_where(flight => flight.piece == piece)
}

// Whether its yak is still on the trip that it was spilled on.
pub fn Cargo.is_awaited(self, piece: Piece) -> Bool {
  account = @account(piece.owner)
  piece.trip == account.trips and not account.has_crossed
}

// The rescued piece, if there is one, goes to its own yak, unless that has crossed since. No other
// account changes.
spec fn credits_only(rescued: Piece?, earlier: Cargo, later: Cargo) -> Bool {
  every who: Who {
    before = earlier.account(who)
    after = later.account(who)
    if rescued is some(piece) and piece.owner == who {
      has_crossed_since = before.has_crossed or before.trips != piece.trip
      after.carried == before.carried + Int(not has_crossed_since)
        and after.delivered == before.delivered + Int(has_crossed_since)
        and after.lost == before.lost
    } else {
      identical(after, before)
    }
  }
}

pub fn Cargo.rescue(edit self, edit crossing: Crossing, plank: Int) {
  proved require @agrees_with(crossing.pieces)

  claim @agrees_with(crossing.pieces) and differ_only_in_pieces(crossing, old crossing)
  claim every other: Int {
    crossing.pieces.has(other) == (other != plank and old crossing.pieces.has(other))
  }

  claim credits_only((old crossing).pieces.get(plank)?.piece, old self, self)

  if not crossing.pieces.has(plank) { return }
  @take_back(crossing.pick_up(plank).piece)
}

// Rescues the piece of `flights[index]` before it comes down.
pub fn Cargo.rescue_in_air(edit self, crossing: Crossing, index: Int) {
  require 0 <= index < @flights.size
  proved require @agrees_with(crossing.pieces)

  claim @agrees_with(crossing.pieces) and @flights.size == old @flights.size - 1
  claim credits_only(old @flights[index].piece, old self, self)

  @take_back(@flights.remove(index).piece)
}

fn Cargo.take_back(edit self, piece: Piece) {
  if @is_awaited(piece) {
    @accounts[Int(piece.owner)].carried += 1
  } else {
    @accounts[Int(piece.owner)].delivered += 1
  }
}

pub fn Cargo.advance(edit self, edit crossing: Crossing, deck: Deck, shake: Shake) {
  proved require @agrees_with(crossing.pieces)

  claim @agrees_with(crossing.pieces) and differ_only_in_pieces(crossing, old crossing)

  @falls.retain(fall => deck.time - fall.lost_at < fall_time)
  for plank in 0..span { @tumble(edit crossing, deck, shake, plank) }

  // Every flight is as long as any other, so they end in the order that they began.
  while not @flights.is_empty() and deck.time - @flights[0].thrown_at >= flight_time {
    @land_first(edit crossing, deck)
  }
}

fn Cargo.land_first(edit self, edit crossing: Crossing, deck: Deck) {
  proved require @agrees_with(crossing.pieces)

  claim @agrees_with(crossing.pieces) and differ_only_in_pieces(crossing, old crossing)
  claim before Crossing.lay(bridge, place, _) {
    is_resting_place(bridge, old @flights[0].plank, place)
  }

  claim before Cargo.lose(_, _, _, _) {
    is_resting_place(old crossing, old @flights[0].plank, none)
  }

  flight = @flights.remove(0)
  (piece, now) = (flight.piece, deck.time)
  match crossing.resting_place(flight.plank) {
    some(plank) =>
      crossing.lay(plank, Lying { piece, settled_at: now, came_from: flight.plank, moved_at: now })
    none => @lose(piece, flight.plank, deck)
  }
}

fn Cargo.tumble(edit self, edit crossing: Crossing, deck: Deck, shake: Shake, plank: Int) {
  proved require @agrees_with(crossing.pieces)

  claim @agrees_with(crossing.pieces) and differ_only_in_pieces(crossing, old crossing)

  // A piece is lost only to time or to a gap beside it, and moves only when it's shaken hard.
  claim before Cargo.lose(_, _, place, _) {
    deck.time - (old crossing).pieces[plank].settled_at >= 20.0
      or (shake.at(plank) >= 12
        and (place - plank).abs() == 1
        and not (old crossing).has_plank(place))
  }

  claim before Crossing.lay(_, place, _) { shake.at(plank) >= 12 and (place - plank).abs() == 1 }

  lying = crossing.pieces.get(plank) else return
  if deck.time - lying.settled_at >= lying_time {
    @lose(crossing.pick_up(plank).piece, plank, deck)
    return
  }

  if shake.at(plank) < hard_shake or deck.time - lying.moved_at < seconds_between_hops { return }
  next = deck.downhill_from(plank) else return
  if not crossing.has_plank(next) {
    @lose(crossing.pick_up(plank).piece, next, deck)
  } else if crossing.has_room_for_piece(next) {
    hopper = crossing.pick_up(plank)
    crossing.lay(next, Lying { ..hopper, came_from: plank, moved_at: deck.time })
  }
}

fn Cargo.lose(edit self, piece: Piece, plank: Int, deck: Deck) {
  @accounts[Int(piece.owner)].lost += 1
  @falls.push(Fall { piece, from: deck.point(plank), lost_at: deck.time })
}
