// Checks the cargo's accounts against a model of its own, which shares no code with them.
import sim
import ./herd { Who }
import ./moves { Mischief, Move, Plank, bounce_under, make }
import ./stance { Leg }
import ./world { World, carried, tick, under_way }

// What someone watching would note down. `strays` has the pieces that they've seen thrown, by
// serial, with how many crossings that yak had made by then.
type Ledger {
  carried: List<Int> = [3, 3, 3, 3, 3],
  crossings: List<Int> = [0, 0, 0, 0, 0],
  strays: Map<Int, (Who, Int)> = Map(),
  delivered: Int = 0,
  lost: Int = 0,
}

fn Ledger.note_rescue(edit self, serial: Int) {
  (who, crossings) = @strays.swap_remove(serial) else panic("only a stray is rescued")
  if crossings == @crossings[Int(who)] { @carried[Int(who)] += 1 } else { @delivered += 1 }
}

fn Ledger.note_move(edit self, before: World, move: Move) {
  for plank, lying in before.crossing.pieces {
    if move == :mend or move == :rescue(Plank(plank)) { @note_rescue(lying.piece.serial) }
  }
}

fn Ledger.note_tick(edit self, before: World, after: World) {
  for i, who in Who.all {
    was_over = Leg.all.all(leg => before.stance(who).foothold(leg) > 63)
    is_over = Leg.all.all(leg => after.stance(who).foothold(leg) > 63)
    if is_over and not was_over {
      @delivered += replace(edit @carried[i], 0)
      @crossings[i] += 1
    }

    if was_over and not is_over { @carried[i] = 3 }
  }

  seen = after.cargo.flights.map(flight => flight.piece)
    + after.crossing.pieces.values().map(lying => lying.piece)
  for piece in seen {
    if @strays.has(piece.serial) { continue }
    @strays[piece.serial] = (piece.owner, @crossings[Int(piece.owner)])
    @carried[Int(piece.owner)] -= 1
  }

  for serial in @strays.keys() {
    if seen.any(piece => piece.serial == serial) { continue }
    expect after.cargo.falls.any(fall => fall.piece.serial == serial)
    @strays.swap_remove(serial)
    @lost += 1
  }

  expect @strays.size == seen.size
}

test "under any meddling, the loads and the counts agree with a ledger kept by watching" (
  draws: [(Mischief, Who); 14],
) {
  set_time_limit(120s)
  var world = under_way(), ledger = Ledger {}
  bounce_under(edit world, :pema)
  for (mischief, target) in draws {
    // With no piece lying, a rescue does nothing at any plank.
    first_piece = Plank(world.crossing.pieces.keys().first() else 0)
    move = sim.one_of<Move>([mischief, :bounce(target), :rescue(first_piece), :mend])
    ledger.note_move(world, move)
    make(edit world, move)
    if move == :mend { world.deck.let_go() }

    for _ in 0..180 {
      before = copy world
      tick(edit world)
      ledger.note_tick(before, world)
      expect carried(world) == ledger.carried
      expect (world.cargo.delivered(), world.cargo.lost()) == (ledger.delivered, ledger.lost)
    }
  }

  expect world.cargo.spills > 0
}
