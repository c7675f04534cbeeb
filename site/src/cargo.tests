import ./crossing { Intent }

// The deck is empty and hangs still, so it falls to the right up to the middle.
type Trial { cargo: Cargo = Cargo(), crossing: Crossing = Crossing(), deck: Deck = Deck() }

// Lets time pass while every plank shakes alike.
fn Trial.run(edit self, seconds: F64, level: Int = 0) {
  shake = Shake { of_planks: List.filled(64, level) }
  for _ in 0..(seconds * 100.0).round().to_int_clamped() {
    @deck.advance(0.01)
    @cargo.advance(edit @crossing, @deck, shake)
  }
}

fn Trial.throw(edit self, who: Who, plank: Int) {
  @cargo.spill(who, Point(0.0, 0.0), plank, @deck.time)
}

// The piece has been lying for a little over a second.
fn lying_on(plank: Int) -> Trial {
  var trial = Trial {}
  trial.throw(:tashi, plank)
  trial.run(2.0)
  trial
}

fn Trial.planks(self) -> List<Int> { @crossing.pieces.keys().sorted() }

test "a piece hops one plank downhill when its plank shakes hard, and not before" {
  (from, level, to) = each((12, 11, 12), (12, 12, 13), (50, 99, 49))
  var trial = lying_on(from)
  trial.run(0.45, level: level)
  expect trial.planks() == [to] and trial.cargo.lost() == 0
}

test "a piece that would hop onto a hoof, or where one is heading, stays" {
  var trial = Trial {}
  trial.crossing.join(3, 0)
  one_plank = Intent { heading: :forward, stride: 1, tolerance: 0 }
  while trial.crossing.yaks[0].front() < 11 {
    _ = trial.crossing.step(0, trial.crossing.yaks[0].trailing_leg(), one_plank, Shake {})
    _ = trial.crossing.land(0)
  }

  expect trial.crossing.step(0, :near_fore, Intent { ..one_plank, stride: 2 }, Shake {}) == 13
  if each(true, false) { _ = trial.crossing.land(0) }
  trial.throw(:tashi, 12)
  trial.run(3.0, level: 99)
  expect trial.planks() == [12] and trial.cargo.lost() == 0
}

test "a piece that hops into a gap is lost" {
  var trial = lying_on(12)
  trial.crossing.lift_out(13)
  trial.run(1.0)
  expect trial.planks() == [12]
  trial.run(0.01, level: 12)
  expect trial.planks().is_empty() and trial.cargo.lost() == 1
}

test "pieces that are shaken to the bottom of the deck stop side by side" {
  var trial = Trial {}
  for who in Who.all { trial.throw(who, 25) }
  trial.run(12.0, level: 12)
  planks = trial.planks()
  expect planks.size == 5 and planks[4] - planks[0] == 4 and planks.has(31) and planks.has(32)
}

test "a piece hops twice a second at most, and hopping doesn't put off its rolling away" {
  var trial = lying_on(2)
  trial.run(2.2, level: 99)
  expect trial.planks() == [7]
  trial.run(16.5, level: 99)
  expect trial.planks().size == 1
  trial.run(0.2, level: 99)
  expect trial.planks().is_empty() and trial.cargo.lost() == 1
}

test "a yak spills once in two seconds, until it has nothing left" {
  var trial = Trial {}, carried = List<Int>()
  for _ in 0..12 {
    trial.throw(:momo, 30)
    carried.push(trial.cargo.account(:momo).carried)
    trial.run(0.67)
  }

  expect carried == [2, 2, 2, 1, 1, 1, 0, 0, 0, 0, 0, 0] and trial.planks() == [29, 30, 31]
}

test "a piece that's rescued in the air never comes down, and the others still do" {
  var trial = Trial {}
  for (who, plank) in [(Who.pema, 10), (:momo, 20), (:tashi, 30)] { trial.throw(who, plank) }
  trial.cargo.rescue_in_air(trial.crossing, 1)
  trial.run(1.0)
  expect trial.planks() == [10, 30] and trial.cargo.account(:momo).carried == 3
}
