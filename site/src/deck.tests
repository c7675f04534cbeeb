fn run(edit deck: Deck, frames: Int, weight_on: Int? = none) {
  for _ in 0..frames {
    if weight_on is some(plank) { deck.press(plank_x(plank), 3000.0) }
    deck.advance(1.0 / 60.0)
  }
}

fn deepest_dip(deck: Deck) -> Int? {
  List.filled_by(span, plank => plank).max_by(plank => deck.dip(plank))
}

test "an empty bridge hangs still" {
  var deck = Deck()
  run(edit deck, 60)
  expect deck.shake().of_planks.all(shake => shake == 0)
  expect deck.y(32).is_near(46.0, 0.1) and deck.y(-1) == 0.0 and deck.y(64) == 0.0
}

test "the dip is under the weight, and moves with it" {
  var deck = Deck()
  for plank in [20, 45] {
    run(edit deck, 900, weight_on: plank)
    expect deepest_dip(deck) == plank and deck.dip(plank) > 15.0
  }
}

test "a thump travels along the deck, and dies away" {
  var deck = Deck()
  deck.thump(8, 600.0)
  run(edit deck, 20)
  expect deck.shake().at(8) > 10 and deck.shake().at(50) == 0
  run(edit deck, 110)
  expect deck.shake().at(50) > 3
  run(edit deck, 900)
  expect deck.shake().of_planks.all(shake => shake == 0)
}

test "a very steep plank is unsteady though it's still, whichever way it tilts" {
  (slope, points) = each((0.0, 0), (0.64, 0), (0.71, 1), (1.01, 7), (1.51, 17), (50.0, 99))
  tilt = slope * each(1.0, -1.0)
  var deck = Deck()
  for plank in 28..=32 { deck.beads[plank].y = 46.0 + tilt * 20.0 * F64(plank - 30) }
  expect deck.shake().of_planks[29..=31] == [points, points, points] and deck.shake().at(20) == 0
}

test "a bridge that's held down, quite still, is unsteady on the steep sides of the dip" {
  var deck = Deck()
  deck.hold(8, 5000.0)
  run(edit deck, 1200)
  expect deck.beads.all(bead => bead.tremor < 1.0)
  expect deck.shake().of_planks[..8].any(shake => shake > 0)
  expect deck.shake().at(8) == 0 and deck.shake().at(32) == 0
}

test "a plank is shakier the faster it has moved, in whole points" {
  (speed, points) = each((0.0, 0), (25.0, 0), (27.0, 1), (140.0, 10), (9000.0, 99))
  var deck = Deck()
  deck.beads[30].tremor = speed
  expect deck.shake().of_planks[29..=31] == [0, points, 0]
}

test "a plank that has just stopped is still shaky, and steadies bit by bit" {
  var deck = Deck(), shakes = List<Int>()
  deck.thump(32, each(300.0, -300.0))
  run(edit deck, 1)
  for plank in 0..span {
    deck.beads[plank] = Bead { ..deck.beads[plank], y: taut_y(plank), speed: 0.0 }
  }

  for _ in 0..4 {
    run(edit deck, 1)
    shakes.push(deck.shake().at(32))
    run(edit deck, 59)
  }

  // A speed of about 295 is remembered as 108, 40 and 15 after each second.
  expect shakes == [23, 7, 2, 0]
}

test "a thump on every frame can't drive the deck far down" {
  var deck = Deck()
  for _ in 0..300 {
    deck.thump(32, 600.0)
    run(edit deck, 1)
    expect deck.dip(32) < 185.0
  }
}

test "a hand pulls the deck only as far as the ropes give" {
  var deck = Deck()
  deck.hold(32, 5000.0)
  run(edit deck, 600)
  expect 120.0 < deck.dip(32) < 144.0
  deck.let_go()
  run(edit deck, 1200)
  expect deck.dip(32).abs() < 1.0
}

test "a slack cable lowers and unsettles its own half" {
  (cable, near, far) = each((Cable.left, 18, 56), (Cable.right, 45, 7))
  var deck = Deck()
  deck.slacken(cable, 100)
  run(edit deck, 1200)
  expect deck.dip(near) > 20.0 and deck.dip(far) < 5.0
  expect deck.shake().at(near) > 0 and deck.shake().at(far) == 0
}

expect [-0.5, 0.0, 19.9, 20.0].map(plank_at) == [-1, 0, 0, 1]
