const onward = Intent { heading: :forward, stride: 2, tolerance: 5 }

// Its hind hooves are on plank -5, and its fore hooves on -1.
fn one_yak() -> Crossing {
  var crossing = Crossing()
  crossing.join(3, 0)
  crossing
}

fn walk(edit crossing: Crossing, yak: Int, shake: Shake) {
  for _ in 0..100 {
    for leg in Leg.all {
      _ = crossing.step(yak, leg, onward, shake)
      _ = crossing.land(yak)
    }
  }
}

pub fn litter(edit crossing: Crossing, plank: Int) {
  piece = Piece { serial: plank, owner: :dolma, trip: 1 }
  expect crossing.has_room_for_piece(plank)
  crossing.lay(plank, Lying { piece, settled_at: 0.0, came_from: plank, moved_at: 0.0 })
}

test "a yak takes the steadiest plank that it can reach, and not a steadier one beyond" {
  var crossing = one_yak()
  expect crossing.step(0, :near_fore, onward, Shake { of_planks: [4, 3, 2, 0] }) == 2
}

test "a plank that's out isn't chosen, however still its place is" {
  var crossing = one_yak()
  crossing.lift_out(1)
  expect crossing.step(0, :near_fore, onward, Shake { of_planks: [3, 0, 4] }) == 0
}

test "a yak waits unless some plank is within its tolerance" {
  var crossing = one_yak()
  expect crossing.step(0, :near_fore, onward, Shake { of_planks: [6, 6, 6] }) is none
  expect crossing.step(0, :near_fore, onward, Shake { of_planks: [6, 6, 5] }) == 2
}

test "a plank can be lifted out until a hoof lands on it, and again once that has left" {
  var crossing = one_yak()
  expect crossing.step(0, :near_fore, onward, Shake {}) == 1
  crossing.lift_out(1)
  expect not crossing.land(0)
  crossing.put_back(1)
  expect crossing.land(0)
  expect crossing.lift_out(1) fails Refusal.under_hoof(0)
  expect crossing.step(0, :near_fore, onward, Shake {}) == 2
  crossing.lift_out(1)
  expect crossing.lift_out(1) fails Refusal.already_out
}

test "the boardwalks are nailed down" {
  var crossing = Crossing()
  expect crossing.lift_out(each(-1, 64)) fails Refusal.nailed_down
}

test "a yak stops behind one that's standing" {
  var crossing = one_yak()
  crossing.join(2, 30)
  walk(edit crossing, 1, Shake {})
  expect crossing.yaks[1].front() == -11
}

test "a yak crosses just those gaps that are narrower than its reach" (
  reach: Reach,
  shakes: [u8; 12],
) {
  width = each(1..=4)
  var crossing = Crossing()
  crossing.join(reach, 0)
  for i in 0..width {
    crossing.lift_out(3 + i)
    crossing.lift_out(4 + width + i)
  }

  walk(edit crossing, 0, Shake { of_planks: shakes.map(shake => Int(shake) % 6) })
  if width < reach {
    expect crossing.yaks[0].back() >= span
  } else {
    expect crossing.yaks[0].front() == 2
  }
}

test "a plank with a piece on it can't be lifted out, until the piece is picked up" {
  var crossing = Crossing()
  litter(edit crossing, 9)
  expect crossing.lift_out(9) fails Refusal.under_piece
  expect crossing.pick_up(9).piece.serial == 9
  expect crossing.lift_out(9) succeeds
}

test "a piece that comes down where a hoof is heading settles beside it, unless that's a gap" {
  var crossing = one_yak()
  one_plank = Intent { ..onward, stride: 1 }
  while crossing.yaks[0].front() < 27 {
    _ = crossing.step(0, crossing.yaks[0].trailing_leg(), one_plank, Shake {})
    _ = crossing.land(0)
  }

  for leg in [Leg.far_hind, :far_fore] {
    _ = crossing.step(0, leg, one_plank, Shake {})
    _ = crossing.land(0)
  }

  expect crossing.step(0, :near_fore, Intent { ..onward, stride: 3 }, Shake {}) == 30
  expect crossing.resting_place(30) == 29

  var snatched = copy crossing
  snatched.lift_out(30)
  expect snatched.resting_place(30) is none

  litter(edit crossing, 29)
  expect crossing.resting_place(30) == 31
}

test "a piece settles no more than three planks away, and never on a boardwalk" {
  var crossing = Crossing()
  expect [-4, -3, 0, 63, 66, 67].map(plank => crossing.resting_place(plank))
    == [none, some(0), some(0), some(63), some(63), none]
  litter(edit crossing, 20)
  for plank in [18, 19, 21, 22, 23] { crossing.lift_out(plank) }
  expect crossing.resting_place(20) == 17
  litter(edit crossing, 17)
  expect crossing.resting_place(20) is none
}
