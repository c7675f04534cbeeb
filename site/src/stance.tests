fn reachable(stance: Stance, leg: Leg) -> List<Int> {
  List.filled_by(30, plank => plank).filter(plank => stance.can_reach(leg, plank))
}

test "a yak that stands square can move a hoof by its reach, either way" {
  stance = Stance(3, 10)
  expect (stance.back(), stance.front()) == (10, 14)
  expect reachable(stance, :near_hind) == [7, 8, 9, 10, 11, 12, 13]
  expect reachable(Stance(2, 10), :far_fore) == [11, 12, 13, 14, 15]
}

test "a hoof can't leave the other three behind" {
  var stance = Stance(3, 10)
  stance.raise(:near_fore, 16)
  stance.put_down()
  expect reachable(stance, :near_fore) == [13, 14, 15, 16, 17]
  expect reachable(stance, :far_hind) == [9, 10, 11, 12, 13]
}

test "the next leg to move is the one that's furthest from its place, and a tie goes by the gait" {
  var stance = Stance(3, 10), order = List<Leg>()
  for _ in 0..4 {
    leg = stance.trailing_leg()
    order.push(leg)
    stance.raise(leg, stance.plank(leg) + if leg == :far_hind { 2 } else { 1 })
    stance.put_down()
  }

  expect order == [:near_hind, :near_fore, :far_hind, :far_fore]
  expect stance.leading_leg() == :far_hind
}

test "while one hoof is up, it stands on nothing and no other can move" {
  var stance = Stance(3, 10)
  stance.raise(:near_fore, 16)
  expect not stance.stands_on(16) and stance.stands_on(14)
  expect reachable(stance, :far_hind).is_empty()
  stance.put_down()
  expect stance.stands_on(16)
}
