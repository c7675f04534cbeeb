fn reachable(stance: Stance, leg: Leg) -> List<Int> {
  List.filled_by(30, plank => plank).filter(plank => stance.can_reach(leg, plank))
}

test "a yak that stands square can move a hoof by its reach, either way" {
  stance = Stance(3, 10)
  expect (stance.back(), stance.front()) == (10, 14)
  expect reachable(stance, :near_hind) == [7, 8, 9, 10, 11, 12, 13]
  expect reachable(Stance(2, 10), :far_fore) == [11, 12, 13, 14, 15]
}

test "a hoof can't leave the other three behind" {
  var stance = Stance(3, 10)
  stance.raise(:near_fore, 16)
  stance.put_down()
  expect reachable(stance, :near_fore) == [13, 14, 15, 16, 17]
  expect reachable(stance, :far_hind) == [9, 10, 11, 12, 13]
}

test "while one hoof is up, it stands on nothing and no other can move" {
  var stance = Stance(3, 10)
  stance.raise(:near_fore, 16)
  expect not stance.stands_on(16) and stance.stands_on(14)
  expect reachable(stance, :far_hind).is_empty()
  stance.put_down()
  expect stance.stands_on(16)
}
