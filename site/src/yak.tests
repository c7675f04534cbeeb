type Trial { yak: Yak, crossing: Crossing }

// Pema has a reach of 3 and a tolerance of 6. She has walked a little way onto the bridge.
fn Trial.new() -> Trial {
  var trial = Trial { yak: Yak(:pema), crossing: Crossing() }
  trial.crossing.join(Who.pema.reach, 0)
  _ = trial.moods(8, 0)
  trial
}

// The moods that she goes through while every plank shakes alike.
fn Trial.moods(edit self, seconds: Int, level: Int, leader: Leader? = none) -> List<Mood> {
  shake = Shake { of_planks: List.filled(64, level) }
  var moods: List<Mood> = [@yak.mood]
  for _ in 0..(seconds * 20) {
    @yak.advance(edit @crossing, shake, leader, 0.05)
    if moods.last() != @yak.mood { moods.push(@yak.mood) }
  }

  moods
}

test "the harder the deck shakes, the more a yak does about it" {
  var trial = Trial()
  expect trial.moods(3, 3) == [:walking]
  expect trial.moods(3, 6) == [:walking, :shuffling]
  expect trial.moods(9, 7) == [:shuffling, :bracing]
  braced = copy trial.crossing
  expect trial.moods(9, 12) == [:bracing]
  expect trial.moods(9, 13) == [:bracing, :kneeling]
  expect trial.crossing == braced and braced.yaks[0].raised is none
  expect trial.moods(3, 0) == [:kneeling, :bracing, :walking]
}

test "a yak stretches over a narrow gap" {
  var trial = Trial()
  for plank in 20..22 { trial.crossing.lift_out(plank) }
  expect trial.moods(20, 0) == [:walking, :stretching, :walking]
}

test "at a wide gap a yak waits and backs up, and it goes on once there's a plank" {
  var trial = Trial()
  for plank in 16..19 { trial.crossing.lift_out(plank) }
  expect trial.moods(6, 0).last() == :waiting and trial.crossing.yaks[0].front() == 15
  expect trial.moods(7, 0) == [:waiting, :backing, :pondering]
  expect trial.crossing.yaks[0].front() <= 13
  trial.crossing.put_back(17)
  expect trial.moods(20, 0) == [:pondering, :walking, :stretching, :walking]
}

test "a yak that's marooned isn't said to be backing up while it stands still" {
  var trial = Trial()
  _ = trial.moods(2, 7)
  for plank in 0..30 {
    if not trial.crossing.yaks[0].stands_on(plank) { trial.crossing.lift_out(plank) }
  }

  for _ in 0..600 {
    trial.yak.advance(edit trial.crossing, Shake {}, none, 0.05)
    expect trial.yak.mood != :backing or trial.yak.swing is not none
  }
}

test "a yak keeps its distance, and makes room for one that's backing up" {
  var trial = Trial()
  expect trial.moods(9, 0, leader: Leader { distance: 8, mood: :waiting }) == [:walking, :queueing]
  expect trial.moods(1, 0, leader: Leader { distance: 8, mood: :backing }) == [:queueing, :backing]
}

test "a hoof whose plank is snatched away comes down on another, even in a storm" {
  var trial = Trial()
  while trial.crossing.yaks[0].raised != :near_fore {
    trial.yak.advance(edit trial.crossing, Shake {}, none, 0.05)
  }

  snatched = trial.crossing.yaks[0].plank(:near_fore)
  trial.crossing.lift_out(snatched)
  _ = trial.moods(2, 99)
  stance = trial.crossing.yaks[0]
  expect stance.raised is none and stance.plank(:near_fore) == snatched - 1
}
