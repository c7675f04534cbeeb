// What Undo brings back, on the whole simulation. Its button is tested in controls.tests.
import sim
import ./herd { Who }
import ./moves { Mischief, Move, make }
import ./pose { check_pose }
import ./world { World, carried, throw, tick, under_way }

fn gaps(world: World) -> List<Int> {
  List.filled_by(64, plank => plank).filter(plank => not world.crossing.has_plank(plank))
}

fn slacks(world: World) -> (Int, Int) { (world.deck.slack(:left), world.deck.slack(:right)) }

test "undoing a Mend brings back the gap at 42, and leaves Norbu the salt bag from 20" {
  var world = under_way()
  world.lift_out(42)
  throw(edit world, :norbu, 20)
  world.advance(0.9)
  expect world.crossing.pieces.keys() == [20] and carried(world) == [3, 3, 2, 3, 3]
  world.mend()
  expect world.undo_mend() == 0
  expect gaps(world) == [42] and world.crossing.pieces.is_empty()
  expect carried(world) == [3, 3, 3, 3, 3]
}

test "Undo leaves in a plank with a hoof or a piece on it, and doesn't take it out later" {
  var world = World()
  for plank in [3, 30, 50] { world.lift_out(plank) }
  world.mend()
  throw(edit world, :tashi, 30)
  world.advance(0.9)
  while not world.stance(:pema).stands_on(3) { tick(edit world) }
  expect world.undo_mend() == 2
  expect gaps(world) == [50] and world.crossing.pieces.keys() == [30] and not world.can_undo()
  expect carried(world) == [3, 3, 3, 3, 2] and world.cargo.lost() == 0
  world.advance(25.0)
  expect world.undo_mend() == 0 and gaps(world) == [50]
}

test "Undo snatches a plank that a hoof is only heading for, and the hoof comes down on another" {
  var world = World()
  world.lift_out(3)
  world.mend()
  while world.stance(:pema).front() != 3 { tick(edit world) }
  expect world.undo_mend() == 0 and gaps(world) == [3]
  for _ in 0..120 {
    tick(edit world)
    check_pose(world, :pema)
  }

  expect world.stance(:pema).front() > 3
}

test "under any meddling, Undo brings back the course that a watcher noted at the last Mend" (
  draws: [(Mischief, Who); 30],
) {
  set_time_limit(120s)
  var world = under_way(), noted: (List<Int>, (Int, Int))? = none
  for (mischief, target) in draws {
    move = sim.one_of<Move>([mischief, :bounce(target), :mend, :undo])
    var before = copy world
    make(edit world, move)
    if move == :mend and (not gaps(before).is_empty() or slacks(before) != (0, 0)) {
      noted = (gaps(before), slacks(before))
    }

    if move == :undo {
      (planks, settings) = noted.take() else ([], slacks(before))
      held = planks.filter(plank => {
        before.crossing.pieces.has(plank) or Who.all.any(who => before.stance(who).stands_on(plank))
      })

      expect slacks(world) == settings
      for plank in 0..64 {
        expect gaps(world).has(plank)
          == (gaps(before).has(plank) or (planks.has(plank) and not held.has(plank)))
      }

      expect carried(world) == carried(before) and world.crossings() == before.crossings()
      expect world.cargo.delivered() == before.cargo.delivered()
      expect world.cargo.lost() == before.cargo.lost()

      // `make` drops the count of planks that stayed in, so this asks for it again.
      expect before.undo_mend() == held.size
    }

    world.advance(0.9)
    expect world.can_undo() == (noted is not none)
    for who in Who.all { check_pose(world, who) }
  }
}
