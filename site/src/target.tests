import ./stance { Leg }
import ./world { throw }

test "a press rescues a piece, puts a gap's plank back, lifts a bare one, and otherwise says why not" {
  var world = World()
  world.advance(20.0)
  world.lift_out(50)
  throw(edit world, :momo, 40)
  world.advance(1.0)
  piece = world.crossing.pieces[40].piece
  stance = world.stance(:pema)
  leg = Leg.all.first_where(one => stance.is_down(one)) else panic("three hooves are down")

  expect effect_of(world, :piece(piece)) == :rescue(piece)
  expect effect_of(world, :plank(40)) == :rescue(piece)
  expect effect_of(world, :plank(50)) == :put_back(50)
  expect effect_of(world, :plank(63)) == :lift_out(63)
  expect effect_of(world, :plank(stance.plank(leg))) == :under_hoof(:pema)
  expect effect_of(world, :plank(each(-1, 64))) == :nailed_down
}
