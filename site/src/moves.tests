// Everything that a random test can do to the world. Each test says which kinds it draws, and how
// often.
import ./deck { Cable, Percent, plank_at }
import ./herd { Who }
import ./stance { Leg }
import ./world { World }

pub type Plank = Int where 0 <= it < 64

pub type Move =
  | lift(Plank)
  | lift_three(Plank)
  | snatch(Who)
  | lay(Plank)
  | pull(Plank, i16)
  | let_go
  | thump(Plank)
  | slacken(Cable, Percent)
  | bounce(Who)
  | rescue(Plank)
  | mend
  | undo

// The first eight kinds, which are drawn equally often.
pub type Mischief = Move where it is not :bounce(_) | :rescue(_) | :mend | :undo

pub fn make(edit world: World, move: Move) {
  match move {
    :lift(plank) => try_to_lift(edit world, plank)
    :lift_three(first) => for plank in first..(first + 3) { try_to_lift(edit world, plank) }
    :snatch(who) => for leg in Leg.all { try_to_lift(edit world, world.stance(who).plank(leg)) }
    :lay(plank) => world.put_back(plank)
    :pull(plank, y) => world.deck.hold(plank, F64(y))
    :let_go => world.deck.let_go()
    :thump(plank) => world.deck.thump(plank, 600.0)
    :slacken(cable, slack) => world.deck.slacken(cable, slack)
    :bounce(who) => bounce_under(edit world, who)
    :rescue(plank) => world.rescue(plank)
    :mend => world.mend()
    :undo => _ = world.undo_mend()
  }
}

pub fn try_to_lift(edit world: World, plank: Int) {
  world.lift_out(plank) catch _ {}
}

// This is as hard as the Bounce button.
pub fn bounce_under(edit world: World, who: Who) {
  world.deck.thump(plank_at(world.body(who).x), 620.0)
}
