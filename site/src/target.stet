// What a press can be aimed at, and what it then does. The pointer, Enter and the marker's words
// all go by `effect_of`.
import ./board { board_at }
import ./crossing { span }
import ./deck { plank_at }
import ./disc { Disc, all_discs }
import ./geometry { Point }
import ./herd { Who }
import ./piece { Homecoming, Piece }
import ./rules { is_occupied }
import ./world { World }

// A plank is a small and moving target, so this much above or below it counts too.
const plank_margin = 36.0

// However small a piece is drawn, a tap this many pixels from its middle counts.
const piece_reach = 22.0

// A press on a piece follows it if it lands or hops, and doesn't lift a plank if it has rolled off.
pub type Target = plank(Int) | piece(Piece)

pub type Effect = rescue(Piece) | lift_out(Int) | put_back(Int) | under_hoof(Who) | nailed_down

// What's drawn at the point comes before what's only near it, and a piece comes before a plank.
// `pixel` is how far one pixel of the screen is in the scene.
pub fn target_at(world: World, homecomings: [Homecoming], point: Point, pixel: F64) -> Target? {
  discs = all_discs(world, homecomings)
  loose = discs
    .filter(disc => disc.can_be_rescued())
    .sorted_by(disc => disc.middle(pixel).distance(point))
  if loose.first_where(disc => covers(disc, point, pixel)) is some(disc) {
    return :piece(disc.piece)
  }

  // A piece that's already lost or rescued still hides what's behind it.
  if discs.any(disc => not disc.can_be_rescued() and covers(disc, point, pixel)) { return none }
  if board_at(world.deck, point) is some(plank) { return target_on(world, plank) }
  if loose.first() is some(nearest)
      and nearest.middle(pixel).distance(point) <= piece_reach * pixel {
    return :piece(nearest.piece)
  }

  depth = point.y - world.deck.y_at(point.x)
  if depth.abs() <= plank_margin { target_on(world, plank_at(point.x)) } else { none }
}

fn covers(disc: Disc, point: Point, pixel: F64) -> Bool {
  disc.middle(pixel).distance(point) <= disc.outer_radius(pixel)
}

fn target_on(world: World, plank: Int) -> Target {
  if world.crossing.pieces.get(plank) is some(lying) { :piece(lying.piece) } else { :plank(plank) }
}

pub fn effect_of(world: World, target: Target) -> Effect {
  // It asks to lift a plank just when the crossing would allow that.
  claim match target {
    :plank(plank) => {
      (result == :lift_out(plank))
        == (0 <= plank < 64
          and world.crossing.has_plank(plank)
          and not is_occupied(world.crossing, plank))
    }
    :piece(piece) => result == :rescue(piece)
  }

  match target {
    :plank(plank) => effect_on_plank(world, plank)
    :piece(piece) => :rescue(piece)
  }
}

fn effect_on_plank(world: World, plank: Int) -> Effect {
  if not (0 <= plank < span) { return :nailed_down }
  if not world.crossing.has_plank(plank) { return :put_back(plank) }
  if world.crossing.pieces.get(plank) is some(lying) { return :rescue(lying.piece) }
  match world.crossing.yak_on(plank) {
    some(yak) => :under_hoof(Who.all[yak])
    none => :lift_out(plank)
  }
}
