// The paths of the ropes and flags, which all follow the deck.
import ./crossing { span }
import ./deck { Cable, Deck, plank_width }
import ./geometry { Point, line_through, mix }

pub const bridge_length = F64(span) * plank_width

const tower_height = 214.0
const lowest_cable = 50.0

// The hangers are tied to the far edge of the deck, so that they don't hide the yaks' legs.
const far_edge = Point(0.0, -7.0)

// The towers stand at the planks -1 and `span`.
fn cable_above(deck: Deck, plank: Int) -> Point {
  from_middle = F64(2 * plank + 1 - span) / F64(span + 1)
  height = mix(lowest_cable, tower_height, from_middle * from_middle)
  deck.point(plank).minus(Point(0.0, height * (1.0 - 0.4 * deck.looseness_as_set(plank))))
}

pub fn cable_path(deck: Deck, cable: Cable) -> Text {
  first = if cable == :left { -1 } else { span / 2 - 1 }
  line_through(List.filled_by(span / 2 + 2, i => cable_above(deck, first + i)))
}

pub fn deck_rope(deck: Deck) -> Text {
  line_through(List.filled_by(span + 2, i => deck.point(i - 1)))
}

// A hanger bows when its cable is slack.
pub fn hangers(deck: Deck) -> Text {
  var path = ""
  for plank in 1..span by 2 {
    top = cable_above(deck, plank)
    bottom = deck.point(plank).plus(far_edge)
    bow = 22.0 * deck.looseness_as_set(plank) * (deck.time * 2.6 + F64(plank) * 0.4).sin()
    path += "M{top.svg()}Q{top.toward(bottom, 0.5).plus(Point(bow, 0.0)).svg()} {bottom.svg()}"
  }

  path
}

// Prayer flags always come in this order.
pub table Flag | color: Literal {
  sky          | "#2f6fc0"
  air          | "#fffaf0"
  fire         | "#d4402f"
  water        | "#2f9460"
  earth        | "#f3b927"
}

// All the flags of one color.
pub fn flags(deck: Deck, flag: Flag) -> Text {
  var path = ""
  for plank in (1 + 2 * Int(flag))..(span - 1) by 10 {
    (before, after) = (cable_above(deck, plank), cable_above(deck, plank + 2))
    (left, right) = (before.toward(after, 0.26), before.toward(after, 0.74))
    flutter = 3.0 + 4.0 * (deck.time * 3.1 - F64(plank) * 0.55).sin()
    path += "M{left.svg()}L{right.svg()}q0 12 {Point(flutter, 22.0).svg()}"
    path += "l{left.minus(right).svg()}Q{left.plus(Point(0.0, 12.0)).svg()} {left.svg()}"
  }

  path
}
