// A plank's board: its shape, where it's drawn, and which one is at a point.
import ./crossing { span }
import ./deck { Deck, plank_at }
import ./geometry { Point, line_through }

// A board is seen from above, in front and a little to the right. `margin` is how far outside a
// corner of the rim the marker's halo passes.
table Corner       | at: Point          | margin: Point {
  back_left        | Point(-5.5, -8.0)  | Point(-1.0, -2.0)
  back_right       | Point(11.5, -8.0)  | Point(2.0, -2.0)
  under_back_right | Point(11.5, -3.0)  | Point(2.0, 0.0)
  under_right      | Point(5.5, 14.0)   | Point(1.5, 2.0)
  under_left       | Point(-11.5, 14.0) | Point(-2.0, 2.0)
  front_left       | Point(-11.5, 8.0)  | Point(-2.0, 0.0)
  front_right      | Point(5.5, 8.0)    | Point(0.0, 0.0)
}

// These go clockwise round the whole board, and `is_on_board` needs them to have no dent.
const rim: List<Corner> = [
  :back_left, :back_right, :under_back_right, :under_right, :under_left, :front_left,
]

fn path_round(corners: [Corner]) -> Text { line_through(corners.map(corner => corner.at)) + "Z" }

// The paths of its two faces, of the whole board, and of the halo round it.
pub const top = path_round([:back_left, :back_right, :front_right, :front_left])

pub const edge =
  path_round([:front_left, :front_right, :back_right, :under_back_right, :under_right, :under_left])

pub const outline = path_round(rim)
pub const halo = line_through(rim.map(corner => corner.at.plus(corner.margin))) + "Z"

pub fn placement(deck: Deck, plank: Int) -> Text {
  "translate({deck.point(plank).svg()}) rotate({deck.tilt(plank).to_degrees().to_fixed(0)})"
}

// The plank whose board is drawn at a point, or would be if it were in.
pub fn board_at(deck: Deck, point: Point) -> Int? {
  column = plank_at(point.x)
  boards = [column - 1, column, column + 1].filter(plank => {
    is_on_board(point.minus(deck.point(plank)).turned(-deck.tilt(plank)))
  })

  // The bridge's boards are drawn from left to right, over the boardwalks'.
  boards.last_where(plank => 0 <= plank < span) else boards.first()
}

// Going clockwise round the rim, a point that's on the board is never to the left.
fn is_on_board(point: Point) -> Bool {
  for i, corner in rim {
    side = rim[(i + 1) % rim.size].at.minus(corner.at)
    to_point = point.minus(corner.at)
    if side.x * to_point.y < side.y * to_point.x { return false }
  }

  true
}

test "a board takes in its rim, but not the two corners that are cut from its box" {
  expect [Point(0.0, 0.0), Point(0.0, -8.0), Point(-8.5, 0.0), Point(11.5, -3.0)].all(is_on_board)
  expect not [Point(0.0, -8.1), Point(-8.6, 0.0), Point(0.0, 14.1), Point(11.0, 0.0)].any(
    is_on_board
  )
}
