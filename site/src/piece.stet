// A piece of a load that has left its yak. Times are in seconds, by the deck's clock.
import ./herd { Who }

// `trip` is which of its owner's trips it set out on. No two pieces have the same `serial`.
pub data Piece { serial: Int, owner: Who, trip: Int }

// A piece on a plank. It last moved at `moved_at`, from the plank `came_from`.
pub data Lying { piece: Piece, settled_at: F64, came_from: Int, moved_at: F64 }
