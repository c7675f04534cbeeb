// A piece of a load that has left its yak. Times are in seconds, by the deck's clock.
import ./geometry { Point }
import ./herd { Who }

pub const flight_time = 0.8
pub const lying_time = 20.0
pub const fall_time = 1.4

// `trip` is which of its owner's trips it set out on. No two pieces have the same `serial`.
pub data Piece { serial: Int, owner: Who, trip: Int }

// A piece in the air, which will come down at `plank`.
pub data Flight { piece: Piece, from: Point, plank: Int, thrown_at: F64 }

// A piece on a plank. It last moved at `moved_at`, from the plank `came_from`.
pub data Lying { piece: Piece, settled_at: F64, came_from: Int, moved_at: F64 }

// A piece that's already counted as lost, and can still be seen on its way to the river.
pub data Fall { piece: Piece, from: Point, lost_at: F64 }

// A rescued piece, which is already counted as carried or delivered, and is seen flying there.
pub data Homecoming { piece: Piece, from: Point, is_delivered: Bool, progress: F64 = 0.0 }
