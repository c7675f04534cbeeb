// Where every piece of the caravan's cargo is. Nothing else can move a piece.
import ./herd { Who }

pub const full_load = 3

// One yak's account. `trips` is how often it has set out, and `has_crossed` is for the latest time.
pub data Load {
  carried: Int = full_load,
  trips: Int = 1,
  has_crossed: Bool = false,
  delivered: Int = 0,
}

pub type Cargo { loads: List<Load> }

pub fn Cargo.new() -> Cargo { Cargo { loads: Who.all.map(_ => Load {}) } }

pub fn Cargo.load(self, who: Who) -> Load { @loads[Int(who)] }

pub fn Cargo.delivered(self) -> Int { @loads.sum(load => load.delivered) }

pub fn Cargo.unload(edit self, who: Who) {
  edit load = @loads[Int(who)]
  load.delivered += load.carried
  load.carried = 0
  load.has_crossed = true
}

pub fn Cargo.reload(edit self, who: Who) {
  proved require @load(who).has_crossed

  edit load = @loads[Int(who)]
  load.carried = full_load
  load.trips += 1
  load.has_crossed = false
}
