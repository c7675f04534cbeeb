// Who's in the caravan, from the leader back, and what they can be doing.
import ./stance { Reach }

// `stride` is an easy step, in planks. `tolerance` is the most shake that the yak will walk on.
pub table Who | title: Str | reach: Reach | stride: Int | tolerance: Int | weight: F64
    | about: Str {
  pema  | "Pema"  | 3 | 2 | 6  | 4200.0 | "Sensible, with the tea"
  momo  | "Momo"  | 2 | 2 | 4  | 2200.0 | "The calf, with marigolds"
  norbu | "Norbu" | 4 | 3 | 11 | 6600.0 | "Unflappable, with the salt"
  dolma | "Dolma" | 3 | 2 | 2  | 3600.0 | "A worrier, with the hen"
  tashi | "Tashi" | 3 | 2 | 8  | 4600.0 | "A dreamer, with the pots"
}

// What each yak carries three of.
pub table Who.goods(self) -> Str {
  :pema  => "tea brick"
  :momo  => "marigold bunch"
  :norbu => "salt bag"
  :dolma => "egg"
  :tashi => "pot"
}

pub fn Who.count_goods(self, count: Int) -> Text {
  count.with_noun(@goods(), if self == :momo { "{@goods()}es" } else { "{@goods()}s" })
}

pub table Mood | label: Str {
  walking      | "Walking"
  shuffling    | "Shuffling"
  stretching   | "Stretching"
  bracing      | "Bracing"
  kneeling     | "Kneeling"
  waiting      | "Waiting"
  queueing     | "In line"
  backing      | "Backing up"
  pondering    | "Pondering"
}
