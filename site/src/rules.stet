// The README's words about a step and a piece, for claims to use. They're written with their own
// numbers, and mustn't borrow the code's helpers, or one slip would change both.
import ./crossing { Crossing, Heading }
import ./stance { Leg, Stance }
import ./steadiness { Shake }

// No plank in reach has less shake than `least`.
pub spec fn none_is_steadier(
  crossing: Crossing,
  yak: Int,
  leg: Leg,
  heading: Heading,
  shake: Shake,
  least: Int,
) -> Bool {
  every plank: Int {
    if is_in_reach(crossing, yak, leg, heading, plank) { shake.at(plank) >= least }
  }
}

pub spec fn is_in_reach(
  crossing: Crossing,
  yak: Int,
  leg: Leg,
  heading: Heading,
  plank: Int,
) -> Bool {
  stance = crossing.yaks[yak]
  crossing.has_plank(plank)
    and not crossing.pieces.has(plank)
    and (heading != :forward or plank > stance.plank(leg))
    and (heading != :backward or plank < stance.plank(leg))
    and leg_gets_to(stance, leg, plank)
    and every i, other in crossing.yaks { i == yak or is_clear_of(other, plank) }
}

// The other three hooves are down, and all four would still be under one body. A hoof in the air
// has to reach the plank both from where it last stood and from where it's heading.
pub spec fn leg_gets_to(stance: Stance, leg: Leg, plank: Int) -> Bool {
  (plank - stance.plank(leg)).abs() <= stance.reach
    and (plank - stance.foothold(leg)).abs() <= stance.reach
    and every other: Leg {
      lead = plank - stance.plank(other)
      other == leg or (stance.raised != other and fit_one_body(stance.reach, leg, other, lead))
    }
}

// `lead` is how far the first leg's hoof is ahead of the other's.
spec fn fit_one_body(reach: Int, leg: Leg, other: Leg, lead: Int) -> Bool {
  match (leg.is_fore, other.is_fore) {
    (true, false) => 1 <= lead <= 2 * reach + 1
    (false, true) => 1 <= -lead <= 2 * reach + 1
    else => lead.abs() <= reach
  }
}

pub spec fn is_clear_of(stance: Stance, plank: Int) -> Bool {
  every leg: Leg { (plank - stance.plank(leg)).abs() >= 6 }
}

pub spec fn stands_firm(stance: Stance, shake: Shake, tolerance: Int) -> Bool {
  stance.raised is none and every leg: Leg { shake.at(stance.plank(leg)) <= tolerance }
}

// No hoof is further behind its place under the body.
pub spec fn is_trailing(stance: Stance, leg: Leg) -> Bool {
  every other: Leg { progress(stance, leg) <= progress(stance, other) }
}

pub spec fn is_leading(stance: Stance, leg: Leg) -> Bool {
  every other: Leg { progress(stance, leg) >= progress(stance, other) }
}

// It's the same for all four legs of a yak that stands square.
spec fn progress(stance: Stance, leg: Leg) -> Int {
  stance.plank(leg) - if leg.is_fore { stance.reach + 1 } else { 0 }
}

pub spec fn other_of_pair(leg: Leg) -> Leg {
  match leg {
    :near_hind => :far_hind
    :far_hind => :near_hind
    :near_fore => :far_fore
    :far_fore => :near_fore
  }
}

// A piece lies on the plank, or a hoof is down on it.
pub spec fn is_occupied(crossing: Crossing, plank: Int) -> Bool {
  crossing.pieces.has(plank) or any yak in crossing.yaks {
    any leg: Leg { yak.raised != leg and yak.plank(leg) == plank }
  }
}

// A raised hoof's plank is the one that it's heading for.
pub spec fn is_free(crossing: Crossing, plank: Int) -> Bool {
  0 <= plank < 64
    and crossing.has_plank(plank)
    and not crossing.pieces.has(plank)
    and every yak in crossing.yaks {
      every leg: Leg { yak.plank(leg) != plank }
    }
}

// Where a piece that comes down at `plank` ends up, with none for one that's lost.
pub spec fn is_resting_place(crossing: Crossing, plank: Int, place: Int?) -> Bool {
  match place {
    some(chosen) => {
      crossing.has_plank(plank)
        and is_free(crossing, chosen)
        and (chosen - plank).abs() <= 3
        and every other: Int {
          if is_free(crossing, other) {
            (chosen - plank).abs() < (other - plank).abs()
              or ((chosen - plank).abs() == (other - plank).abs() and chosen <= other)
          }
        }
    }
    none => {
      not crossing.has_plank(plank)
        or every other in (plank - 3)..=(plank + 3) { not is_free(crossing, other) }
    }
  }
}
