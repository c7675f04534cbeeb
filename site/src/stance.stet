// Where one yak's hooves are, and where its legs let it put them. Places are plank numbers, which
// rise in the direction that the caravan walks.
import ./rules { is_leading, is_trailing, leg_gets_to, other_of_pair }

// The legs are listed in the order that a walking yak moves them.
pub table Leg | is_fore: Bool | is_near: Bool {
  near_hind   | false         | true
  near_fore   | true          | true
  far_hind    | false         | false
  far_fore    | true          | false
}

// How many planks a hoof can move in one step.
pub type Reach = Int where 2 <= it <= 4

// Only one leg can be raised. Its plank is the one that it's heading for.
pub type Stance {
  pub readonly reach: Reach,
  planks: [Int; 4],
  pub readonly raised: Leg? = none,
  // Where each hoof stands, or last stood if it's in the air.
  footholds: [Int; 4],
}
  // One body can stand over all four hooves.
  claim every a: Leg {
    every b: Leg { @rump_for(a) - @rump_for(b) <= @reach }
  }
  claim every leg: Leg { @raised == leg or @foothold(leg) == @plank(leg) }
  // However often a hoof is turned aside in the air, it comes down within reach of where it left.
  claim every leg: Leg { (@plank(leg) - @foothold(leg)).abs() <= @reach }
  // The other hoof of its pair is within that reach, so it always has somewhere to come down.
  claim every leg: Leg {
    @raised != leg or (@plank(other_of_pair(leg)) - @foothold(leg)).abs() <= @reach
  }

// A yak that stands square, with its hind hooves on the plank `rump`.
pub fn Stance.new(reach: Reach, rump: Int) -> Stance {
  shoulder = rump + reach + 1
  planks = [rump, shoulder, rump, shoulder]
  Stance { reach, planks, footholds: planks }
}

pub fn Stance.plank(self, leg: Leg) -> Int { @planks[Int(leg)] }

pub fn Stance.foothold(self, leg: Leg) -> Int { @footholds[Int(leg)] }

pub fn Stance.is_down(self, leg: Leg) -> Bool { @raised != leg }

pub fn Stance.stands_on(self, plank: Int) -> Bool {
  claim result == any leg: Leg { @raised != leg and @plank(leg) == plank }

  Leg.all.any(leg => @is_down(leg) and @plank(leg) == plank)
}

// How many planks lie from the hips to the shoulders.
pub fn Stance.length(self) -> Int { @reach + 1 }

pub fn Stance.front(self) -> Int { max(@plank(:near_fore), @plank(:far_fore)) }

pub fn Stance.back(self) -> Int { min(@plank(:near_hind), @plank(:far_hind)) }

// Where the rump would be if this leg stood straight.
pub fn Stance.rump_for(self, leg: Leg) -> Int {
  if leg.is_fore { @plank(leg) - @length() } else { @plank(leg) }
}

// Whether a leg can go to a plank while the other three stay down where they are.
pub fn Stance.can_reach(self, leg: Leg, plank: Int) -> Bool {
  here = @plank(leg)
  if plank < here - @reach or plank > here + @reach { return false }
  if (plank - @foothold(leg)).abs() > @reach { return false }
  rump = @rump_for(leg) + (plank - here)
  Leg.all.all(other => {
    other == leg or (@is_down(other) and (rump - @rump_for(other)).abs() <= @reach)
  })
}

// The leg that has been left furthest behind. Going forward it's always the next to move, since the
// other three never hold it back.
pub fn Stance.trailing_leg(self) -> Leg {
  claim is_trailing(self, result)
  claim if @raised is none {
    every plank: Int {
      if 0 < plank - @plank(result) <= @reach { leg_gets_to(self, result, plank) }
    }
  }

  Leg.all.min_by(leg => @rump_for(leg)) else panic("a yak has legs")
}

// The leg that's furthest ahead, which is the next to move going backward, for the same reason.
pub fn Stance.leading_leg(self) -> Leg {
  claim is_leading(self, result)
  claim if @raised is none {
    every plank: Int {
      if 0 < @plank(result) - plank <= @reach { leg_gets_to(self, result, plank) }
    }
  }

  Leg.all.max_by(leg => @rump_for(leg)) else panic("a yak has legs")
}

pub fn Stance.raise(edit self, leg: Leg, toward: Int) {
  proved require @can_reach(leg, toward)

  @planks[Int(leg)] = toward
  @raised = leg
}

pub fn Stance.put_down(edit self) {
  @footholds = @planks
  @raised = none
}

// A yak never treads on its own heels.
pub proof fn legs_never_cross(stance: Stance, fore: Leg, hind: Leg) {
  require fore.is_fore and not hind.is_fore
  claim stance.plank(hind) < stance.plank(fore)
}
