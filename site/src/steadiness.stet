// How a yak compares planks.

// Shake has a number for each plank of the bridge, where 0 is as steady as the ground.
pub data Shake { of_planks: List<Int> = [] }

// The boardwalks on the banks never move.
pub fn Shake.at(self, plank: Int) -> Int {
  claim result == if 0 <= plank < @of_planks.size { @of_planks[plank] } else { 0 }

  @of_planks.get(plank) else 0
}

// Of several planks that are equally steady, this picks the one nearest to `favorite`.
pub fn Shake.steadiest(self, planks: [Int], favorite: Int) -> Int? {
  claim (result is none) == planks.is_empty()
  claim if result is some(chosen) {
    planks.has(chosen) and every plank in planks { @at(chosen) <= @at(plank) }
  }

  claim if result is some(chosen) {
    every plank in planks {
      if @at(plank) == @at(chosen) { (chosen - favorite).abs() <= (plank - favorite).abs() }
    }
  }

  planks.min_by(plank => (@at(plank), (plank - favorite).abs()))
}

expect Shake { of_planks: [5, 1, 3] }.steadiest([0, 1, 2], 2) == 1
expect Shake { of_planks: [1, 1, 1] }.steadiest([0, 1, 2], 2) == 2
expect Shake { of_planks: [1, 1, 1] }.steadiest([2, 3], 2) == 3
