// The lab's own criteria for calling a fridge steady. They're made up, and follow no standard.

pub type BlockCount = Int where 2 <= it <= 5
pub type BlockHours = Int where 1 <= it <= 8
pub type BlockCycles = Int where 1 <= it <= 6
pub type TenthsOfPercent = Int where 1 <= it <= 100
pub type Drift = Int where 5 <= it <= 100
pub type RecoveryHours = Int where 1 <= it <= 6

pub data Criteria {
  // How many successive blocks have to agree.
  block_count: BlockCount = 3,
  // A block is the fewest whole cycles that meet both of these minimums.
  block_hours: BlockHours = 3,
  block_cycles: BlockCycles = 2,
  // How far the hungriest block's mean power may be above the thriftiest's.
  tolerance: TenthsOfPercent = 15,
  // How far apart the blocks' mean cabinet temperatures may be, in hundredths of a degree.
  drift: Drift = 20,
  // How long to wait after a defrost or a disturbance before a cycle can count.
  recovery_hours: RecoveryHours = 3,
}

pub fn Criteria.recovery(self) -> Size { @recovery_hours * 60 }

// The least time that a fridge with cycles of this length has to go between defrosts, to give a
// full set of blocks.
pub fn Criteria.minutes_needed(self, cycle_minutes: Int) -> Int {
  @recovery() + @block_count * max(@block_hours * 60, @block_cycles * cycle_minutes)
}

const hasty_criteria = Criteria {
  block_count: 2,
  block_hours: 1,
  block_cycles: 1,
  tolerance: 80,
  drift: 100,
  recovery_hours: 1,
}

pub table Preset | label: Str | criteria: Criteria {
  hasty          | "Hasty"    | hasty_criteria
  usual          | "Usual"    | Criteria {}
  fussy          | "Fussy"    | Criteria { block_hours: 4, block_cycles: 3, tolerance: 6, drift: 5 }
}
