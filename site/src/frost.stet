// Whether a defrost may be clearing frost that an upset left, which mustn't be charged to the
// fridge.
import ./cycles { is_heated_between }
import ./reading { Reading }
import ./standing { Standing }

// How many minutes of open door are let pass between one defrost and the next.
pub const door_allowance = 15

// There was a power cut in this minute or the one before it.
spec fn is_cut_around(readings: [Reading], minute: Int) -> Bool {
  0 < minute < readings.size
    and (readings[minute - 1].shows(:power_cut) or readings[minute].shows(:power_cut))
}

// Between the heater's last minute, or else the test's start, and minute `from`, the door was open
// for too long. Or there was no power in that last minute or just after it, so the heater was cut
// short.
pub spec fn follows_an_upsets_frost(readings: [Reading], from: Int) -> Bool {
  from < readings.size and any since in 0..from + 1 {
    (since == 0 or readings[since - 1].is_heated())
      and not is_heated_between(readings, since, from)
      and (readings[since..from].count(reading => reading.is_door_open) > 15
        or is_cut_around(readings, since))
  }
}

// The same rule, with each missing minute taken for both an open door and no power.
pub spec fn may_follow_frost(readings: [Reading], from: Int) -> Bool {
  from < readings.size and any since in 0..from + 1 {
    (since == 0 or readings[since - 1].is_heated())
      and not is_heated_between(readings, since, from)
      and (readings[since..from].count(reading => reading.is_door_open or reading.is_missing) > 15
        or (since > 0 and (is_cut_around(readings, since) or readings[since].is_missing)))
  }
}

// The rule on frost fails only through missing minutes.
pub spec fn follows_a_gap(readings: [Reading], from: Int) -> Bool {
  may_follow_frost(readings, from) and not follows_an_upsets_frost(readings, from)
}

// How a defrost stands if it fails the rule on frost.
pub fn frost_before(readings: [Reading], from: Size) -> Standing? {
  require from < readings.size
  claim result is none | some(:frosted | :after_gap)
  claim (result == :frosted) == follows_an_upsets_frost(readings, from)
  claim (result == :after_gap) == follows_a_gap(readings, from)

  since = (readings[..from].find_last_where(reading => reading.is_heated()) else -1) + 1
  between = readings[since..from]
  if between.count(reading => reading.is_door_open) > door_allowance
      or (since > 0
        and (readings[since - 1].shows(:power_cut) or readings[since].shows(:power_cut))) {
    return :frosted
  }

  if between.count(reading => reading.is_door_open or reading.is_missing) > door_allowance
      or (since > 0 and readings[since].is_missing) {
    return :after_gap
  }

  none
}
