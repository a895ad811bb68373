// How a defrost stands before its cycles are over, for the badge and the check.
part of defrosts

// The heater last ran in the cycle that begins at `from`, which needn't have ended, and the fridge
// hasn't recovered by any start since.
spec fn is_under_way(readings: [Reading], from: Int, criteria: Criteria) -> Bool {
  is_start(readings, from)
    and is_heated_between(readings, from, readings.size)
    and every minute in from + 1..readings.size {
      if is_start(readings, minute) {
        not is_heated_between(readings, minute, readings.size)
          and not is_calm_between(readings, max(0, minute - criteria.recovery_hours * 60), minute)
      }
    }
}

// A defrost is under way, and lacks nothing but the rest of its recovery, which settles its cost.
pub spec fn could_still_count(
  readings: [Reading],
  from: Int,
  steady: Stretch?,
  criteria: Criteria,
) -> Bool {
  is_under_way(readings, from, criteria)
    and is_undisturbed_between(readings, from, readings.size)
    and not follows_an_upsets_frost(readings, from)
    and not follows_a_gap(readings, from)
    and was_steady_at(readings, from, steady, criteria)
}

// How the latest defrost stands, going by every reading so far. `found` has only those up to the
// last start of the compressor, which may be hours ago.
pub fn latest_standing(
  readings: [Reading],
  cycles: [Cycle],
  found: [Defrost],
  steady: Stretch?,
  criteria: Criteria,
) -> Standing? {
  proved require are_cycles_of(readings, cycles, criteria.recovery())
  proved require are_defrosts_of(readings, cycles, found, steady, criteria)
  claim if steady is not none {
    (result == :recovering)
      == any from in 0..readings.size { could_still_count(readings, from, steady, criteria) }
  }

  // The reason is true of the one that's under way, or else it's that of the last to have ended.
  claim every from in 0..readings.size {
    if is_under_way(readings, from, criteria) {
      match result {
        some(:spoiled) => not is_undisturbed_between(readings, from, readings.size)
        some(:frosted) => follows_an_upsets_frost(readings, from)
        some(:after_gap) => follows_a_gap(readings, from)
        some(:unsettled) =>
          steady is not none and not was_steady_at(readings, from, steady, criteria)
        else => result == :recovering
      }
    }
  }

  claim if every from in 0..readings.size { not is_under_way(readings, from, criteria) } {
    result == found.last()?.standing
  }

  // There's none just while the heater hasn't run since the compressor first started.
  claim (result is none) == every start in 0..readings.size {
    if is_start(readings, start) { not is_heated_between(readings, start, readings.size) }
  }

  prove every start in 0..readings.size {
    if is_start(readings, start) and is_heated_between(readings, start, readings.size) {
      found.size > 0 or any from in 0..readings.size { is_under_way(readings, from, criteria) }
    }
  } by {
    misses_no_heater(readings, cycles, start, criteria)
  }

  from = start_of_one_under_way(readings, criteria) else return found.last()?.standing
  if is_disturbed(readings, from, readings.size) { return :spoiled }
  if frost_before(readings, from) is some(standing) { return standing }
  lead_in = lead_in_to(readings, cycles, from, criteria)
  if steady is some(level) and not is_close_to(level, lead_in, criteria) { return :unsettled }
  :recovering
}

// Where the cycle of the defrost that's under way begins.
fn start_of_one_under_way(readings: [Reading], criteria: Criteria) -> Size? {
  claim if result is some(from) { is_under_way(readings, from, criteria) }
  claim every from in 0..readings.size {
    if is_under_way(readings, from, criteria) { result == from }
  }

  heated = try readings.find_last_where(reading => reading.is_heated())
  for minute in heated..readings.size {
    if is_start(readings, minute) and has_recovered(readings, minute, criteria.recovery()) {
      return none
    }
  }

  end = minutes_to_last_start(readings[..heated])
  if end > 0 { end - 1 } else { none }
}
