// Finds each defrost, and decides whether it shows what a defrost really costs.
import ./blocks { Block, block_before, is_block_of }
import ./criteria { Criteria }
import ./cycles {
  Cycle, are_cycles_of, count_before, has_recovered, is_calm_between, is_cycle_of,
  is_heated_between, is_start, is_undisturbed_between, minutes_to_last_start,
}
import ./frost { follows_a_gap, follows_an_upsets_frost, frost_before }
import ./reading { Reading }
import ./standing { Standing }
import ./stretch { Stretch, is_stretch_of, measure }

part proofs/defrosts

// Its stretch is the cycle in which the heater ran, and the cycles that the recovery took. Its
// lead-in is the block that ends where it begins, which is compared with the steady power.
pub data Defrost { stretch: Stretch, lead_in: Block?, standing: Standing }

// The energy that it took beyond what steady running would have, in watt-hours.
pub fn Defrost.cost(self, steady: Stretch) -> F64 {
  @stretch.watt_hours() - steady.watts() * F64(@stretch.measured_minutes) / 60.0
}

// The stretch is whole cycles. The heater ran in the first, and the fridge hadn't recovered by the
// start of any of the others.
spec fn begins_with_a_defrost(readings: [Reading], stretch: Stretch, criteria: Criteria) -> Bool {
  (from, to) = (stretch.from, stretch.to)
  is_start(readings, from)
    and is_start(readings, to)
    and is_stretch_of(readings, stretch)
    and is_heated_between(readings, from, to)
    and every minute in from + 1..to {
      if is_start(readings, minute) {
        is_heated_between(readings, from, minute)
          and not is_calm_between(readings, max(0, minute - criteria.recovery_hours * 60), minute)
      }
    }
}

// By the end of the stretch, the heater has been off for the recovery time.
spec fn ends_recovered(readings: [Reading], stretch: Stretch, criteria: Criteria) -> Bool {
  is_calm_between(readings, max(0, stretch.to - criteria.recovery_hours * 60), stretch.to)
}

// The stretch goes on until the fridge has recovered, or else as far as the cycles go.
spec fn is_followed_through(readings: [Reading], stretch: Stretch, criteria: Criteria) -> Bool {
  ends_recovered(readings, stretch, criteria)
    or every minute in stretch.to + 1..readings.size { not is_start(readings, minute) }
}

// The stretch has no second defrost and no disturbance, even in the minute that closes it.
spec fn is_left_alone(readings: [Reading], stretch: Stretch) -> Bool {
  (from, to) = (stretch.from, stretch.to)
  is_undisturbed_between(readings, from, to + 1) and every minute in from + 1..to {
    if is_start(readings, minute) { not is_heated_between(readings, minute, to) }
  }
}

spec fn is_whole_defrost(readings: [Reading], stretch: Stretch, criteria: Criteria) -> Bool {
  is_left_alone(readings, stretch) and ends_recovered(readings, stretch, criteria)
}

spec fn are_within_twice_the_tolerance(a: Stretch, b: Stretch, criteria: Criteria) -> Bool {
  limit = 1000 + 2 * criteria.tolerance
  a.energy * b.measured_minutes * 1000 <= b.energy * a.measured_minutes * limit
    and b.energy * a.measured_minutes * 1000 <= a.energy * b.measured_minutes * limit
}

// It's the one block that ends at this minute, or none if there's no such block.
spec fn is_lead_in(readings: [Reading], lead_in: Block?, minute: Int, criteria: Criteria) -> Bool {
  (if lead_in is some(it) {
    is_block_of(readings, it, criteria) and it.stretch.to == minute
  })
    and every block: Block {
      if is_block_of(readings, block, criteria) and block.stretch.to == minute { lead_in == block }
    }
}

// A block ends at this minute, and its mean power is close to the steady measurement's.
spec fn was_steady_at(
  readings: [Reading],
  minute: Int,
  steady: Stretch?,
  criteria: Criteria,
) -> Bool {
  steady is some(level) and any lead_in: Block {
    is_block_of(readings, lead_in, criteria)
      and lead_in.stretch.to == minute
      and are_within_twice_the_tolerance(lead_in.stretch, level, criteria)
  }
}

// It took more energy than the steady power would have in as many minutes.
spec fn has_a_cost(stretch: Stretch, steady: Stretch?) -> Bool {
  steady is some(level)
    and stretch.energy * level.measured_minutes > level.energy * stretch.measured_minutes
}

// A defrost counts if it's whole, can't be clearing an upset's frost, followed steady running and
// cost something, and never otherwise. If it doesn't count, the reason that's given is true.
pub spec fn is_defrost_of(
  readings: [Reading],
  defrost: Defrost,
  steady: Stretch?,
  criteria: Criteria,
) -> Bool {
  begins_with_a_defrost(readings, defrost.stretch, criteria)
    and is_followed_through(readings, defrost.stretch, criteria)
    and is_lead_in(readings, defrost.lead_in, defrost.stretch.from, criteria)
    and (defrost.standing == :counted)
      == (is_whole_defrost(readings, defrost.stretch, criteria)
        and not follows_an_upsets_frost(readings, defrost.stretch.from)
        and not follows_a_gap(readings, defrost.stretch.from)
        and was_steady_at(readings, defrost.stretch.from, steady, criteria)
        and has_a_cost(defrost.stretch, steady))
    and has_a_true_reason(readings, defrost, steady, criteria)
    and has_the_first_reason(readings, defrost, criteria)
}

spec fn has_a_true_reason(
  readings: [Reading],
  defrost: Defrost,
  steady: Stretch?,
  criteria: Criteria,
) -> Bool {
  match defrost.standing {
    :recovering => not ends_recovered(readings, defrost.stretch, criteria)
    :spoiled => not is_left_alone(readings, defrost.stretch)
    :frosted => follows_an_upsets_frost(readings, defrost.stretch.from)
    :after_gap => follows_a_gap(readings, defrost.stretch.from)
    :uncompared => steady is none
    :unsettled =>
      steady is not none and not was_steady_at(readings, defrost.stretch.from, steady, criteria)
    // This reason comes after all the others.
    :costless => was_steady_at(readings, defrost.stretch.from, steady, criteria)
      and not has_a_cost(defrost.stretch, steady)
    :counted => true
  }
}

// The reasons that hold whatever the steady power is, in the order that they're given.
spec fn first_reason(readings: [Reading], stretch: Stretch, criteria: Criteria) -> Standing? {
  if not is_left_alone(readings, stretch) { return :spoiled }
  if follows_an_upsets_frost(readings, stretch.from) { return :frosted }
  if follows_a_gap(readings, stretch.from) { return :after_gap }
  if not ends_recovered(readings, stretch, criteria) { return :recovering }
  none
}

spec fn has_the_first_reason(readings: [Reading], defrost: Defrost, criteria: Criteria) -> Bool {
  match first_reason(readings, defrost.stretch, criteria) {
    some(reason) => defrost.standing == reason
    none => defrost.standing.depends_on_the_steady_power()
  }
}

// There's just one for each cycle in which the heater ran.
pub spec fn are_defrosts_of(
  readings: [Reading],
  cycles: [Cycle],
  found: [Defrost],
  steady: Stretch?,
  criteria: Criteria,
) -> Bool {
  (every defrost in found { is_defrost_of(readings, defrost, steady, criteria) })
    and (every i in 1..found.size { found[i - 1].stretch.from < found[i].stretch.from })
    and every cycle in cycles {
      if is_heated_between(readings, cycle.from, cycle.to) {
        any defrost in found { defrost.stretch.from == cycle.from }
      }
    }
}

// The heater last ran in the cycle that begins at `from`, which needn't have ended, and the fridge
// hasn't recovered by any start since.
spec fn is_under_way(readings: [Reading], from: Int, criteria: Criteria) -> Bool {
  is_start(readings, from)
    and is_heated_between(readings, from, readings.size)
    and every minute in from + 1..readings.size {
      if is_start(readings, minute) {
        not is_heated_between(readings, minute, readings.size)
          and not is_calm_between(readings, max(0, minute - criteria.recovery_hours * 60), minute)
      }
    }
}

// A defrost is under way, and lacks nothing but the rest of its recovery, which settles its cost.
pub spec fn could_still_count(
  readings: [Reading],
  from: Int,
  steady: Stretch?,
  criteria: Criteria,
) -> Bool {
  is_under_way(readings, from, criteria)
    and is_undisturbed_between(readings, from, readings.size)
    and not follows_an_upsets_frost(readings, from)
    and not follows_a_gap(readings, from)
    and was_steady_at(readings, from, steady, criteria)
}

pub fn find(
  readings: [Reading],
  cycles: [Cycle],
  steady: Stretch?,
  criteria: Criteria,
) -> List<Defrost> {
  proved require are_cycles_of(readings, cycles, criteria.recovery())
  claim are_defrosts_of(readings, cycles, result, steady, criteria)

  var found = List<Defrost>()
  for index, cycle in cycles {
    // What has been found is complete for the cycles so far.
    invariant are_defrosts_of(readings, cycles[..index], found, steady, criteria)
    invariant found.size <= index
    invariant every defrost in found { defrost.stretch.from < cycles[index - 1].to }

    if cycle.kind == :clean or not has_heater(readings, cycle.from, cycle.to) { continue }
    found.push(defrost_in(readings, cycles, index, steady, criteria))
  }

  found
}

// Brings the defrosts up to date, now that the last reading has closed the last cycle.
pub fn add_a_cycle(
  edit found: List<Defrost>,
  was_steady: ProofOnly<Stretch?>,
  readings: [Reading],
  cycles: [Cycle],
  steady: Stretch?,
  criteria: Criteria,
) {
  spec earlier = readings[..readings.size - 1]
  proved require are_cycles_of(readings, cycles, criteria.recovery())
  proved require cycles.last()?.to == readings.size - 1
  proved require are_defrosts_of(earlier, cycles[..cycles.size - 1], found, was_steady, criteria)
  claim are_defrosts_of(readings, cycles, found, steady, criteria)

  newest = cycles[cycles.size - 1]
  added = measure(readings, newest.from, newest.to)
  had_recovered = has_recovered(readings, newest.from, criteria.recovery())
  spec were = found
  for at in 0..found.size {
    invariant every i in 0..found.size { found[i].stretch.from == were[i].stretch.from }
    invariant every i in at..found.size { found[i] == were[i] }
    invariant every i in 0..at { is_defrost_of(readings, found[i], steady, criteria) }

    proof carries_over(readings, newest, found[at], was_steady, criteria)
    (stretch, standing) = (found[at].stretch, found[at].standing)
    if had_recovered or stretch.to < newest.from {
      // Its recovery was over already, so only the steady power can have changed.
      if standing.depends_on_the_steady_power() {
        found[at].standing = standing_if_whole(stretch, found[at].lead_in, steady, criteria)
      }

      proof is_settled_by_the_level(readings, were[at], found[at], steady, criteria)
    } else if standing == :spoiled {
      // Thousands of these can be under way at once, if the heater never stays off for long.
      found[at].stretch = stretch.joined(added)
      proof stays_spoiled(readings, newest, were[at], found[at], steady, criteria)
    } else {
      proof has_its_cycle(readings, cycles, stretch, criteria)
      index = cycles.find_where(cycle => cycle.from == stretch.from)
        else panic("a defrost begins with a cycle")
      found[at] = defrost_in(readings, cycles, index, steady, criteria)
    }
  }

  prove every it in were { it.stretch.from < newest.from }

  prove are_defrosts_of(readings, cycles[..cycles.size - 1], found, steady, criteria)
  if has_heater(readings, newest.from, newest.to) {
    found.push(defrost_in(readings, cycles, cycles.size - 1, steady, criteria))
  }
}

fn defrost_in(
  readings: [Reading],
  cycles: [Cycle],
  index: Size,
  steady: Stretch?,
  criteria: Criteria,
) -> Defrost {
  require index < cycles.size
  proved require are_cycles_of(readings, cycles, criteria.recovery())
  proved require has_heater(readings, cycles[index].from, cycles[index].to)
  claim result.stretch.from == cycles[index].from
  claim is_defrost_of(readings, result, steady, criteria)

  lead_in = lead_in_to(readings, cycles, cycles[index].from, criteria)
  follow(readings, cycles, index, lead_in, steady, criteria)
}

fn standing_if_whole(
  stretch: Stretch,
  lead_in: Block?,
  steady: Stretch?,
  criteria: Criteria,
) -> Standing {
  match steady {
    none => :uncompared
    some(level) if not is_close_to(level, lead_in, criteria) => :unsettled
    some(level) if stretch.is_power_within(level, 0) => :costless
    some(_) => :counted
  }
}

// How the latest defrost stands, going by every reading so far. `found` has only those up to the
// last start of the compressor, which may be hours ago.
pub fn latest_standing(
  readings: [Reading],
  cycles: [Cycle],
  found: [Defrost],
  steady: Stretch?,
  criteria: Criteria,
) -> Standing? {
  proved require are_cycles_of(readings, cycles, criteria.recovery())
  proved require are_defrosts_of(readings, cycles, found, steady, criteria)
  claim if steady is not none {
    (result == :recovering)
      == any from in 0..readings.size { could_still_count(readings, from, steady, criteria) }
  }

  // The reason is true of the one that's under way, or else it's that of the last to have ended.
  claim every from in 0..readings.size {
    if is_under_way(readings, from, criteria) {
      match result {
        some(:spoiled) => not is_undisturbed_between(readings, from, readings.size)
        some(:frosted) => follows_an_upsets_frost(readings, from)
        some(:after_gap) => follows_a_gap(readings, from)
        some(:unsettled) =>
          steady is not none and not was_steady_at(readings, from, steady, criteria)
        else => result == :recovering
      }
    }
  }

  claim if every from in 0..readings.size { not is_under_way(readings, from, criteria) } {
    result == found.last()?.standing
  }

  // There's none just while the heater hasn't run since the compressor first started.
  claim (result is none) == every start in 0..readings.size {
    if is_start(readings, start) { not is_heated_between(readings, start, readings.size) }
  }

  prove every start in 0..readings.size {
    if is_start(readings, start) and is_heated_between(readings, start, readings.size) {
      found.size > 0 or any from in 0..readings.size { is_under_way(readings, from, criteria) }
    }
  } by {
    misses_no_heater(readings, cycles, start, criteria)
  }

  from = start_of_one_under_way(readings, criteria) else return found.last()?.standing
  if is_disturbed(readings, from, readings.size) { return :spoiled }
  if frost_before(readings, from) is some(standing) { return standing }
  lead_in = lead_in_to(readings, cycles, from, criteria)
  if steady is some(level) and not is_close_to(level, lead_in, criteria) { return :unsettled }
  :recovering
}

// Where the cycle of the defrost that's under way begins.
fn start_of_one_under_way(readings: [Reading], criteria: Criteria) -> Size? {
  claim if result is some(from) { is_under_way(readings, from, criteria) }
  claim every from in 0..readings.size {
    if is_under_way(readings, from, criteria) { result == from }
  }

  heated = try readings.find_last_where(reading => reading.is_heated())
  for minute in heated..readings.size {
    if is_start(readings, minute) and has_recovered(readings, minute, criteria.recovery()) {
      return none
    }
  }

  end = minutes_to_last_start(readings[..heated])
  if end > 0 { end - 1 } else { none }
}

// The block that ends at this start of the compressor.
fn lead_in_to(readings: [Reading], cycles: [Cycle], start: Size, criteria: Criteria) -> Block? {
  proved require are_cycles_of(readings, cycles, criteria.recovery()) and is_start(readings, start)
  claim is_lead_in(readings, result, start, criteria)

  end = cycles.find_where(cycle => cycle.to > start) else cycles.size
  block_before(readings, cycles, end, criteria)
}

fn is_close_to(level: Stretch, lead_in: Block?, criteria: Criteria) -> Bool {
  claim result
    == (lead_in is some(it) and are_within_twice_the_tolerance(it.stretch, level, criteria))

  block = lead_in else return false
  block.stretch.is_power_within(level, 2 * criteria.tolerance)
    and level.is_power_within(block.stretch, 2 * criteria.tolerance)
}

// Follows the defrost in `cycles[index]` to the end of its recovery, or as far as the cycles go.
fn follow(
  readings: [Reading],
  cycles: [Cycle],
  index: Size,
  lead_in: Block?,
  steady: Stretch?,
  criteria: Criteria,
) -> Defrost {
  require index < cycles.size
  proved require are_cycles_of(readings, cycles, criteria.recovery())
  proved require has_heater(readings, cycles[index].from, cycles[index].to)
  claim result.stretch.from == cycles[index].from and result.lead_in == lead_in
  claim begins_with_a_defrost(readings, result.stretch, criteria)
  claim is_followed_through(readings, result.stretch, criteria)
  claim result.standing
    == (first_reason(readings, result.stretch, criteria)
      else standing_if_whole(result.stretch, lead_in, steady, criteria))

  first = cycles[index]
  var last = index
  while last + 1 < cycles.size
      and not has_recovered(readings, cycles[last].to, criteria.recovery()) {
    last += 1
  }

  to = cycles[last].to
  stretch = measure(readings, first.from, to)
  if is_disturbed(readings, first.from, to + 1) or has_heater(readings, first.to, to) {
    return Defrost { stretch, lead_in, standing: :spoiled }
  }

  if frost_before(readings, first.from) is some(standing) {
    return Defrost { stretch, lead_in, standing }
  }

  if not has_recovered(readings, to, criteria.recovery()) {
    return Defrost { stretch, lead_in, standing: :recovering }
  }

  Defrost { stretch, lead_in, standing: standing_if_whole(stretch, lead_in, steady, criteria) }
}

fn has_heater(readings: [Reading], from: Size, to: Size) -> Bool {
  require from <= to <= readings.size
  claim result == is_heated_between(readings, from, to)

  readings[from..to].any(reading => reading.is_heated())
}

fn is_disturbed(readings: [Reading], from: Size, to: Size) -> Bool {
  require from <= to <= readings.size
  claim result == any minute in from..to { readings[minute].is_disturbed() }

  readings[from..to].any(reading => reading.is_disturbed())
}
