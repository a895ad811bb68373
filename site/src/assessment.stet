// All that the console makes of a trace, and the yearly figure that follows from it.
import ./blocks { Block, are_blocks_of, are_in_agreement, is_best_set }
import ./criteria { Criteria }
import ./cycles { Cycle, are_cycles_of, is_start, minutes_to_last_start }
import ./defrosts { Defrost, are_defrosts_of }
import ./frost
import ./reading { Reading, is_powered }
import ./stretch { Stretch, is_stretch_of, longest_trace, measure }

part proofs/assessment

pub data Assessment {
  cycles: List<Cycle> = [],
  blocks: List<Block> = [],
  // The blocks taken together, which is the steady measurement.
  steady: Stretch? = none,
  defrosts: List<Defrost> = [],
}

pub spec fn is_assessment_of(readings: [Reading], found: Assessment, criteria: Criteria) -> Bool {
  are_cycles_of(readings, found.cycles, criteria.recovery_hours * 60)
    and are_blocks_of(readings, found.blocks, criteria)
    and is_best_set(readings, found.blocks, criteria)
    and are_defrosts_of(readings, found.cycles, found.defrosts, found.steady, criteria)
    and match found.steady {
      none => found.blocks.is_empty()
      some(steady) => found.blocks.size == criteria.block_count
        and steady.from == found.blocks[0].stretch.from
        and steady.to == found.blocks[found.blocks.size - 1].stretch.to
        and is_stretch_of(readings, steady)
    }
}

// Going back from this minute for as long as the heater was off, the door is never found open or
// unwatched for more than 15 minutes in all, and the heater is never found to have stopped without
// power in every row of its last minute and the next.
pub spec fn has_only_its_own_frost(readings: [Reading], minute: Int) -> Bool {
  minute < readings.size and every since in 0..minute + 1 {
    if every between in since..minute { not readings[between].is_heated() } {
      readings[since..minute].count(reading => reading.is_door_open or reading.is_missing) <= 15
        and if since > 0 and readings[since - 1].is_heated() {
          is_powered(readings[since - 1]) and is_powered(readings[since])
        }
    }
  }
}

spec fn has_no_gap(readings: [Reading], stretch: Stretch) -> Bool {
  0 < stretch.from
    and stretch.to < readings.size
    and every minute in stretch.from - 1..=stretch.to { not readings[minute].is_missing }
}

pub fn assess(readings: [Reading], criteria: Criteria) -> Assessment {
  require readings.size <= longest_trace
  claim never panics
  claim terminates
  claim is_assessment_of(readings, result, criteria)

  // The brief's first rule, in terms of the raw readings and with none of the console's helpers.
  // It takes in the closing minute, so that an open door can't have cut the last cycle short.
  claim if result.steady is some(steady) {
    (every minute in steady.from..=steady.to {
      not readings[minute].is_door_open
        and readings[minute].power < 2000
        and if readings[minute].extremes.highest_power is some(highest) { highest < 2000 }
    })
      and every edge in [steady.from, steady.to] {
        readings[edge - 1].power < 250 <= readings[edge].power
      }
  }

  claim if result.steady is some(steady) {
    every minute in steady.from..=steady.to { readings[minute].is_calm() }
  }

  // Nothing that goes into a figure has a missing minute in it, or at either of its edges.
  claim every block in result.blocks { has_no_gap(readings, block.stretch) }
  claim if result.steady is some(steady) { has_no_gap(readings, steady) }
  claim every it in result.defrosts {
    if it.standing == :counted {
      has_no_gap(readings, it.stretch)
        and it.lead_in is some(block)
        and has_no_gap(readings, block.stretch)
    }
  }

  // No minute is charged both as steady use and to a defrost.
  claim if result.steady is some(steady) {
    every it in result.defrosts { it.stretch.to <= steady.from or steady.to <= it.stretch.from }
  }

  // No defrost takes anything off the steady use, since each that counts has a higher mean power.
  claim every it in result.defrosts {
    if it.standing == :counted {
      result.steady is some(steady)
        and it.stretch.energy * steady.measured_minutes
          > steady.energy * it.stretch.measured_minutes
    }
  }

  // An upset's frost isn't charged to the fridge. Only counted defrosts go into a figure or finish
  // a test.
  claim every it in result.defrosts {
    if it.standing == :counted { has_only_its_own_frost(readings, it.stretch.from) }
  }

  // What follows the last start is part of no whole cycle, so it's kept out of sight.
  end = minutes_to_last_start(readings)
  found = assess_cycles(readings[..end], criteria)
  proof holds_with_the_tail(readings, end, found, criteria)
  proof is_calm_while_steady(readings, found, criteria)
  proof keeps_defrosts_apart(readings, found, criteria)
  prove every it in found.defrosts {
    if it.standing == :counted {
      has_no_gap(readings, it.stretch)
        and it.lead_in is some(block)
        and has_no_gap(readings, block.stretch)
    }
  } by {
    counts_without_a_gap(readings, it, found.steady, criteria)
  }

  prove every it in found.defrosts {
    if it.standing == :counted { has_only_its_own_frost(readings, it.stretch.from) }
  } by {
    looks_far_enough_back(readings, it.stretch.from)
  }

  found
}

fn assess_cycles(readings: [Reading], criteria: Criteria) -> Assessment {
  require readings.size <= longest_trace
  claim is_assessment_of(readings, result, criteria)

  found = cycles.split(readings, criteria.recovery())
  best = blocks.best_set(readings, found, criteria)
  steady = span_of(readings, best)
  Assessment {
    cycles: found,
    blocks: best,
    steady,
    defrosts: defrosts.find(readings, found, steady, criteria),
  }
}

// Takes in the last reading, which is a start of the compressor. A log can have thousands of
// starts, and assessing it afresh at each would take minutes.
pub fn Assessment.add_a_start(edit self, readings: [Reading], criteria: Criteria) {
  require readings.size <= longest_trace
  proved require is_start(readings, readings.size - 1)
  proved require self == assess(readings[..readings.size - 1], criteria)
  claim self == assess(readings, criteria)

  if @cycles.is_empty() {
    self = assess(readings, criteria)
    return
  }

  spec was_steady = @steady
  cycles.add_newest(edit @cycles, readings, criteria.recovery())
  @blocks = blocks.best_set_after(@blocks, readings, @cycles, criteria)
  @steady = span_of(readings, @blocks)
  defrosts.add_a_cycle(edit @defrosts, proof_only(was_steady), readings, @cycles, @steady, criteria)
  proof is_the_only_one(readings, self, assess(readings, criteria), criteria)
}

fn span_of(readings: [Reading], set: [Block]) -> Stretch? {
  require set.is_empty() or set[0].stretch.from < set[set.size - 1].stretch.to <= readings.size

  first = try set.first()
  measure(readings, first.stretch.from, set[set.size - 1].stretch.to)
}

pub fn Assessment.counted_defrosts(self) -> List<Defrost> {
  claim result == @defrosts.filter(it => it.standing == :counted)
  claim result.is_empty() == every it in @defrosts { it.standing != :counted }

  @defrosts.filter(defrost => defrost.standing == :counted)
}

pub fn Assessment.is_complete(self, criteria: Criteria) -> Bool {
  claim result
    == (are_in_agreement(@blocks, criteria) and any it in @defrosts { it.standing == :counted })

  blocks.agree(@blocks, criteria) and @defrosts.any(defrost => defrost.standing == :counted)
}

// A yearly figure in its two parts. A test only sees a defrost or two, which says little about how
// often they come, so `defrost_hours` is the average interval that the maker declares.
pub data Estimate { steady_watts: F64, defrost_cost: F64?, defrost_hours: F64 }

// The method's formula, written out with none of the console's helpers.
spec fn kwh_from(steady: Stretch, counted: [Defrost], defrost_hours: F64) -> F64 {
  watts = F64(steady.energy) / F64(steady.measured_minutes) / 10.0
  cost = if counted.is_empty() { 0.0 } else { extra_watt_hours(counted, watts) / F64(counted.size) }
  watts * 24.0 * 365.0 / 1000.0 + cost / defrost_hours * 24.0 * 365.0 / 1000.0
}

spec fn extra_watt_hours(counted: [Defrost], watts: F64) -> F64 {
  last = counted.last()?.stretch else return 0.0
  extra_watt_hours(counted[..counted.size - 1], watts)
    + (F64(last.energy) / 600.0 - watts * F64(last.measured_minutes) / 60.0)
}

// This is a loop because the prover doesn't follow `sum` over floats.
fn total_cost(counted: [Defrost], steady: Stretch) -> F64 {
  claim identical(result, extra_watt_hours(counted, steady.watts()))

  var total = 0.0
  for defrost in counted { total += defrost.cost(steady) }

  total
}

pub fn Assessment.estimate(self, defrost_hours: F64) -> Estimate? {
  claim (result is none) == (@steady is none)

  // The figure comes from the steady measurement and the defrosts that counted, and nothing else.
  claim if result is some(estimate) and @steady is some(steady) {
    identical(
      estimate.kwh(),
      kwh_from(steady, @defrosts.filter(it => it.standing == :counted), defrost_hours),
    )
  }

  steady = try @steady
  counted = @counted_defrosts()
  defrost_cost: F64? = if counted.is_empty() {
    none
  } else {
    total_cost(counted, steady) / F64(counted.size)
  }

  Estimate { steady_watts: steady.watts(), defrost_cost, defrost_hours }
}

pub fn yearly_kwh(watts: F64) -> F64 { watts * 24.0 * 365.0 / 1000.0 }

pub fn Estimate.steady_kwh(self) -> F64 { yearly_kwh(@steady_watts) }
pub fn Estimate.defrost_kwh(self) -> F64 { yearly_kwh((@defrost_cost else 0.0) / @defrost_hours) }
pub fn Estimate.kwh(self) -> F64 { @steady_kwh() + @defrost_kwh() }
