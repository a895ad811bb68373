// Finds each defrost, and decides whether it shows what a defrost really costs.
import ./blocks { block_before }
import ./criteria { Criteria }
import ./cycles { Cycle, are_cycles_of, has_recovered, is_calm_between, is_start }
import ./reading { Reading }
import ./stretch { Stretch, is_stretch_of, measure }

// A defrost is `spoiled` if something else happened before the fridge had recovered from it, and
// `unsettled` if the fridge wasn't running at its steady power just before it. Either would be
// charged to the heater by mistake.
pub type Standing = recovering | spoiled | unsettled | counted

// Its stretch is the cycle in which the heater ran, and the cycles that the recovery took.
pub data Defrost { stretch: Stretch, standing: Standing }

// The energy that it took beyond what steady running would have, in watt-hours.
pub fn Defrost.cost(self, steady: Stretch) -> F64 {
  @stretch.watt_hours() - steady.watts() * F64(@stretch.minutes()) / 60.0
}

// The stretch is whole cycles with a heater in them and no disturbance, even in the minute that
// closes it, and it goes on until the heater has been off for the recovery time.
pub spec fn is_whole_defrost(readings: [Reading], stretch: Stretch, criteria: Criteria) -> Bool {
  (from, to) = (stretch.from, stretch.to)
  is_start(readings, from)
    and is_start(readings, to)
    and is_stretch_of(readings, stretch)
    and (any minute in from..to { readings[minute].load() == :heater })
    and (every minute in from..=to { readings[minute].disturbance() is none })
    and is_calm_between(readings, max(0, to - criteria.recovery_hours * 60), to)
}

pub spec fn are_defrosts_of(readings: [Reading], found: [Defrost], criteria: Criteria) -> Bool {
  every defrost in found {
    if defrost.standing == :counted { is_whole_defrost(readings, defrost.stretch, criteria) }
  }
}

pub fn find(
  readings: [Reading],
  cycles: [Cycle],
  steady: Stretch?,
  criteria: Criteria,
) -> List<Defrost> {
  proved require are_cycles_of(readings, cycles, criteria.recovery())
  claim are_defrosts_of(readings, result, criteria)

  var found = List<Defrost>()
  for index, cycle in cycles {
    if cycle.kind == :clean or not has_heater(readings, cycle.from, cycle.to) { continue }
    was_settled = steady is some(level) and was_at(level, readings, cycles, index, criteria)
    found.push(follow(readings, cycles, index, was_settled, criteria))
  }

  found
}

// Whether the block that ends where `cycles[index]` begins is within twice the tolerance of
// `level`.
fn was_at(
  level: Stretch,
  readings: [Reading],
  cycles: [Cycle],
  index: Size,
  criteria: Criteria,
) -> Bool {
  require index < cycles.size
  proved require are_cycles_of(readings, cycles, criteria.recovery())

  lead_in = block_before(readings, cycles, index, criteria) else return false
  lead_in.stretch.is_power_within(level, 2 * criteria.tolerance)
    and level.is_power_within(lead_in.stretch, 2 * criteria.tolerance)
}

// Follows the defrost in `cycles[index]` to the end of its recovery, or as far as the cycles go.
fn follow(
  readings: [Reading],
  cycles: [Cycle],
  index: Size,
  was_settled: Bool,
  criteria: Criteria,
) -> Defrost {
  require index < cycles.size
  proved require are_cycles_of(readings, cycles, criteria.recovery())
  proved require has_heater(readings, cycles[index].from, cycles[index].to)
  claim if result.standing == :counted { is_whole_defrost(readings, result.stretch, criteria) }

  first = cycles[index]
  var last = index
  while last + 1 < cycles.size
      and not has_recovered(readings, cycles[last].to, criteria.recovery()) {
    last += 1
  }

  to = cycles[last].to
  stretch = measure(readings, first.from, to)
  if is_disturbed(readings, first.from, to + 1) or has_heater(readings, first.to, to) {
    return Defrost { stretch, standing: :spoiled }
  }

  if not has_recovered(readings, to, criteria.recovery()) {
    return Defrost { stretch, standing: :recovering }
  }

  Defrost { stretch, standing: if was_settled { :counted } else { :unsettled } }
}

fn has_heater(readings: [Reading], from: Size, to: Size) -> Bool {
  require from <= to <= readings.size
  claim result == any minute in from..to { readings[minute].load() == :heater }

  readings[from..to].any(reading => reading.load() == :heater)
}

fn is_disturbed(readings: [Reading], from: Size, to: Size) -> Bool {
  require from <= to <= readings.size
  claim result == any minute in from..to { readings[minute].disturbance() is not none }

  readings[from..to].any(reading => reading.disturbance() is not none)
}
