// Finds each defrost among the whole cycles, and judges it.
part of defrosts

pub fn find(
  readings: [Reading],
  cycles: [Cycle],
  steady: Stretch?,
  criteria: Criteria,
) -> List<Defrost> {
  proved require are_cycles_of(readings, cycles, criteria.recovery())
  claim are_defrosts_of(readings, cycles, result, steady, criteria)

  var found = List<Defrost>()
  for index, cycle in cycles {
    // What has been found is complete for the cycles so far.
    invariant are_defrosts_of(readings, cycles[..index], found, steady, criteria)
    invariant found.size <= index
    invariant every defrost in found { defrost.stretch.from < cycles[index - 1].to }

    if cycle.kind == :clean or not has_heater(readings, cycle.from, cycle.to) { continue }
    found.push(defrost_in(readings, cycles, index, steady, criteria))
  }

  found
}

fn defrost_in(
  readings: [Reading],
  cycles: [Cycle],
  index: Size,
  steady: Stretch?,
  criteria: Criteria,
) -> Defrost {
  require index < cycles.size
  proved require are_cycles_of(readings, cycles, criteria.recovery())
  proved require has_heater(readings, cycles[index].from, cycles[index].to)
  claim result.stretch.from == cycles[index].from
  claim is_defrost_of(readings, result, steady, criteria)

  lead_in = lead_in_to(readings, cycles, cycles[index].from, criteria)
  follow(readings, cycles, index, lead_in, steady, criteria)
}

// The block that ends at this start of the compressor.
fn lead_in_to(readings: [Reading], cycles: [Cycle], start: Size, criteria: Criteria) -> Block? {
  proved require are_cycles_of(readings, cycles, criteria.recovery()) and is_start(readings, start)
  claim is_lead_in(readings, result, start, criteria)

  end = cycles.find_where(cycle => cycle.to > start) else cycles.size
  block_before(readings, cycles, end, criteria)
}

// Follows the defrost in `cycles[index]` to the end of its recovery, or as far as the cycles go.
fn follow(
  readings: [Reading],
  cycles: [Cycle],
  index: Size,
  lead_in: Block?,
  steady: Stretch?,
  criteria: Criteria,
) -> Defrost {
  require index < cycles.size
  proved require are_cycles_of(readings, cycles, criteria.recovery())
  proved require has_heater(readings, cycles[index].from, cycles[index].to)
  claim result.stretch.from == cycles[index].from and result.lead_in == lead_in
  claim begins_with_a_defrost(readings, result.stretch, criteria)
  claim is_followed_through(readings, result.stretch, criteria)
  claim result.standing
    == (first_reason(readings, result.stretch, criteria)
      else standing_if_whole(result.stretch, lead_in, steady, criteria))

  first = cycles[index]
  var last = index
  while last + 1 < cycles.size
      and not has_recovered(readings, cycles[last].to, criteria.recovery()) {
    last += 1
  }

  to = cycles[last].to
  stretch = measure(readings, first.from, to)
  if is_disturbed(readings, first.from, to + 1) or has_heater(readings, first.to, to) {
    return Defrost { stretch, lead_in, standing: :spoiled }
  }

  if frost_before(readings, first.from) is some(standing) {
    return Defrost { stretch, lead_in, standing }
  }

  if not has_recovered(readings, to, criteria.recovery()) {
    return Defrost { stretch, lead_in, standing: :recovering }
  }

  Defrost { stretch, lead_in, standing: standing_if_whole(stretch, lead_in, steady, criteria) }
}

fn standing_if_whole(
  stretch: Stretch,
  lead_in: Block?,
  steady: Stretch?,
  criteria: Criteria,
) -> Standing {
  match steady {
    none => :uncompared
    some(level) if not is_close_to(level, lead_in, criteria) => :unsettled
    some(level) if stretch.is_power_within(level, 0) => :costless
    some(_) => :counted
  }
}

fn is_close_to(level: Stretch, lead_in: Block?, criteria: Criteria) -> Bool {
  claim result
    == (lead_in is some(it) and are_within_twice_the_tolerance(it.stretch, level, criteria))

  block = lead_in else return false
  block.stretch.is_power_within(level, 2 * criteria.tolerance)
    and level.is_power_within(block.stretch, 2 * criteria.tolerance)
}

fn has_heater(readings: [Reading], from: Size, to: Size) -> Bool {
  require from <= to <= readings.size
  claim result == is_heated_between(readings, from, to)

  readings[from..to].any(reading => reading.is_heated())
}

fn is_disturbed(readings: [Reading], from: Size, to: Size) -> Bool {
  require from <= to <= readings.size
  claim result == any minute in from..to { readings[minute].is_disturbed() }

  readings[from..to].any(reading => reading.is_disturbed())
}
