// Lemmas about defrosts.
part of defrosts

// The readings after the last start can't change whether a defrost counts.
pub proof fn ignore_the_tail(
  readings: [Reading],
  end: Size,
  defrost: Defrost,
  steady: Stretch?,
  criteria: Criteria,
) {
  require end <= readings.size
    and every minute in end..readings.size { not is_start(readings, minute) }
  require is_defrost_of(readings[..end], defrost, steady, criteria)
  claim is_defrost_of(readings, defrost, steady, criteria)

  prove every block: Block {
    is_block_of(readings[..end], block, criteria) == is_block_of(readings, block, criteria)
  } by {
    blocks.ignore_the_tail(readings, end, block, criteria)
  }

  stretch = defrost.stretch
  prove is_whole_defrost(readings[..end], stretch, criteria)
    == is_whole_defrost(readings, stretch, criteria)
}

// The heater can't be in a calm stretch, and the defrost would have ended where that begins.
pub proof fn stays_out_of_calm(
  readings: [Reading],
  defrost: Stretch,
  calm: Stretch,
  criteria: Criteria,
) {
  require begins_with_a_defrost(readings, defrost, criteria)
  require is_start(readings, calm.from) and is_start(readings, calm.to)
  require is_calm_between(readings, max(0, calm.from - criteria.recovery_hours * 60), calm.to)
  claim defrost.to <= calm.from or calm.to <= defrost.from
}

// A missing minute is a disturbance, so it spoils a defrost and is never in the block before one.
pub proof fn has_no_gap_unless_spoiled(
  readings: [Reading],
  defrost: Defrost,
  steady: Stretch?,
  criteria: Criteria,
) {
  require is_defrost_of(readings, defrost, steady, criteria)
  claim if defrost.stretch.missing_minutes() > 0 { defrost.standing == :spoiled }
  claim if defrost.lead_in is some(block) { block.stretch.missing_minutes() == 0 }
}

// All that's true of a defrost whatever the steady power is, and however far the readings go on.
spec fn is_outline_of(readings: [Reading], defrost: Defrost, criteria: Criteria) -> Bool {
  begins_with_a_defrost(readings, defrost.stretch, criteria)
    and is_lead_in(readings, defrost.lead_in, defrost.stretch.from, criteria)
    and has_the_first_reason(readings, defrost, criteria)
}

// The start that closes the newest cycle changes nothing about a defrost's minutes so far.
proof fn carries_over(
  readings: [Reading],
  newest: Cycle,
  defrost: Defrost,
  was_steady: Stretch?,
  criteria: Criteria,
) {
  require is_cycle_of(readings, newest, criteria.recovery()) and newest.to == readings.size - 1
  require is_defrost_of(readings[..readings.size - 1], defrost, was_steady, criteria)
  claim is_outline_of(readings, defrost, criteria)
  claim defrost.stretch.to <= newest.from
  claim defrost.stretch.to == newest.from or ends_recovered(readings, defrost.stretch, criteria)

  earlier = readings[..readings.size - 1]
  prove every minute in 0..earlier.size { is_start(earlier, minute) == is_start(readings, minute) }
  prove every block: Block {
    is_block_of(earlier, block, criteria)
      == (is_block_of(readings, block, criteria) and block.stretch.to < earlier.size)
  } by {
    blocks.is_in_a_prefix(readings, earlier.size, block, criteria)
  }

  stretch = defrost.stretch
  prove stretch.to < earlier.size
  prove is_lead_in(readings, defrost.lead_in, stretch.from, criteria)
  prove is_left_alone(earlier, stretch) == is_left_alone(readings, stretch)
}

proof fn is_settled_by_the_level(
  readings: [Reading],
  was: Defrost,
  now: Defrost,
  steady: Stretch?,
  criteria: Criteria,
) {
  require is_outline_of(readings, was, criteria) and ends_recovered(readings, was.stretch, criteria)
  require now.stretch == was.stretch and now.lead_in == was.lead_in
  require now.standing
    == if was.standing.depends_on_the_steady_power() {
      standing_if_whole(was.stretch, was.lead_in, steady, criteria)
    } else {
      was.standing
    }

  claim is_defrost_of(readings, now, steady, criteria)
}

proof fn stays_spoiled(
  readings: [Reading],
  newest: Cycle,
  was: Defrost,
  now: Defrost,
  steady: Stretch?,
  criteria: Criteria,
) {
  require is_cycle_of(readings, newest, criteria.recovery()) and newest.to == readings.size - 1
  require is_outline_of(readings, was, criteria) and was.standing == :spoiled
  require was.stretch.to == newest.from and not ends_recovered(readings, was.stretch, criteria)
  require now.lead_in == was.lead_in and now.standing == :spoiled
  require now.stretch.from == was.stretch.from and now.stretch.to == newest.to
  require is_stretch_of(readings, now.stretch)
  claim is_defrost_of(readings, now, steady, criteria)
}

proof fn has_its_cycle(readings: [Reading], cycles: [Cycle], stretch: Stretch, criteria: Criteria) {
  require are_cycles_of(readings, cycles, criteria.recovery())
  require begins_with_a_defrost(readings, stretch, criteria)
  claim any cycle in cycles { cycle.from == stretch.from }
  claim every cycle in cycles {
    if cycle.from == stretch.from { is_heated_between(readings, cycle.from, cycle.to) }
  }
}

// A heater that runs after a start is either in a whole cycle, or in the one that's still open.
proof fn misses_no_heater(readings: [Reading], cycles: [Cycle], start: Size, criteria: Criteria) {
  require are_cycles_of(readings, cycles, criteria.recovery())
  claim if is_start(readings, start) and is_heated_between(readings, start, readings.size) {
    (any cycle in cycles { is_heated_between(readings, cycle.from, cycle.to) })
      or any from in 0..readings.size { is_under_way(readings, from, criteria) }
  }

  if is_start(readings, start) and is_heated_between(readings, start, readings.size) {
    last = minutes_to_last_start(readings) - 1
    if is_heated_between(readings, last, readings.size) {
      prove is_under_way(readings, last, criteria)
    } else {
      heated = readings.find_last_where(reading => reading.is_heated()) else 0
      prove start <= heated < last
      prove cycles.size > 0 and cycles[0].from <= start and last <= cycles[cycles.size - 1].to
      index = cycles.find_where(cycle => cycle.to > heated) else 0
      prove is_heated_between(readings, cycles[index].from, cycles[index].to)
    }
  }
}

proof fn is_among(
  readings: [Reading],
  cycles: [Cycle],
  defrost: Defrost,
  found: [Defrost],
  steady: Stretch?,
  criteria: Criteria,
) {
  require are_cycles_of(readings, cycles, criteria.recovery())
  require is_defrost_of(readings, defrost, steady, criteria)
  require are_defrosts_of(readings, cycles, found, steady, criteria)
  claim found.has(defrost)

  has_its_cycle(readings, cycles, defrost.stretch, criteria)
  prove any other in found { other.stretch.from == defrost.stretch.from }
}

pub proof fn are_the_only_ones(
  readings: [Reading],
  cycles: [Cycle],
  a: [Defrost],
  b: [Defrost],
  steady: Stretch?,
  criteria: Criteria,
) {
  require are_cycles_of(readings, cycles, criteria.recovery())
  require are_defrosts_of(readings, cycles, a, steady, criteria)
  require are_defrosts_of(readings, cycles, b, steady, criteria)
  claim a == b

  prove every it in a { b.has(it) } by { is_among(readings, cycles, it, b, steady, criteria) }
  prove every it in b { a.has(it) } by { is_among(readings, cycles, it, a, steady, criteria) }

  same_members_sorted(a, b, (x, y) => x.stretch.from < y.stretch.from)
}
