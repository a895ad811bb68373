// Lemmas about cycles and their starts.
part of cycles

// A run of cycles has one start for each of them.
pub proof fn has_a_start_each(
  readings: [Reading],
  cycles: [Cycle],
  recovery: Int,
  first: Int,
  last: Int,
) {
  require are_cycles_of(readings, cycles, recovery) and 0 <= first <= last < cycles.size
  claim cycles[first].from <= cycles[last].from
  claim starts_between(readings, cycles[first].from, cycles[last].to) == last - first + 1

  if first < last {
    has_a_start_each(readings, cycles, recovery, first, last - 1)
  }
}

pub proof fn are_in_order(readings: [Reading], cycles: [Cycle], recovery: Int) {
  require are_cycles_of(readings, cycles, recovery)
  claim every last in 0..cycles.size {
    every first in 0..last { cycles[first].to <= cycles[last].from }
  }
}

// The number of cycles that are over when the compressor starts at `minute`.
pub spec fn count_before(
  readings: [Reading],
  cycles: [Cycle],
  recovery: Int,
  minute: Size,
) -> Size {
  require are_cycles_of(readings, cycles, recovery)
  require cycles.size > 0 and is_start(readings, minute)
  claim result <= cycles.size
  claim if result > 0 { cycles[result - 1].to == minute }
  claim if result < cycles.size { cycles[result].from == minute }

  prove cycles[0].from <= minute <= cycles[cycles.size - 1].to

  cycles.find_where(cycle => cycle.to > minute) else cycles.size
}

pub proof fn are_the_only_ones(readings: [Reading], a: [Cycle], b: [Cycle], recovery: Int) {
  require are_cycles_of(readings, a, recovery) and are_cycles_of(readings, b, recovery)
  claim a == b

  // They have the same cycles.
  prove every it in a { b.has(it) } by { is_among(readings, it, b, recovery) }
  prove every it in b { a.has(it) } by { is_among(readings, it, a, recovery) }

  // Both are in order.
  are_in_order(readings, a, recovery)
  are_in_order(readings, b, recovery)
  same_members_sorted(a, b, (x, y) => x.from < y.from)
}

proof fn is_among(readings: [Reading], cycle: Cycle, cycles: [Cycle], recovery: Int) {
  require is_cycle_of(readings, cycle, recovery) and are_cycles_of(readings, cycles, recovery)
  claim cycles.has(cycle)
}
