// Divides a power trace into whole compressor cycles. A time is a count of minutes since the test
// began, which is also a position in its readings.
import ./reading { Reading }
import ./stretch { Minute, longest_trace }

part proofs/cycles

// A cycle is `recovering` if nothing happened in it, but something did shortly before it.
pub type Kind = clean | recovering | defrost | disturbed

// A cycle runs from one start of the compressor up to the next, so minute `to` isn't part of it.
pub data Cycle { from: Minute, to: Minute, kind: Kind } where from < to

// The first reading is never a start, since the compressor may have been running before it. Nor is
// one that follows a missing minute.
pub fn is_start(readings: [Reading], minute: Int) -> Bool {
  claim result
    == (0 < minute < readings.size
      and (readings[minute].power >= 250 and not readings[minute].is_heated())
      and (readings[minute - 1].power < 250 or readings[minute - 1].is_heated())
      and not readings[minute - 1].is_missing)

  0 < minute < readings.size
    and readings[minute].load() == :compressor
    and readings[minute - 1].load() is not :compressor | :unknown
}

pub spec fn starts_between(readings: [Reading], from: Int, to: Int) -> Int {
  decreases max(0, to - from)

  if to <= from { return 0 }
  starts_between(readings, from, to - 1)
    + if 0 < to <= readings.size and is_start(readings, to - 1) { 1 } else { 0 }
}

pub spec fn is_calm_between(readings: [Reading], from: Int, to: Int) -> Bool {
  0 <= from <= to <= readings.size and every minute in from..to { readings[minute].is_calm() }
}

// This allows the heater, which `is_calm_between` doesn't.
pub spec fn is_undisturbed_between(readings: [Reading], from: Int, to: Int) -> Bool {
  0 <= from <= to <= readings.size
    and every minute in from..to { not readings[minute].is_disturbed() }
}

pub spec fn is_heated_between(readings: [Reading], from: Int, to: Int) -> Bool {
  0 <= from <= to <= readings.size and any minute in from..to { readings[minute].is_heated() }
}

// Whether nothing happened in the `recovery` minutes that lead up to `minute`.
pub fn has_recovered(readings: [Reading], minute: Size, recovery: Size) -> Bool {
  require minute <= readings.size
  claim result == is_calm_between(readings, max(0, minute - recovery), minute)

  readings[max(0, minute - recovery)..minute].all(reading => reading.is_calm())
}

spec fn is_of_kind(readings: [Reading], from: Int, to: Int, recovery: Int, kind: Kind) -> Bool {
  (kind == :clean) == is_calm_between(readings, max(0, from - recovery), to + 1)
    and (kind is :clean | :recovering) == is_calm_between(readings, from, to + 1)
    and (kind != :disturbed) == is_undisturbed_between(readings, from, to + 1)
}

// The minute that closes a cycle is judged with it. An open door can start the compressor in that
// same minute, and then the cycle was cut short.
fn kind_of(readings: [Reading], from: Size, to: Size, recovery: Size) -> Kind {
  require from < to < readings.size
  claim is_of_kind(readings, from, to, recovery, result)

  watched = readings[from..to + 1]
  if watched.any(reading => reading.is_disturbed()) { return :disturbed }
  if watched.any(reading => reading.is_heated()) { return :defrost }
  if has_recovered(readings, from, recovery) { :clean } else { :recovering }
}

pub spec fn is_cycle_of(readings: [Reading], cycle: Cycle, recovery: Int) -> Bool {
  is_start(readings, cycle.from)
    and is_start(readings, cycle.to)
    and (every minute in cycle.from + 1..cycle.to { not is_start(readings, minute) })
    and is_of_kind(readings, cycle.from, cycle.to, recovery, cycle.kind)
}

spec fn are_in_a_row(readings: [Reading], cycles: [Cycle], recovery: Int) -> Bool {
  (every cycle in cycles { is_cycle_of(readings, cycle, recovery) })
    and every i in 1..cycles.size { cycles[i - 1].to == cycles[i].from }
}

// No cycle is missed, since they reach from the first start to the last.
spec fn cover_every_start(readings: [Reading], cycles: [Cycle]) -> Bool {
  every from in 0..readings.size {
    every to in from + 1..readings.size {
      if is_start(readings, from) and is_start(readings, to) {
        cycles.size > 0 and cycles[0].from <= from and to <= cycles[cycles.size - 1].to
      }
    }
  }
}

pub spec fn are_cycles_of(readings: [Reading], cycles: [Cycle], recovery: Int) -> Bool {
  are_in_a_row(readings, cycles, recovery) and cover_every_start(readings, cycles)
}

// What comes before the first start, or after the last, isn't a whole cycle and is left out.
pub fn split(readings: [Reading], recovery: Size) -> List<Cycle> {
  require readings.size <= longest_trace
  claim are_cycles_of(readings, result, recovery)

  var cycles = List<Cycle>()
  var last_start: Size? = none
  for to in 0..readings.size {
    invariant are_in_a_row(readings, cycles, recovery)
    invariant match last_start {
      some(last) => last < to
        and is_start(readings, last)
        and (every minute in last + 1..to { not is_start(readings, minute) })
        and (cycles.is_empty() or cycles[cycles.size - 1].to == last)
      none => cycles.is_empty()
    }

    invariant every minute in 0..to {
      if is_start(readings, minute) {
        last_start == minute or (cycles.size > 0 and cycles[0].from <= minute)
      }
    }

    if not is_start(readings, to) { continue }
    if last_start is some(from) {
      cycles.push(Cycle { from, to, kind: kind_of(readings, from, to, recovery) })
    }

    last_start = to
  }

  cycles
}

// Adds the cycle that the last reading closes.
pub fn add_newest(edit cycles: List<Cycle>, readings: [Reading], recovery: Size) {
  require cycles.size > 0 and readings.size <= longest_trace
  proved require is_start(readings, readings.size - 1)
  proved require are_cycles_of(readings[..readings.size - 1], cycles, recovery)
  claim are_cycles_of(readings, cycles, recovery)
  claim cycles.size == (old cycles).size + 1 and cycles[..cycles.size - 1] == old cycles
  claim cycles[cycles.size - 1].to == readings.size - 1

  (from, to) = (cycles[cycles.size - 1].to, readings.size - 1)
  cycles.push(Cycle { from, to, kind: kind_of(readings, from, to, recovery) })
}

// How many readings there are up to and including the last start.
pub fn minutes_to_last_start(readings: [Reading]) -> Size {
  claim result <= readings.size and (result == 0 or is_start(readings, result - 1))
  claim every minute in result..readings.size { not is_start(readings, minute) }

  for minute in reverse 0..readings.size {
    if is_start(readings, minute) { return minute + 1 }
  }

  0
}
