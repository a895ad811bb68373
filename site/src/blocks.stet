// Groups clean cycles into blocks, and compares successive blocks under the lab's criteria.
import ./criteria { Criteria }
import ./cycles {
  Cycle, are_cycles_of, are_in_order, count_before, has_a_start_each, is_calm_between, is_start,
  starts_between,
}
import ./reading { Reading }
import ./stretch { Stretch, is_stretch_of, measure }

part proofs/blocks

pub data Block { stretch: Stretch, cycle_count: Size }

// A block is whole cycles, with nothing amiss in it, in the recovery time before it, or in the
// minute that closes it. It has the fewest cycles that meet both of the lab's minimums.
pub spec fn is_block_of(readings: [Reading], block: Block, criteria: Criteria) -> Bool {
  (from, to) = (block.stretch.from, block.stretch.to)
  is_start(readings, from)
    and is_start(readings, to)
    and is_calm_between(readings, max(0, from - criteria.recovery_hours * 60), to + 1)
    and block.cycle_count == starts_between(readings, from, to)
    and to - from >= criteria.block_hours * 60
    and block.cycle_count >= criteria.block_cycles
    and has_no_cycle_to_spare(readings, block, criteria)
    and is_stretch_of(readings, block.stretch)
}

// Without its first cycle, it would have too few or be too short.
spec fn has_no_cycle_to_spare(readings: [Reading], block: Block, criteria: Criteria) -> Bool {
  (from, to) = (block.stretch.from, block.stretch.to)
  block.cycle_count == criteria.block_cycles or every minute in from + 1..to {
    if is_start(readings, minute) { to - minute < criteria.block_hours * 60 }
  }
}

// Each block begins where the one before it ends.
pub spec fn are_blocks_of(readings: [Reading], blocks: [Block], criteria: Criteria) -> Bool {
  (every block in blocks { is_block_of(readings, block, criteria) })
    and every i in 1..blocks.size { blocks[i - 1].stretch.to == blocks[i].stretch.from }
}

pub spec fn is_set_of(readings: [Reading], blocks: [Block], criteria: Criteria) -> Bool {
  blocks.size == criteria.block_count and are_blocks_of(readings, blocks, criteria)
}

spec fn end_of(blocks: [Block]) -> Int { blocks.last()?.stretch.to else 0 }

// The shortest block whose last cycle is `cycles[end - 1]`, if the clean cycles go back that far.
pub fn block_before(readings: [Reading], cycles: [Cycle], end: Size, criteria: Criteria) -> Block? {
  require end <= cycles.size
  proved require are_cycles_of(readings, cycles, criteria.recovery())
  claim if result is some(block) {
    is_block_of(readings, block, criteria)
      and 1 <= block.cycle_count <= end
      and block.stretch.from == cycles[end - block.cycle_count].from
      and block.stretch.to == cycles[end - 1].to
  }

  // If any block ends there, this is it.
  claim every rival: Block {
    if is_block_before(readings, cycles, end, rival, criteria) { result == rival }
  }

  prove every rival: Block {
    if is_block_before(readings, cycles, end, rival, criteria) {
      lies_among(cycles, end, rival, criteria)
    }
  } by {
    finds_its_cycles(readings, cycles, end, rival, criteria)
  }

  for cycle_count in 1..=end {
    invariant cycle_count == 1
      or is_calm_between(readings, cycles[end - cycle_count + 1].from, cycles[end - 1].to + 1)

    first = cycles[end - cycle_count]
    if first.kind != :clean { return none }
    to = cycles[end - 1].to
    if cycle_count >= criteria.block_cycles and to - first.from >= criteria.block_hours * 60 {
      proof has_a_start_each(readings, cycles, criteria.recovery(), end - cycle_count, end - 1)
      return Block { stretch: measure(readings, first.from, to), cycle_count }
    }
  }

  none
}

// A full set of successive blocks that ends with `cycles[end - 1]`, oldest first.
fn set_before(readings: [Reading], cycles: [Cycle], end: Size, criteria: Criteria) -> List<Block>? {
  require end <= cycles.size
  proved require are_cycles_of(readings, cycles, criteria.recovery())
  claim if result is some(blocks) { is_set_before(readings, cycles, end, blocks, criteria) }

  // If any set ends there, this is it.
  claim every rival: List<Block> {
    if is_set_before(readings, cycles, end, rival, criteria) { result == rival }
  }

  var blocks = List<Block>(), cycles_left = end
  for count in 0..criteria.block_count {
    invariant blocks.size == count and cycles_left <= end
    invariant are_blocks_of(readings, blocks, criteria)
    invariant if count > 0 {
      cycles_left < end and blocks[0].stretch.from == cycles[cycles_left].from
    }

    invariant every rival: List<Block> {
      if is_set_before(readings, cycles, end, rival, criteria) {
        blocks == rival[rival.size - count..]
      }
    }

    prove every rival: List<Block> {
      if is_set_before(readings, cycles, end, rival, criteria) {
        is_block_before(readings, cycles, cycles_left, rival[rival.size - count - 1], criteria)
      }
    }

    block = try block_before(readings, cycles, cycles_left, criteria)
    cycles_left -= block.cycle_count
    blocks.insert(0, block)
  }

  blocks
}

// This is the rule as the lab words it: there's a full set of blocks, and no block's mean power or
// mean temperature is further above any other's than the criteria allow.
pub spec fn are_in_agreement(blocks: [Block], criteria: Criteria) -> Bool {
  blocks.size == criteria.block_count and every one in blocks {
    every other in blocks {
      (a, b) = (one.stretch, other.stretch)
      a.energy * b.measured_minutes * 1000
          <= b.energy * a.measured_minutes * (1000 + criteria.tolerance)
        and a.cabinet_total * b.measured_minutes - b.cabinet_total * a.measured_minutes
          <= criteria.drift * a.measured_minutes * b.measured_minutes
    }
  }
}

pub fn powers_agree(blocks: [Block], criteria: Criteria) -> Bool {
  blocks.all(a => blocks.all(b => a.stretch.is_power_within(b.stretch, criteria.tolerance)))
}

pub fn temperatures_agree(blocks: [Block], criteria: Criteria) -> Bool {
  blocks.all(a => blocks.all(b => a.stretch.is_warmth_within(b.stretch, criteria.drift)))
}

pub fn agree(blocks: [Block], criteria: Criteria) -> Bool {
  claim result == are_in_agreement(blocks, criteria)

  blocks.size == criteria.block_count
    and powers_agree(blocks, criteria)
    and temperatures_agree(blocks, criteria)
}

// A set that agrees beats one that doesn't, and otherwise the newer wins.
pub spec fn is_no_worse(chosen: [Block], rival: [Block], criteria: Criteria) -> Bool {
  if chosen.is_empty() { return false }
  if are_in_agreement(chosen, criteria) == are_in_agreement(rival, criteria) {
    end_of(rival) <= end_of(chosen)
  } else {
    are_in_agreement(chosen, criteria)
  }
}

pub spec fn is_best_set(readings: [Reading], chosen: [Block], criteria: Criteria) -> Bool {
  every rival: List<Block> {
    if is_set_of(readings, rival, criteria) { is_no_worse(chosen, rival, criteria) }
  }
}

// The newest set of blocks that agree. Failing that, it's the newest set that doesn't, and it's
// empty if there has never been a full set.
pub fn best_set(readings: [Reading], cycles: [Cycle], criteria: Criteria) -> List<Block> {
  proved require are_cycles_of(readings, cycles, criteria.recovery())
  claim result.is_empty() or result.size == criteria.block_count
  claim are_blocks_of(readings, result, criteria)
  claim result.is_empty() or result[0].stretch.from < result[result.size - 1].stretch.to
  claim is_best_set(readings, result, criteria)

  proof are_in_order(readings, cycles, criteria.recovery())
  prove every rival: List<Block> {
    if is_set_of(readings, rival, criteria) {
      any end in 0..cycles.size + 1 { is_set_before(readings, cycles, end, rival, criteria) }
    }
  } by {
    ends_with_a_cycle(readings, cycles, rival, criteria)
  }

  var newest = List<Block>()
  for end in reverse 0..cycles.size + 1 {
    invariant newest.is_empty()
      or (not are_in_agreement(newest, criteria)
        and is_set_of(readings, newest, criteria)
        and every i in 0..end - 1 { cycles[i].to <= end_of(newest) })
    invariant every tried in end..cycles.size + 1 {
      every rival: List<Block> {
        if is_set_before(readings, cycles, tried, rival, criteria) {
          is_no_worse(newest, rival, criteria)
        }
      }
    }

    blocks = set_before(readings, cycles, end, criteria) else continue
    if agree(blocks, criteria) { return blocks }
    if newest.is_empty() { newest = blocks }
  }

  newest
}

// The same, given the best set from before the last reading closed the last cycle.
pub fn best_set_after(
  earlier: List<Block>,
  readings: [Reading],
  cycles: [Cycle],
  criteria: Criteria,
) -> List<Block> {
  proved require are_cycles_of(readings, cycles, criteria.recovery())
  proved require cycles.last()?.to == readings.size - 1
  proved require earlier.is_empty() or earlier.size == criteria.block_count
  proved require are_blocks_of(readings[..readings.size - 1], earlier, criteria)
  proved require is_best_set(readings[..readings.size - 1], earlier, criteria)
  claim result.is_empty() or result.size == criteria.block_count
  claim are_blocks_of(readings, result, criteria)
  claim result.is_empty() or result[0].stretch.from < result[result.size - 1].stretch.to
  claim is_best_set(readings, result, criteria)

  spec end = readings.size - 1
  prove every rival: List<Block> {
    if rival.size == criteria.block_count {
      is_set_of(readings[..end], rival, criteria)
        == (is_set_of(readings, rival, criteria) and end_of(rival) < end)
    }
  } by {
    are_in_a_prefix(readings, end, rival, criteria)
  }

  prove every rival: List<Block> {
    if is_set_of(readings, rival, criteria) {
      is_set_before(readings, cycles, cycles.size, rival, criteria)
        or (end_of(rival) < end and is_no_worse(earlier, rival, criteria))
    }
  }

  newest = set_before(readings, cycles, cycles.size, criteria) else return earlier
  if agree(earlier, criteria) and not agree(newest, criteria) { earlier } else { newest }
}

// How far the hungriest block is above the thriftiest, in hundredths of a percent. It's rounded up,
// so that a spread which is over the tolerance never reads as if it were on it.
pub fn power_spread(blocks: [Block]) -> Int {
  widest(blocks, (a, b) => {
    (a.energy * b.measured_minutes * 10_000).ceil_div(b.energy * a.measured_minutes) - 10_000
  })
}

// The same for temperature, in hundredths of a degree.
pub fn temperature_spread(blocks: [Block]) -> Int {
  widest(blocks, (a, b) => {
    (a.cabinet_total * b.measured_minutes - b.cabinet_total * a.measured_minutes).ceil_div(
      a.measured_minutes * b.measured_minutes
    )
  })
}

fn widest(blocks: [Block], gap: fn(Stretch, Stretch) -> Int) -> Int {
  blocks.flat_map(a => blocks.map(b => gap(a.stretch, b.stretch))).max() else 0
}
