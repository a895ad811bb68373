// Blocks are defined by the readings alone, but the console searches for them among the cycles.
// These lemmas show that the search can't miss one.
part of blocks

spec fn is_block_before(
  readings: [Reading],
  cycles: [Cycle],
  end: Int,
  block: Block,
  criteria: Criteria,
) -> Bool {
  is_block_of(readings, block, criteria)
    and 0 < end <= cycles.size
    and block.stretch.to == cycles[end - 1].to
}

spec fn is_set_before(
  readings: [Reading],
  cycles: [Cycle],
  end: Int,
  blocks: [Block],
  criteria: Criteria,
) -> Bool {
  is_set_of(readings, blocks, criteria)
    and 0 < end <= cycles.size
    and end_of(blocks) == cycles[end - 1].to
}

// The block is the last few of `cycles[..end]`. They're clean, and no fewer would do.
spec fn lies_among(cycles: [Cycle], end: Int, block: Block, criteria: Criteria) -> Bool {
  first = end - block.cycle_count
  0 <= first < end <= cycles.size
    and block.stretch.from == cycles[first].from
    and (every i in first..end { cycles[i].kind == :clean })
    and every i in first + 1..end {
      end - i < criteria.block_cycles
        or block.stretch.to - cycles[i].from < criteria.block_hours * 60
    }
}

proof fn finds_its_cycles(
  readings: [Reading],
  cycles: [Cycle],
  end: Size,
  block: Block,
  criteria: Criteria,
) {
  require are_cycles_of(readings, cycles, criteria.recovery())
  require is_block_before(readings, cycles, end, block, criteria)
  claim lies_among(cycles, end, block, criteria)

  are_in_order(readings, cycles, criteria.recovery())
  first = count_before(readings, cycles, criteria.recovery(), block.stretch.from)
  has_a_start_each(readings, cycles, criteria.recovery(), first, end - 1)
}

proof fn ends_with_a_cycle(
  readings: [Reading],
  cycles: [Cycle],
  blocks: [Block],
  criteria: Criteria,
) {
  require are_cycles_of(readings, cycles, criteria.recovery())
    and is_set_of(readings, blocks, criteria)
  claim any end in 0..cycles.size + 1 { is_set_before(readings, cycles, end, blocks, criteria) }

  last = blocks[blocks.size - 1]
  prove is_block_of(readings, last, criteria)
  prove cycles.size > 0
  found = count_before(readings, cycles, criteria.recovery(), last.stretch.to)
  prove is_set_before(readings, cycles, found, blocks, criteria)
}

// The readings after the last start can neither make a block nor unmake one.
pub proof fn ignore_the_tail(readings: [Reading], end: Size, block: Block, criteria: Criteria) {
  require end <= readings.size
    and every minute in end..readings.size { not is_start(readings, minute) }
  claim is_block_of(readings[..end], block, criteria) == is_block_of(readings, block, criteria)
}
