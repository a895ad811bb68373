// Blocks are defined by the readings alone, but the console searches for them among the cycles.
// These lemmas show that the search can't miss one.
part of blocks

spec fn is_block_before(
  readings: [Reading],
  cycles: [Cycle],
  end: Int,
  block: Block,
  criteria: Criteria,
) -> Bool {
  is_block_of(readings, block, criteria)
    and 0 < end <= cycles.size
    and block.stretch.to == cycles[end - 1].to
}

spec fn is_set_before(
  readings: [Reading],
  cycles: [Cycle],
  end: Int,
  blocks: [Block],
  criteria: Criteria,
) -> Bool {
  is_set_of(readings, blocks, criteria)
    and 0 < end <= cycles.size
    and end_of(blocks) == cycles[end - 1].to
}

// The block is the last few of `cycles[..end]`. They're clean, and no fewer would do.
spec fn lies_among(cycles: [Cycle], end: Int, block: Block, criteria: Criteria) -> Bool {
  first = end - block.cycle_count
  0 <= first < end <= cycles.size
    and block.stretch.from == cycles[first].from
    and (every i in first..end { cycles[i].kind == :clean })
    and every i in first + 1..end {
      end - i < criteria.block_cycles
        or block.stretch.to - cycles[i].from < criteria.block_hours * 60
    }
}

proof fn finds_its_cycles(
  readings: [Reading],
  cycles: [Cycle],
  end: Size,
  block: Block,
  criteria: Criteria,
) {
  require are_cycles_of(readings, cycles, criteria.recovery())
  require is_block_before(readings, cycles, end, block, criteria)
  claim lies_among(cycles, end, block, criteria)

  are_in_order(readings, cycles, criteria.recovery())
  first = count_before(readings, cycles, criteria.recovery(), block.stretch.from)
  has_a_start_each(readings, cycles, criteria.recovery(), first, end - 1)
}

proof fn ends_with_a_cycle(
  readings: [Reading],
  cycles: [Cycle],
  blocks: [Block],
  criteria: Criteria,
) {
  require are_cycles_of(readings, cycles, criteria.recovery())
    and is_set_of(readings, blocks, criteria)
  claim any end in 0..cycles.size + 1 { is_set_before(readings, cycles, end, blocks, criteria) }

  last = blocks[blocks.size - 1]
  prove is_block_of(readings, last, criteria)
  prove cycles.size > 0
  found = count_before(readings, cycles, criteria.recovery(), last.stretch.to)
  prove is_set_before(readings, cycles, found, blocks, criteria)
}

// The readings after the last start can neither make a block nor unmake one.
pub proof fn ignore_the_tail(readings: [Reading], end: Size, block: Block, criteria: Criteria) {
  require end <= readings.size
    and every minute in end..readings.size { not is_start(readings, minute) }
  claim is_block_of(readings[..end], block, criteria) == is_block_of(readings, block, criteria)
}

// Later readings can't unmake a block, or make one that ends before them.
pub proof fn is_in_a_prefix(readings: [Reading], end: Size, block: Block, criteria: Criteria) {
  require end <= readings.size
  claim is_block_of(readings[..end], block, criteria)
    == (is_block_of(readings, block, criteria) and block.stretch.to < end)
}

proof fn are_in_a_prefix(readings: [Reading], end: Size, blocks: [Block], criteria: Criteria) {
  require end <= readings.size and blocks.size == criteria.block_count
  claim is_set_of(readings[..end], blocks, criteria)
    == (is_set_of(readings, blocks, criteria) and end_of(blocks) < end)

  prove every block in blocks {
    is_block_of(readings[..end], block, criteria)
      == (is_block_of(readings, block, criteria) and block.stretch.to < end)
  }
}

pub proof fn has_one_best_set(
  readings: [Reading],
  a: List<Block>,
  b: List<Block>,
  criteria: Criteria,
) {
  require (a.is_empty() or is_set_of(readings, a, criteria)) and is_best_set(readings, a, criteria)
  require (b.is_empty() or is_set_of(readings, b, criteria)) and is_best_set(readings, b, criteria)
  claim a == b

  if not a.is_empty() and not b.is_empty() {
    // Neither is worse than the other, so they end together, and each block settles the one before.
    prove end_of(a) == end_of(b)
    prove every i in 0..a.size { a[i] == b[i] } by { are_alike_from(readings, a, b, i, criteria) }
  }
}

proof fn are_alike_from(
  readings: [Reading],
  a: [Block],
  b: [Block],
  index: Size,
  criteria: Criteria,
) {
  require is_set_of(readings, a, criteria) and is_set_of(readings, b, criteria)
  require end_of(a) == end_of(b) and index < a.size
  decreases a.size - index
  claim a[index] == b[index]

  if index + 1 < a.size { are_alike_from(readings, a, b, index + 1, criteria) }
  is_the_only_one(readings, a[index], b[index], criteria)
}

proof fn is_the_only_one(readings: [Reading], a: Block, b: Block, criteria: Criteria) {
  require is_block_of(readings, a, criteria) and is_block_of(readings, b, criteria)
  require a.stretch.to == b.stretch.to
  claim a == b

  has_fewer_starts(readings, a.stretch.from, b.stretch.from, a.stretch.to)
  has_fewer_starts(readings, b.stretch.from, a.stretch.from, a.stretch.to)
}

proof fn has_fewer_starts(readings: [Reading], start: Size, later: Size, to: Size) {
  require is_start(readings, start) and later <= to <= readings.size
  claim if start < later {
    starts_between(readings, later, to) < starts_between(readings, start, to)
  }
}
