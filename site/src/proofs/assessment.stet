// Lemmas about assessments.
part of assessment

// Only a start of the compressor can change an assessment.
pub proof fn stands_until_a_start(earlier: [Reading], later: [Reading], criteria: Criteria) {
  require earlier.size <= later.size <= longest_trace and earlier == later[..earlier.size]
  require every minute in earlier.size..later.size { not is_start(later, minute) }
  claim assess(later, criteria) == assess(earlier, criteria)

  prove every minute in 0..earlier.size { is_start(later, minute) == is_start(earlier, minute) }
}

// What's true of a trace up to its last start is true of all of it.
proof fn holds_with_the_tail(
  readings: [Reading],
  end: Size,
  found: Assessment,
  criteria: Criteria,
) {
  require end <= readings.size
    and every minute in end..readings.size { not is_start(readings, minute) }
  require is_assessment_of(readings[..end], found, criteria)
  claim is_assessment_of(readings, found, criteria)

  prove every block: Block {
    blocks.is_block_of(readings[..end], block, criteria)
      == blocks.is_block_of(readings, block, criteria)
  } by {
    blocks.ignore_the_tail(readings, end, block, criteria)
  }

  prove every defrost in found.defrosts {
    defrosts.is_defrost_of(readings, defrost, found.steady, criteria)
  } by {
    defrosts.ignore_the_tail(readings, end, defrost, found.steady, criteria)
  }
}

proof fn is_calm_while_steady(readings: [Reading], found: Assessment, criteria: Criteria) {
  require is_assessment_of(readings, found, criteria)
  claim if found.steady is some(steady) {
    cycles.is_calm_between(readings, steady.from, steady.to + 1)
  }
}

proof fn keeps_defrosts_apart(readings: [Reading], found: Assessment, criteria: Criteria) {
  require is_assessment_of(readings, found, criteria)
  claim if found.steady is some(steady) {
    every it in found.defrosts { it.stretch.to <= steady.from or steady.to <= it.stretch.from }
  }

  if found.steady is some(steady) {
    prove every it in found.defrosts {
      it.stretch.to <= steady.from or steady.to <= it.stretch.from
    } by {
      defrosts.stays_out_of_calm(readings, it.stretch, steady, criteria)
    }
  }
}

// The console looks back to the heater's last minute, so no shorter look can find more frost.
proof fn looks_far_enough_back(readings: [Reading], from: Size) {
  require from < readings.size and not frost.may_follow_frost(readings, from)
  claim has_only_its_own_frost(readings, from)
}

proof fn counts_without_a_gap(
  readings: [Reading],
  defrost: Defrost,
  steady: Stretch?,
  criteria: Criteria,
) {
  require defrosts.is_defrost_of(readings, defrost, steady, criteria)
    and defrost.standing == :counted
  claim has_no_gap(readings, defrost.stretch)
  claim defrost.lead_in is some(block) and has_no_gap(readings, block.stretch)
}

// The rules leave no choice, so any way of meeting them gives what `assess` does.
proof fn is_the_only_one(readings: [Reading], a: Assessment, b: Assessment, criteria: Criteria) {
  require is_assessment_of(readings, a, criteria) and is_assessment_of(readings, b, criteria)
  claim a == b

  cycles.are_the_only_ones(readings, a.cycles, b.cycles, criteria.recovery())
  blocks.has_one_best_set(readings, a.blocks, b.blocks, criteria)
  defrosts.are_the_only_ones(readings, a.cycles, a.defrosts, b.defrosts, a.steady, criteria)
}
