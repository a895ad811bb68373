// Lemmas about defrosts.
part of defrosts

// The readings after the last start can't change whether a defrost counts.
pub proof fn ignore_the_tail(
  readings: [Reading],
  end: Size,
  defrost: Defrost,
  steady: Stretch?,
  criteria: Criteria,
) {
  require end <= readings.size
    and every minute in end..readings.size { not is_start(readings, minute) }
  require is_defrost_of(readings[..end], defrost, steady, criteria)
  claim is_defrost_of(readings, defrost, steady, criteria)

  prove every block: Block {
    is_block_of(readings[..end], block, criteria) == is_block_of(readings, block, criteria)
  } by {
    blocks.ignore_the_tail(readings, end, block, criteria)
  }

  stretch = defrost.stretch
  prove is_whole_defrost(readings[..end], stretch, criteria)
    == is_whole_defrost(readings, stretch, criteria)
}

// The heater can't be in a calm stretch, and the defrost would have ended where that begins.
pub proof fn stays_out_of_calm(
  readings: [Reading],
  defrost: Stretch,
  calm: Stretch,
  criteria: Criteria,
) {
  require begins_with_a_defrost(readings, defrost, criteria)
  require is_start(readings, calm.from) and is_start(readings, calm.to)
  require is_calm_between(readings, max(0, calm.from - criteria.recovery_hours * 60), calm.to)
  claim defrost.to <= calm.from or calm.to <= defrost.from
}
