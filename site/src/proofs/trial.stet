// Why a Trial's meter and revisions can stand in for its readings.
part of trial

spec fn is_meter_of(readings: [Reading], meter: [Meter]) -> Bool {
  meter.size == readings.size and every minute in 0..meter.size {
    meter[minute].energy == readings[..minute + 1].sum(reading => reading.power)
      and meter[minute].minutes == readings[..minute + 1].count(reading => not reading.is_missing)
  }
}

spec fn revision_at(revisions: [Revision], minute: Int) -> Revision? {
  revisions.last_where(it => it.minute <= minute)
}

// The criteria that were in force after this many minutes.
spec fn criteria_at(revisions: [Revision], minute: Int) -> Criteria {
  revision_at(revisions, minute)?.criteria else Criteria {}
}

spec fn is_revision_of(readings: [Reading], revision: Revision?, defrost_hours: F64) -> Bool {
  readings.size <= longest_minutes
    and revision is some(it)
    and identical(
      it.figure,
      figure_from_blocks(assess(readings, it.criteria), it.criteria, defrost_hours),
    )
}

// At every minute, the revision in force has the figure that a fresh assessment would give.
spec fn are_revisions_of(
  readings: [Reading],
  revisions: [Revision],
  criteria: Criteria,
  defrost_hours: F64,
) -> Bool {
  (every revision in revisions { revision.minute <= readings.size })
    and revisions.last()?.criteria == criteria
    and every minute in 0..readings.size + 1 {
      is_revision_of(readings[..minute], revision_at(revisions, minute), defrost_hours)
    }
}

proof fn follow_a_reading(
  earlier: [Reading],
  readings: [Reading],
  were: [Revision],
  revisions: [Revision],
  criteria: Criteria,
  defrost_hours: F64,
) {
  require earlier.size + 1 == readings.size
    and readings.size <= longest_minutes
    and earlier == readings[..earlier.size]
  require are_revisions_of(earlier, were, criteria, defrost_hours)
  require if cycles.is_start(readings, earlier.size) {
    is_revised(readings, were, revisions, criteria, defrost_hours)
  } else {
    identical(revisions, were)
  }

  claim are_revisions_of(readings, revisions, criteria, defrost_hours)

  if not cycles.is_start(readings, earlier.size) {
    assessment.stands_until_a_start(earlier, readings, criteria)
  }
}

// One revision has been added, for these readings and criteria.
spec fn is_revised(
  readings: [Reading],
  were: [Revision],
  revisions: [Revision],
  criteria: Criteria,
  defrost_hours: F64,
) -> Bool {
  revisions.last() is some(last)
    and identical(revisions[..revisions.size - 1], were)
    and last.minute == readings.size
    and last.criteria == criteria
    and is_revision_of(readings, last, defrost_hours)
}
