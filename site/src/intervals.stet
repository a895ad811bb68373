// The exact intervals behind a test's figure, and the defrosts that were passed over.
import fields
import ./blocks { Block, is_block_of }
import ./defrosts
import ./reading { Reading }
import ./standing_words { is_warning_of }
import ./stretch { Stretch, is_stretch_of }
import ./trial { Trial, longest_minutes }
import ./words

pub data Interval {
  name: Text,
  from: Int,
  to: Int,
  cycles: Int,
  watt_hours: F64,
  watts: F64,
  degrees: F64,
  role: Text,
  is_used: Bool,
}

pub Interval is fields.Fields

spec fn is_shown(rows: [Interval], stretch: Stretch) -> Bool {
  any row in rows { row.from == stretch.from and row.to == stretch.to }
}

// Its figures are those of the real readings between its two times, of which there's at least one.
spec fn is_true_to(readings: [Reading], row: Interval) -> Bool {
  if not (0 <= row.from < row.to <= readings.size <= longest_minutes) { return false }
  real = readings[row.from..row.to].filter(reading => not reading.is_missing)
  energy = F64(real.sum(reading => reading.power))
  real.size > 0
    and identical(row.watt_hours, energy / 600.0)
    and identical(row.watts, energy / F64(real.size) / 10.0)
    and identical(row.degrees, F64(real.sum(reading => reading.cabinet)) / F64(real.size) / 100.0)
}

// If any minutes between its two times are missing, it isn't used, and it says how many.
spec fn warns_of_its_gap(readings: [Reading], row: Interval) -> Bool {
  if not (0 <= row.from < row.to <= readings.size) { return false }
  missing = readings[row.from..row.to].count(reading => reading.is_missing)
  if missing > 0 { not row.is_used and is_warning_of(row.role, missing) }
}

pub fn intervals_of(trial: Trial) -> List<Interval> {
  // A missing minute never passes for a reading, and never goes unmentioned.
  claim every row in result { is_true_to(trial.readings, row) }
  claim every row in result { warns_of_its_gap(trial.readings, row) }

  // Every interval that decides the figure has a row, to the minute.
  claim every block in trial.assessment.blocks { is_shown(result, block.stretch) }
  claim if trial.assessment.steady is some(steady) { is_shown(result, steady) }
  claim every defrost in trial.assessment.defrosts { is_shown(result, defrost.stretch) }

  // So does any block in the readings that a defrost was judged by.
  claim every defrost in trial.assessment.defrosts {
    every block: Block {
      if defrost.standing is :counted | :unsettled
          and is_block_of(trial.readings, block, trial.criteria)
          and block.stretch.to == defrost.stretch.from {
        is_shown(result, block.stretch)
      }
    }
  }

  found = trial.assessment
  prove every block in found.blocks { block.stretch.missing_minutes() == 0 }
  prove if found.steady is some(steady) { steady.missing_minutes() == 0 }

  is_steady = trial.is_steady()
  var rows = List<Interval>()
  for index, block in found.blocks {
    invariant every row in rows { is_true_to(trial.readings, row) }
    invariant every row in rows { warns_of_its_gap(trial.readings, row) }

    role = if is_steady { "Agrees with the others" } else { "The blocks don’t agree" }
    rows.push(interval(trial, "Block {words.block_letter(index)}", block.stretch, role, is_steady))
  }

  if found.steady is some(steady) {
    role = if is_steady { "The steady measurement" } else { "Provisional" }
    rows.push(interval(trial, "All blocks", steady, role, is_steady))
  }

  for index, defrost in found.defrosts {
    invariant every row in rows { is_true_to(trial.readings, row) }

    // The block before a defrost is its lead-in, which gets its row here.
    invariant every it in found.defrosts[..index] {
      if it.standing is :counted | :unsettled and it.lead_in is some(block) {
        is_shown(rows, block.stretch)
      }
    }

    proof defrosts.has_no_gap_unless_spoiled(trial.readings, defrost, found.steady, trial.criteria)
    is_used = defrost.standing == :counted
    if defrost.standing is :counted | :unsettled and defrost.lead_in is some(block) {
      verdict = if is_used {
        "Close enough to the steady power"
      } else {
        "Not close enough to the steady power"
      }

      rows.push(interval(trial, "Before defrost {index + 1}", block.stretch, verdict, is_used))
    }

    role = standing_words.in_row(defrost, found.steady)
    rows.push(interval(trial, "Defrost {index + 1}", defrost.stretch, role, is_used))
  }

  rows
}

fn interval(trial: Trial, name: Text, stretch: Stretch, role: Text, is_used: Bool) -> Interval {
  proved require is_stretch_of(trial.readings, stretch)
  proved require if stretch.missing_minutes() > 0 {
    not is_used and is_warning_of(role, stretch.missing_minutes())
  }

  claim is_true_to(trial.readings, result) and warns_of_its_gap(trial.readings, result)

  (from, to) = (stretch.from, stretch.to)
  Interval {
    name,
    from,
    to,
    cycles: trial.assessment.cycles.count(cycle => from <= cycle.from < to),
    watt_hours: stretch.watt_hours(),
    watts: stretch.watts(),
    degrees: stretch.degrees(),
    role,
    is_used,
  }
}

pub fn why_no_rows(trial: Trial) -> Text {
  // It never denies a defrost that the chart shows.
  claim (result == "There are no blocks or defrosts yet.")
    == every reading in trial.readings { not reading.is_heated() }

  if trial.has_seen_the_heater() {
    "There are no blocks yet. A defrost gets a row only if it’s in a whole cycle."
  } else {
    "There are no blocks or defrosts yet."
  }
}
