// The four things that a test has to show before it's finished, and how near it is to each.
import ./blocks
import ./stage
import ./standing_words
import ./trial { Trial }
import ./words

pub data Check { key title: Text, is_met: Bool, detail: Text }

pub fn of(trial: Trial) -> List<Check> {
  // Every check is shown as met just when the test is finished.
  claim result.all(check => check.is_met) == (trial.state == :finished)

  checks: List<Check> = [enough_cycles(trial), power(trial), temperature(trial), defrost(trial)]
  prove (checks[0].is_met and checks[1].is_met and checks[2].is_met) == trial.is_steady()
  checks
}

fn enough_cycles(trial: Trial) -> Check {
  title = "{trial.criteria.block_count} blocks of clean cycles"
  if trial.assessment.steady is some(steady) {
    count = trial.assessment.blocks.sum(block => block.cycle_count)
    return Check {
      title,
      is_met: true,
      detail: "{count} whole cycles, {words.elapsed(steady.from)} to {words.elapsed(steady.to)}",
    }
  }

  cycles = trial.assessment.cycles
  in_a_row = cycles.size - 1 - (cycles.find_last_where(cycle => cycle.kind != :clean) else -1)
  least =
    "{trial.criteria.block_hours} h and {trial.criteria.block_cycles.with_noun("cycle", "cycles")}"
  Check { title, is_met: false, detail: "{in_a_row} in a row so far. A block needs {least}." }
}

fn power(trial: Trial) -> Check {
  title = "Power within {words.tenths(trial.criteria.tolerance)}%"
  set = trial.assessment.blocks
  if set.is_empty() {
    return Check { title, is_met: false, detail: "No blocks to compare" }
  }

  Check {
    title,
    is_met: blocks.powers_agree(set, trial.criteria),
    detail: "The blocks are {words.hundredths(blocks.power_spread(set))}% apart",
  }
}

fn temperature(trial: Trial) -> Check {
  title = "Temperature within {words.hundredths(trial.criteria.drift)} °C"
  set = trial.assessment.blocks
  if set.is_empty() {
    return Check { title, is_met: false, detail: "No blocks to compare" }
  }

  Check {
    title,
    is_met: blocks.temperatures_agree(set, trial.criteria),
    detail: "The blocks are {words.hundredths(blocks.temperature_spread(set))} °C apart",
  }
}

fn defrost(trial: Trial) -> Check {
  counted = trial.assessment.counted_defrosts()
  detail = if counted.is_empty() {
    why_no_defrost(trial)
  } else {
    counted
      .map(it => "{words.elapsed(it.stretch.from)} to {words.elapsed(it.stretch.to)}")
      .join(", ")
  }

  Check { title: "A defrost, with its recovery", is_met: not counted.is_empty(), detail }
}

fn why_no_defrost(trial: Trial) -> Text {
  // It never denies a defrost that the chart shows.
  claim (result == "None seen so far")
    == every reading in trial.readings { not reading.is_heated() }

  match stage.latest_defrost(trial) {
    some(standing) => standing_words.in_check(standing, stage.has_time_to_recover(trial))
    none if trial.has_seen_the_heater() => "The last one came before the first cycle"
    none => "None seen so far"
  }
}
