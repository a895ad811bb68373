import sim
import ./criteria { Preset }
import ./trace_helpers { Piece, hourly, is_near, spell, trace, trial_of }

test "a test finishes in the minute that its defrost's recovery ends, and records no more" {
  trial = trial_of("..C.C.C.C.C.HCC.C.C.C.")
  expect trial.state == :finished and trial.minutes() == 481
}

test "the figure at each earlier minute rests on what was known by then" {
  trial = trial_of("..C.C.C.c.C.C.C.C.C.HCC.C")
  expect trial.figure_at(0) is none
  expect [300, 301, 540, 541, 720, 721].map(minute => trial.figure_at(minute)?.basis)
    == [:meter, :unsettled_blocks, :unsettled_blocks, :no_defrost, :no_defrost, :complete]

  // The first 90 minutes are an hour at 2 W and half an hour at 100 W.
  expect is_near(trial.figure_at(90)?.kwh else 0.0, 104.0 / 3.0 * 8.76)
  expect is_near(trial.figure_at(301)?.kwh else 0.0, 49.75 * 8.76)
  expect is_near(trial.figure()?.kwh else 0.0, 57.2 * 8.76)
}

test "the meter's average leaves out missing minutes, and needs one that isn't" {
  trial = trial_of("?C?.X")
  expect trial.missing_minutes() == 60 and trial.figure_at(30) is none
  expect is_near(trial.figure_at(90)?.kwh else 0.0, 100.0 * 8.76)
  expect is_near(trial.figure()?.kwh else 0.0, 34.0 * 8.76)
}

test "looser criteria can finish a test at once, and stricter ones can't reopen it" {
  var trial = trial_of("..C.C.C.c.C.HC.C", criteria: Criteria { ..hourly, tolerance: 30 })
  expect trial.is_running()
  trial.review(Criteria { ..hourly, tolerance: 60 })
  expect trial.state == :finished
  trial.review(hourly)
  trial.end_early()
  expect trial.state == :finished and trial.criteria.tolerance == 60
}

test "stricter criteria take back blocks that had agreed" {
  var trial = trial_of("..C.C.C.C.C")
  expect trial.is_steady()
  trial.review(Criteria { ..hourly, block_count: 3 })
  expect not trial.is_steady() and trial.figure()?.basis == :meter
  expect trial.figure_at(301)?.basis == :no_defrost
}

test "a fridge that never cycles times out after a week, and isn't called finished" {
  trial = trial_of("C".repeat(400))
  expect trial.state == :timed_out and trial.minutes() == 10_080
}

test "ending a test early reports just what its history says it would have" (pieces: List<Piece>) {
  letters = spell(pieces)
  whole = trial_of(letters)
  cut_at = Sim.below(whole.minutes() / 30 + 1)
  var stopped = trial_of(letters[..cut_at])
  stopped.end_early()
  expect stopped.figure() == whole.figure_at(stopped.minutes())

  // Reviewing only at the end of a cycle misses nothing.
  expect whole.assessment == assess(whole.readings, hourly)
}

test "no figure is below its own steady use, however long the fridge rests after a defrost" (
  defrosts: List<(u8, Piece)>,
) {
  letters = defrosts.map(((rest, next)) => "H{".".repeat(rest % 12)}C.C.C.C.{spell([next])}")
  trial = trial_of("..C.C.C.C.C.{letters.join("")}C.C")
  estimate = trial.estimate() else panic("it begins with a set of blocks")
  kwh = trial.figure()?.kwh else panic("it has readings")
  expect if trial.state == :finished {
    kwh > estimate.steady_kwh()
  } else {
    kwh >= estimate.steady_kwh()
  }

  expect trial.assessment == assess(trial.readings, hourly)
}

type Step = minute | cycle | choose(Preset)

test "a change is listed just where a minute ends under other criteria than the last" (
  steps: List<Step>,
) {
  var trial = Trial(hourly, 20.0), criteria_by_minute = [hourly].list()
  for step in steps {
    match step {
      :choose(preset) => {
        trial.review(preset.criteria)
        criteria_by_minute[trial.minutes()] = preset.criteria
      }
      :minute => trial.record(Reading { power: 20 })
      :cycle => for reading in trace(".C") { trial.record(reading) }
    }

    while criteria_by_minute.size <= trial.minutes() { criteria_by_minute.push(trial.criteria) }
  }

  var changes = List<Size>()
  for minute in 1..criteria_by_minute.size {
    if criteria_by_minute[minute] != criteria_by_minute[minute - 1] { changes.push(minute) }
  }

  expect trial.criteria_changes() == changes
}
