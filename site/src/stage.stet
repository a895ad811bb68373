// How far a test has got, in the few words that fit on a badge.
import ./blocks
import ./defrosts { could_still_count }
import ./standing { Standing }
import ./trial { Trial, longest_minutes }

pub table Stage    | label: Str                | tone: Literal {
  pulling_down     | "Pulling down"            | "quiet"
  gathering        | "Gathering cycles"        | "quiet"
  settling         | "Settling"                | "warning"
  awaiting_defrost | "Steady, needs a defrost" | "primary"
  costing_defrost  | "Costing a defrost"       | "primary"
  finished         | "Finished"                | "success"
  ended_early      | "Ended early"             | "danger"
  timed_out        | "Timed out"               | "danger"
  ran_out          | "Log ran out"             | "danger"
}

pub fn of(trial: Trial) -> Stage {
  // The page never says "Finished" of a test whose blocks don't agree.
  claim (result == :finished) == (trial.state == :finished)
  claim if result is :finished | :awaiting_defrost | :costing_defrost {
    blocks.are_in_agreement(trial.assessment.blocks, trial.criteria)
  }

  // Nor does it say that the engineer ended a log.
  claim (result == :ended_early) == (trial.state == :ended_early)
  claim (result == :ran_out) == (trial.state == :ran_out)

  // A steady test is costing a defrost just while one could still count, before the week is up.
  claim if result is :awaiting_defrost | :costing_defrost {
    (result == :costing_defrost)
      == ((any from in 0..trial.readings.size {
        could_still_count(trial.readings, from, trial.assessment.steady, trial.criteria)
      })
        and every minute, reading in trial.readings {
          if reading.is_heated() { minute + 1 + trial.criteria.recovery_hours * 60 < 10_080 }
        })
  }

  match trial.state {
    :finished => :finished
    :ended_early => :ended_early
    :timed_out => :timed_out
    :ran_out => :ran_out
    :running if trial.assessment.cycles.is_empty() => :pulling_down
    :running if trial.assessment.blocks.is_empty() => :gathering
    :running if not trial.is_steady() => :settling
    :running if latest_defrost(trial) == :recovering and has_time_to_recover(trial) =>
      :costing_defrost
    :running => :awaiting_defrost
  }
}

pub fn latest_defrost(trial: Trial) -> Standing? {
  found = trial.assessment
  defrosts.latest_standing(
    trial.readings, found.cycles, found.defrosts, found.steady, trial.criteria,
  )
}

// A recovery ends with a start of the compressor, which has to come by the week's last minute.
pub fn has_time_to_recover(trial: Trial) -> Bool {
  too_late = min(trial.minutes(), longest_minutes - 1 - trial.criteria.recovery())
  not trial.readings[too_late..].any(reading => reading.is_heated())
}
