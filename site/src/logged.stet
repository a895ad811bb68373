// A test that was run elsewhere and is judged from its log, as if it had run in a chamber.
import ./assessment { assess }
import ./baseline { Baseline }
import ./criteria { Criteria }
import ./log_file { Contents }
import ./log_minute { Row, is_calm_row, readings_of }
import ./reading { RoomSetting }
import ./trial { Trial, could_finish, has_kept_its_criteria, longest_minutes }

pub type DefrostHours = Int where 1 <= it <= 200

// What the engineer says about a log, since the file doesn't.
pub data Conditions { room: RoomSetting = 25, defrost_hours: DefrostHours = 24 }

pub type Logged {
  pub readonly name: Text,
  pub readonly conditions: Conditions,
  pub readonly trial: Trial,
  // How far the log goes on after its test is over.
  pub readonly unused_minutes: Int,
}
  // It's over as soon as it's opened, and nobody ended it.
  claim @trial.state is :finished | :timed_out | :ran_out
  claim identical(@trial.defrost_hours, F64(@conditions.defrost_hours))

pub fn Logged.new(
  name: Str,
  contents: Contents,
  conditions: Conditions,
  criteria: Criteria,
) -> Logged {
  claim result.name == name and result.conditions == conditions
  claim result.trial.criteria == criteria
  claim result.trial.readings.is_prefix_of(contents.readings)
  claim result.trial.minutes() + result.unused_minutes == contents.last_minute + 1

  // It finishes in the first minute that it can, and nothing else stops it short.
  claim every minute in 0..result.trial.minutes() {
    not could_finish(contents.readings[..minute], criteria)
  }

  claim result.trial.state == :finished or result.trial.readings == contents.readings

  var trial = Trial(criteria, F64(conditions.defrost_hours))
  for at, reading in contents.readings {
    invariant trial.criteria == criteria and trial.state is not :ended_early | :ran_out
    invariant trial.minutes() <= at and trial.readings == contents.readings[..trial.minutes()]
    invariant trial.state == :finished or trial.minutes() == at
    invariant every minute in 0..trial.minutes() {
      not could_finish(contents.readings[..minute], criteria)
    }

    trial.record(reading)
  }

  trial.run_out()
  unused_minutes = contents.last_minute - (trial.minutes() - 1)
  Logged { name, conditions, trial, unused_minutes }
}

pub fn Logged.baseline(self) -> Baseline {
  :last_figure(@trial.figure()?.kwh else panic("a log has a complete row"))
}

// A test that ran under one set of criteria comes out the same if its readings are opened as a log.
pub proof fn repeats_a_test(trial: Trial, name: Str, contents: Contents, conditions: Conditions) {
  require has_kept_its_criteria(trial) and contents.readings == trial.readings
  require identical(trial.defrost_hours, F64(conditions.defrost_hours))
  claim if Logged(name, contents, conditions, trial.criteria) returns log {
    log.trial.readings == trial.readings
      and log.trial.assessment == trial.assessment
      and identical(log.trial.figure(), trial.figure())
  }

  prove every minute in 0..trial.readings.size {
    not could_finish(trial.readings[..minute], trial.criteria)
  }

  prove if Logged(name, contents, conditions, trial.criteria) returns log {
    log.trial.readings == trial.readings[..log.trial.minutes()]
      and if log.trial.state == :finished { could_finish(log.trial.readings, trial.criteria) }
  }
}

// The brief's first rule, for every row of a log and however much of the log its test took.
pub proof fn keeps_every_row_calm(
  minutes: [List<Row>],
  length: Size,
  room: RoomSetting,
  criteria: Criteria,
) {
  require length <= minutes.size <= longest_minutes
  claim if readings_of(minutes, room) returns readings {
    if assess(readings[..length], criteria).steady is some(steady) {
      every minute in steady.from..=steady.to {
        every row in minutes[minute] { is_calm_row(row, room) }
      }
    }
  }
}
