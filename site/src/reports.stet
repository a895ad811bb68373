// A report for each test that's over, and what they add up to.
import csv
import fields
import ./job { early_stop }
import ./lab { Lab, Pick }
import ./logged { Logged }
import ./models { Thermostat }
import ./stage
import ./stretch { Stretch }
import ./trial { Trial }
import ./words

// The errors are in percent. A test that was ended before its first reading has no figure.
pub data Report {
  pick: Pick,
  fridge: Text,
  outcome: stage.Stage,
  minutes: Int,
  tolerance: Int,
  kwh: F64?,
  true_kwh: F64? = none,
  error: F64? = none,
  early_error: F64? = none,
}

pub Report is fields.Fields

pub fn Report.is_log(self) -> Bool { @pick is :log(_) }

// A report says what its own test did, under the criteria that it ended with.
spec fn is_report_on(trial: Trial, report: Report) -> Bool {
  trial.state != :running
    and (report.outcome == :finished) == (trial.state == :finished)
    and report.minutes == trial.readings.size
    and report.tolerance == trial.criteria.tolerance
    and identical(report.kwh, trial.figure()?.kwh)
}

// A log goes by its file's name, and has no truth to be compared with.
spec fn is_report_on_log(log: Logged, report: Report) -> Bool {
  is_report_on(log.trial, report)
    and report.fridge == log.name
    and report.true_kwh is none
    and report.error is none
    and report.early_error is none
}

// Fridges are in the order of the line. Logs come after those, in the order that they were opened.
spec fn comes_before(earlier: Pick, later: Pick) -> Bool {
  match (earlier, later) {
    (:job(a), :job(b)) | (:log(a), :log(b)) => a < b
    (:job(_), :log(_)) => true
    (:log(_), :job(_)) => false
  }
}

pub fn of(lab: Lab) -> List<Report> {
  claim every report in result {
    match report.pick {
      :job(index) => index < lab.jobs.size and is_report_on(lab.jobs[index].trial, report)
      :log(index) => index < lab.logs.size and is_report_on_log(lab.logs[index], report)
    }
  }

  // Each test that's over is reported just once.
  claim every index, job in lab.jobs {
    if job.trial.state != :running {
      any report in result { report.pick == :job(index) }
    }
  }

  claim every index in 0..lab.logs.size {
    any report in result { report.pick == :log(index) }
  }

  claim every i in 1..result.size { comes_before(result[i - 1].pick, result[i].pick) }

  var reports = List<Report>()
  for index, job in lab.jobs {
    if job.trial.is_running() { continue }
    reports.push(Report {
      ..report_on(job.trial, job.title(), :job(index)),
      true_kwh: job.true_kwh,
      error: job.error(),
      early_error: job.error_at(early_stop),
    })
  }

  for index, log in lab.logs { reports.push(report_on(log.trial, log.name, :log(index))) }

  reports
}

// This isn't given the lab, so nothing that changes there later can get into a report.
fn report_on(trial: Trial, fridge: Text, pick: Pick) -> Report {
  Report {
    pick,
    fridge,
    outcome: stage.of(trial),
    minutes: trial.minutes(),
    tolerance: trial.criteria.tolerance,
    kwh: trial.figure()?.kwh,
  }
}

// Errors are averaged by size, so that one too high doesn't cancel one too low.
pub data Tally { count: Int, error: F64?, early_error: F64?, hours: F64? }

pub data Tallies { finished: Tally, unfinished: Tally }

pub fn tallies(reports: [Report]) -> Tallies {
  // A test that was ended early or timed out is never averaged with those that finished.
  // A log is in neither tally.
  claim identical(
    result.finished,
    tally(reports.filter(it => not it.is_log() and it.outcome == :finished)),
  )
  claim identical(
    result.unfinished,
    tally(reports.filter(it => not it.is_log() and it.outcome != :finished)),
  )
  claim result.finished.count + result.unfinished.count == reports.count(it => not it.is_log())

  Tallies {
    finished: tally(reports.filter(it => not it.is_log() and it.outcome == :finished)),
    unfinished: tally(reports.filter(it => not it.is_log() and it.outcome != :finished)),
  }
}

fn tally(reports: [Report]) -> Tally {
  Tally {
    count: reports.size,
    error: mean_size(reports.filter_map(report => report.error)),
    early_error: mean_size(reports.filter_map(report => report.early_error)),
    hours: mean_size(reports.map(report => F64(report.minutes) / 60.0)),
  }
}

fn mean_size(numbers: [F64]) -> F64? {
  if numbers.is_empty() { return none }
  numbers.sum(number => number.abs()) / F64(numbers.size)
}

table Column      | title: Str {
  fridge          | "Fridge"
  room            | "Room (C)"
  thermostat      | "Thermostat (C)"
  outcome         | "Outcome"
  minutes         | "Minutes"
  tolerance       | "Tolerance (%)"
  kwh             | "Reported (kWh/year)"
  true_kwh        | "True (kWh/year)"
  blocks          | "Blocks (minutes)"
  defrosts        | "Defrosts (minutes)"
  lead_ins        | "Before defrosts (minutes)"
  block_count     | "Blocks"
  block_hours     | "Hours in a block"
  block_cycles    | "Cycles in a block"
  drift           | "Temperature limit (C)"
  recovery_hours  | "Recovery hours"
  defrost_hours   | "Defrost interval (h)"
  missing_minutes | "Missing minutes"
}

// The reports as a spreadsheet, with the intervals and the criteria that each one used.
pub fn as_csv(lab: Lab) -> Text {
  var out = csv.Writer.for_people(',')
  out.write_row(Column.all.map(column => Text(column.title)))
  for report in of(lab) {
    out.write_row(match report.pick {
      :job(index) => {
        setup = lab.jobs[index].rig.setup
        cells(report, lab.jobs[index].trial, setup.room.setting(), setup.thermostat)
      }
      :log(index) => cells(report, lab.logs[index].trial, lab.logs[index].conditions.room, none)
    })
  }

  "\u{feff}{out.take_text()}"  // Excel needs this mark to read the file as UTF-8.
}

fn cells(report: Report, trial: Trial, room: Int, thermostat: Thermostat?) -> List<Text> {
  (found, criteria) = (trial.assessment, trial.criteria)
  counted = found.counted_defrosts()
  Column.all.map(column => match column {
    :fridge => report.fridge
    :room => "{room}"
    :thermostat => thermostat?.degrees.to_fixed(0) else ""
    :outcome => report.outcome.label
    :minutes => "{report.minutes}"
    :tolerance => words.tenths(report.tolerance)
    :kwh => report.kwh.map(kwh => kwh.to_fixed(1)) else ""
    :true_kwh => report.true_kwh.map(kwh => kwh.to_fixed(1)) else ""
    :blocks => listed(found.blocks.map(block => block.stretch))
    :defrosts => listed(counted.map(defrost => defrost.stretch))
    :lead_ins => listed(
      counted.map(it => it.lead_in?.stretch else panic("a defrost only counts after a block"))
    )
    :block_count => "{criteria.block_count}"
    :block_hours => "{criteria.block_hours}"
    :block_cycles => "{criteria.block_cycles}"
    :drift => words.hundredths(criteria.drift)
    :recovery_hours => "{criteria.recovery_hours}"
    :defrost_hours => trial.defrost_hours.to_fixed(0)
    :missing_minutes => "{trial.missing_minutes()}"
  })
}

fn listed(stretches: [Stretch]) -> Text { stretches.map(it => "{it.from} to {it.to}").join("; ") }
