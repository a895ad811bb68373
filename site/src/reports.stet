// A report for each test that's over, and what they add up to.
import csv
import fields
import ./job { Job, early_stop }
import ./lab { Lab }
import ./stage
import ./stretch { Stretch }
import ./words

// The errors are in percent. A test that was ended before its first reading has no figure.
pub data Report {
  job: Int,
  fridge: Text,
  outcome: stage.Stage,
  minutes: Int,
  tolerance: Int,
  kwh: F64?,
  true_kwh: F64,
  error: F64?,
  early_error: F64?,
}

pub Report is fields.Fields

// A report says what its own test did, under the criteria that it ended with.
spec fn is_report_on(job: Job, report: Report) -> Bool {
  job.trial.state != :running
    and (report.outcome == :finished) == (job.trial.state == :finished)
    and report.minutes == job.trial.readings.size
    and report.tolerance == job.trial.criteria.tolerance
    and identical(report.kwh, job.trial.figure()?.kwh)
}

pub fn of(lab: Lab) -> List<Report> {
  claim every report in result {
    0 <= report.job < lab.jobs.size and is_report_on(lab.jobs[report.job], report)
  }

  // Each test that's over is reported just once.
  claim every index, job in lab.jobs {
    if job.trial.state != :running {
      any report in result { report.job == index }
    }
  }

  claim every i in 1..result.size { result[i - 1].job < result[i].job }

  var reports = List<Report>()
  for index, job in lab.jobs {
    if not job.trial.is_running() { reports.push(report_on(job, index)) }
  }

  reports
}

// This isn't given the lab, so nothing that changes there later can get into a report.
fn report_on(job: Job, index: Size) -> Report {
  Report {
    job: index,
    fridge: job.title(),
    outcome: stage.of(job.trial),
    minutes: job.trial.minutes(),
    tolerance: job.trial.criteria.tolerance,
    kwh: job.trial.figure()?.kwh,
    true_kwh: job.true_kwh,
    error: job.error(),
    early_error: job.error_at(early_stop),
  }
}

// Errors are averaged by size, so that one too high doesn't cancel one too low.
pub data Tally { count: Int, error: F64?, early_error: F64?, hours: F64? }

pub data Tallies { finished: Tally, unfinished: Tally }

pub fn tallies(reports: [Report]) -> Tallies {
  // A test that was ended early or timed out is never averaged with those that finished.
  claim identical(result.finished, tally(reports.filter(it => it.outcome == :finished)))
  claim result.finished.count + result.unfinished.count == reports.size

  Tallies {
    finished: tally(reports.filter(report => report.outcome == :finished)),
    unfinished: tally(reports.filter(report => report.outcome != :finished)),
  }
}

fn tally(reports: [Report]) -> Tally {
  Tally {
    count: reports.size,
    error: mean_size(reports.filter_map(report => report.error)),
    early_error: mean_size(reports.filter_map(report => report.early_error)),
    hours: mean_size(reports.map(report => F64(report.minutes) / 60.0)),
  }
}

fn mean_size(numbers: [F64]) -> F64? {
  if numbers.is_empty() { return none }
  numbers.sum(number => number.abs()) / F64(numbers.size)
}

// The reports as a spreadsheet, with the intervals and the criteria that each one used.
pub fn as_csv(lab: Lab) -> Text {
  var out = csv.Writer.for_people(',')
  out.write_row([
    "Fridge",
    "Room (C)",
    "Thermostat (C)",
    "Outcome",
    "Minutes",
    "Tolerance (%)",
    "Reported (kWh/year)",
    "True (kWh/year)",
    "Blocks (minutes)",
    "Defrosts (minutes)",
    "Before defrosts (minutes)",
    "Blocks",
    "Hours in a block",
    "Cycles in a block",
    "Temperature limit (C)",
    "Recovery hours",
  ])

  for report in of(lab) { out.write_row(cells(report, lab.jobs[report.job])) }
  "\u{feff}{out.take_text()}"  // Excel needs this mark to read the file as UTF-8.
}

fn cells(report: Report, job: Job) -> List<Text> {
  (setup, found, criteria) = (job.rig.setup, job.trial.assessment, job.trial.criteria)
  counted = found.counted_defrosts()
  [
    report.fridge,
    setup.room.degrees.to_fixed(0),
    setup.thermostat.degrees.to_fixed(0),
    report.outcome.label,
    "{report.minutes}",
    words.tenths(report.tolerance),
    report.kwh.map(kwh => kwh.to_fixed(1)) else "",
    report.true_kwh.to_fixed(1),
    listed(found.blocks.map(block => block.stretch)),
    listed(counted.map(defrost => defrost.stretch)),
    listed(
      counted.map(it => it.lead_in?.stretch else panic("a defrost only counts after a block"))
    ),
    "{criteria.block_count}",
    "{criteria.block_hours}",
    "{criteria.block_cycles}",
    words.hundredths(criteria.drift),
    "{criteria.recovery_hours}",
  ]
}

fn listed(stretches: [Stretch]) -> Text { stretches.map(it => "{it.from} to {it.to}").join("; ") }
