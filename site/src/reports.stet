// A report for each test that's over, and what they add up to.
import csv
import fields
import ./job { Job, early_stop }
import ./lab { Lab }
import ./stage
import ./stretch { Stretch }
import ./words

// The errors are in percent. A test that was ended before its first reading has no figure.
pub data Report {
  job: Int,
  fridge: Text,
  outcome: stage.Stage,
  minutes: Int,
  tolerance: Int,
  kwh: F64?,
  true_kwh: F64,
  error: F64?,
  early_error: F64?,
}

pub Report is fields.Fields

pub fn of(lab: Lab) -> List<Report> {
  var reports = List<Report>()
  for index, job in lab.jobs {
    if job.trial.is_running() { continue }
    reports.push(Report {
      job: index,
      fridge: job.title(),
      outcome: stage.of(job.trial),
      minutes: job.trial.minutes(),
      tolerance: job.trial.criteria.tolerance,
      kwh: job.trial.figure()?.kwh,
      true_kwh: job.true_kwh,
      error: job.error(),
      early_error: job.error_at(early_stop),
    })
  }

  reports
}

// Errors are averaged by size, so that one too high doesn't cancel one too low.
pub data Tally { count: Int, error: F64?, early_error: F64?, hours: F64? }

pub fn tally(reports: [Report]) -> Tally {
  Tally {
    count: reports.size,
    error: mean_size(reports.filter_map(report => report.error)),
    early_error: mean_size(reports.filter_map(report => report.early_error)),
    hours: mean_size(reports.map(report => F64(report.minutes) / 60.0)),
  }
}

fn mean_size(numbers: [F64]) -> F64? {
  if numbers.is_empty() { return none }
  numbers.sum(number => number.abs()) / F64(numbers.size)
}

// The reports as a spreadsheet, with the intervals that each one used.
pub fn as_csv(lab: Lab) -> Text {
  var out = csv.Writer.for_people(',')
  out.write_row([
    "Fridge",
    "Room (C)",
    "Thermostat (C)",
    "Outcome",
    "Minutes",
    "Tolerance (%)",
    "Reported (kWh/year)",
    "True (kWh/year)",
    "Blocks (minutes)",
    "Defrosts (minutes)",
  ])

  for report in of(lab) { out.write_row(cells(report, lab.jobs[report.job])) }
  "\u{feff}{out.take_text()}"  // Excel needs this mark to read the file as UTF-8.
}

fn cells(report: Report, job: Job) -> List<Text> {
  (setup, found) = (job.rig.setup, job.trial.assessment)
  [
    report.fridge,
    setup.room.degrees.to_fixed(0),
    setup.thermostat.degrees.to_fixed(0),
    report.outcome.label,
    "{report.minutes}",
    words.tenths(report.tolerance),
    report.kwh.map(kwh => kwh.to_fixed(1)) else "",
    report.true_kwh.to_fixed(1),
    listed(found.blocks.map(block => block.stretch)),
    listed(found.counted_defrosts().map(defrost => defrost.stretch)),
  ]
}

fn listed(stretches: [Stretch]) -> Text { stretches.map(it => "{it.from} to {it.to}").join("; ") }

test "a tally averages the size of the errors that there are" {
  blank = Report {
    job: 0,
    fridge: "",
    outcome: :finished,
    minutes: 0,
    tolerance: 15,
    kwh: none,
    true_kwh: 1.0,
    error: none,
    early_error: none,
  }

  reports = [
    blank,
    Report { ..blank, minutes: 600, error: -3.0 },
    Report { ..blank, minutes: 1200, error: 1.0, early_error: 50.0 },
  ]

  expect tally(reports) == Tally { count: 3, error: 2.0, early_error: 50.0, hours: 10.0 }
  expect tally([]) == Tally { count: 0, error: none, early_error: none, hours: none }
}
