import ./criteria { Criteria }
import ./models { Setup }
import ./pages { mean_watts, watt_hours }
import ./trial

// No two of its tests that are over have the same outcome, room, thermostat or tolerance, and none
// has the tolerance that the lab has now. The first has a defrost that counted and one that didn't.
fn mixed_lab() -> Lab {
  var lab = Lab(1, 3)
  lab.advance(1)
  lab.restart(0, Setup { room: :tropical, thermostat: :cold })
  lab.restart(1, Setup { room: :cool, thermostat: :mild })
  lab.set_criteria(Criteria { tolerance: 7 })
  lab.advance(90)
  lab.end_early(1)

  lab.set_criteria(Criteria { tolerance: 25 })
  while lab.jobs[0].rig.fridge.phase is not :heating(_) { lab.advance(1) }
  lab.upset(0, :open_door)
  while lab.jobs[0].trial.is_running() {
    lab.upset(2, :open_door)
    lab.advance(60)
  }

  lab.set_criteria(Criteria { block_count: 5, tolerance: 1 })
  lab.advance(trial.longest_minutes)
  lab.set_criteria(Criteria { tolerance: 99 })
  lab
}

fn sheet_of(lab: Lab) -> List<List<Text>> { csv.rows(as_csv(lab), ',') }

// Reads a cell such as "10 to 20; 20 to 35".
fn intervals_in(cell: Str) -> List<(Int, Int)> {
  cell.split(';').list().map(part => {
    [from, "to", to] = part.words().list() else panic("{part} isn't an interval")
    (from.to_int() else panic("no start"), to.to_int() else panic("no end"))
  })
}

test "each row of the spreadsheet has its own test's setup, outcome and tolerance" {
  expect sheet_of(mixed_lab()).map(row => row[..6].join(" | ")) == [
    "Fridge | Room (C) | Thermostat (C) | Outcome | Minutes | Tolerance (%)",
    "Mammoth 700 #1 | 32 | 2 | Finished | 3577 | 2.5",
    "Thrift 210 #2 | 16 | 7 | Ended early | 90 | 0.7",
    "Boreal 300 #3 | 25 | 4 | Timed out | 10080 | 0.1",
  ]
}

test "the spreadsheet lists just the intervals from which each figure was worked out" {
  lab = mixed_lab()
  [titles, finished, ended, timed_out] = sheet_of(lab) else panic("three tests are over")
  expect titles[6..] == [
    "Reported (kWh/year)",
    "True (kWh/year)",
    "Blocks (minutes)",
    "Defrosts (minutes)",
    "Before defrosts (minutes)",
    "Blocks",
    "Hours in a block",
    "Cycles in a block",
    "Temperature limit (C)",
    "Recovery hours",
  ]

  // A year has 8,760 hours, and a Mammoth defrosts every 30.
  mammoth = lab.jobs[0].trial
  expect mammoth.assessment.defrosts.map(it => it.standing) == [:spoiled, :counted]
  [first, _, last] = intervals_in(finished[8]) else panic("it should list three blocks")
  [(from, to)] = intervals_in(finished[9]) else panic("it should list one defrost")
  watts = mean_watts(mammoth.readings[first.0..last.1])
  cost = watt_hours(mammoth.readings[from..to]) - watts * F64(to - from) / 60.0
  expect finished[6] == ((watts + cost / 30.0) * 8.76).to_fixed(1)

  [(lead_from, lead_to)] = intervals_in(finished[10]) else panic("it should list one block")
  expect lead_to == from
    and (mean_watts(mammoth.readings[lead_from..lead_to]) / watts - 1.0).abs() < 0.05

  expect ended[8..] == ["", "", "", "3", "3", "2", "0.20", "3"]
  expect ended[6] == (mean_watts(lab.jobs[1].trial.readings) * 8.76).to_fixed(1)

  boreal = lab.jobs[2].trial
  blocks = intervals_in(timed_out[8])
  expect blocks.size == 5
    and boreal.assessment.defrosts.size == 4
    and timed_out[9..12] == ["", "", "5"]
  expect timed_out[6] == (mean_watts(boreal.readings[blocks[0].0..blocks[4].1]) * 8.76).to_fixed(1)
}

test "a row stays as it was when its chamber and the lab move on" {
  var lab = Lab(1, 7)
  lab.advance(60)
  lab.end_early(0)
  sheet = as_csv(lab)
  lab.advance(120)
  lab.restart(6, Setup { room: :cool, thermostat: :cold })
  lab.set_criteria(Criteria { tolerance: 99 })
  expect lab.jobs[6].chamber == 0 and as_csv(lab) == sheet
}

test "a test that timed out is tallied with the one that was ended" {
  Tallies { finished, unfinished } = tallies(of(mixed_lab()))
  expect (finished.count, finished.hours) == (1, 3577.0 / 60.0)
  expect (unfinished.count, unfinished.hours) == (2, (1.5 + 168.0) / 2.0)
}

test "a tally averages the size of the errors that there are" {
  blank = Report {
    job: 0,
    fridge: "",
    outcome: :finished,
    minutes: 0,
    tolerance: 15,
    kwh: none,
    true_kwh: 1.0,
    error: none,
    early_error: none,
  }

  reports = [
    blank,
    Report { ..blank, minutes: 600, error: -3.0 },
    Report { ..blank, minutes: 1200, error: 1.0, early_error: 50.0 },
  ]

  expect tally(reports) == Tally { count: 3, error: 2.0, early_error: 50.0, hours: 10.0 }
  expect tally([]) == Tally { count: 0, error: none, early_error: none, hours: none }
}

// The columns are read by their titles, and a criterion that's added later would fail this too.
test "any criteria that a test ended under can be read back from its row" (criteria: Criteria) {
  var lab = Lab(1, 1)
  lab.advance(1)
  lab.set_criteria(criteria)
  lab.end_early(0)
  lab.set_criteria(Criteria {})
  sheet = sheet_of(lab)
  expect criteria == Criteria {
    block_count: digits_under(sheet, "Blocks"),
    block_hours: digits_under(sheet, "Hours in a block"),
    block_cycles: digits_under(sheet, "Cycles in a block"),
    tolerance: digits_under(sheet, "Tolerance (%)"),
    drift: digits_under(sheet, "Temperature limit (C)"),
    recovery_hours: digits_under(sheet, "Recovery hours"),
  }
}

// Reads the first result's cell without its point, so that "0.20" is 20.
fn digits_under(sheet: [List<Text>], title: Str) -> Int {
  column = sheet[0].find(title) else panic("there's no column for {title}")
  sheet[1][column].replace(".", "").to_int() else panic("{title} isn't a number")
}
