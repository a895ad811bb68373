import ./criteria { Criteria }
import ./log_file
import ./log_helpers { plain_log, plain_log_without }
import ./logged { Conditions }
import ./models { Setup }
import ./page_helpers { mean_watts, watt_hours }
import ./trial

// No two of its tests that are over have the same outcome, room, thermostat or tolerance, and none
// has the tolerance that the lab has now. The first has a defrost that counted and one that didn't.
fn mixed_lab() -> Lab {
  var lab = Lab(1, 3)
  lab.advance(1)
  lab.restart(0, Setup { room: :tropical, thermostat: :cold })
  lab.restart(1, Setup { room: :cool, thermostat: :mild })
  lab.set_criteria(Criteria { tolerance: 7 })
  lab.advance(90)
  lab.end_early(1)

  lab.set_criteria(Criteria { tolerance: 25 })
  while lab.jobs[0].rig.fridge.phase is not :heating(_) { lab.advance(1) }
  lab.upset(0, :open_door)
  while lab.jobs[0].trial.is_running() {
    lab.upset(2, :open_door)
    lab.advance(60)
  }

  lab.set_criteria(Criteria { block_count: 5, tolerance: 1 })
  lab.advance(trial.longest_minutes)
  lab.set_criteria(Criteria { tolerance: 99 })
  lab
}

fn sheet_of(lab: Lab) -> List<List<Text>> { csv.rows(as_csv(lab), ',') }

// Reads a cell such as "10 to 20; 20 to 35".
fn intervals_in(cell: Str) -> List<(Int, Int)> {
  cell.split(';').list().map(part => {
    [from, "to", to] = part.words().list() else panic("{part} isn't an interval")
    (from.to_int() else panic("no start"), to.to_int() else panic("no end"))
  })
}

test "each row of the spreadsheet has its own test's setup, outcome and tolerance" {
  expect sheet_of(mixed_lab()).map(row => row[..6].join(" | ")) == [
    "Fridge | Room (C) | Thermostat (C) | Outcome | Minutes | Tolerance (%)",
    "Mammoth 700 #1 | 32 | 2 | Finished | 3577 | 2.5",
    "Thrift 210 #2 | 16 | 7 | Ended early | 90 | 0.7",
    "Boreal 300 #3 | 25 | 4 | Timed out | 10080 | 0.1",
  ]
}

test "the spreadsheet lists just the intervals from which each figure was worked out" {
  lab = mixed_lab()
  [titles, finished, ended, timed_out] = sheet_of(lab) else panic("three tests are over")
  expect titles[6..] == [
    "Reported (kWh/year)",
    "True (kWh/year)",
    "Blocks (minutes)",
    "Defrosts (minutes)",
    "Before defrosts (minutes)",
    "Blocks",
    "Hours in a block",
    "Cycles in a block",
    "Temperature limit (C)",
    "Recovery hours",
    "Defrost interval (h)",
    "Missing minutes",
  ]

  // A year has 8,760 hours, and a Mammoth defrosts every 30.
  mammoth = lab.jobs[0].trial
  expect mammoth.assessment.defrosts.map(it => it.standing) == [:spoiled, :counted]
  [first, _, last] = intervals_in(finished[8]) else panic("it should list three blocks")
  [(from, to)] = intervals_in(finished[9]) else panic("it should list one defrost")
  watts = mean_watts(mammoth.readings[first.0..last.1])
  cost = watt_hours(mammoth.readings[from..to]) - watts * F64(to - from) / 60.0
  expect finished[6] == ((watts + cost / 30.0) * 8.76).to_fixed(1)

  [(lead_from, lead_to)] = intervals_in(finished[10]) else panic("it should list one block")
  expect lead_to == from
    and (mean_watts(mammoth.readings[lead_from..lead_to]) / watts - 1.0).abs() < 0.05

  expect ended[8..] == ["", "", "", "3", "3", "2", "0.20", "3", "22", "0"]
  expect ended[6] == (mean_watts(lab.jobs[1].trial.readings) * 8.76).to_fixed(1)

  boreal = lab.jobs[2].trial
  blocks = intervals_in(timed_out[8])
  expect blocks.size == 5
    and boreal.assessment.defrosts.size == 4
    and timed_out[9..12] == ["", "", "5"]
  expect timed_out[6] == (mean_watts(boreal.readings[blocks[0].0..blocks[4].1]) * 8.76).to_fixed(1)
}

test "a row stays as it was when its chamber and the lab move on" {
  var lab = Lab(1, 7)
  lab.advance(60)
  lab.end_early(0)
  sheet = as_csv(lab)
  lab.advance(120)
  lab.restart(6, Setup { room: :cool, thermostat: :cold })
  lab.set_criteria(Criteria { tolerance: 99 })
  expect lab.jobs[6].chamber == 0 and as_csv(lab) == sheet
}

test "a test that timed out is tallied with the one that was ended" {
  Tallies { finished, unfinished } = tallies(of(mixed_lab()))
  expect (finished.count, finished.hours) == (1, 3577.0 / 60.0)
  expect (unfinished.count, unfinished.hours) == (2, (1.5 + 168.0) / 2.0)
}

// One log finishes, and the other runs out.
fn open_logs(edit lab: Lab) {
  lab.open_log("=gaps.csv", log_file.read(plain_log_without(30, 44), 25), Conditions {})
  cold = Conditions { room: 26, defrost_hours: 200 }
  lab.open_log("cold.csv", log_file.read(plain_log(), 26), cold)
}

test "a log's row has no thermostat or true use, and its name can't run as a formula" {
  var lab = Lab(1, 1)
  lab.advance(1)
  open_logs(edit lab)
  lab.end_early(0)
  sheet = sheet_of(lab).map(row => row.join(","))
  expect sheet[1].starts_with("Mammoth 700 #1,") and sheet[1].ends_with(",30,0")
  expect sheet[2..] == [
    "'=gaps.csv,25,,Finished,1211,1.5,333.9,,430 to 610; 610 to 790; 790 to 970,970 to 1210,"
      + "790 to 970,3,3,2,0.20,3,24,15",
    "cold.csv,26,,Log ran out,2880,1.5,337.5,,,,,3,3,2,0.20,3,200,0",
  ]
}

test "logs stay out of the averages" {
  var lab = mixed_lab()
  before = tallies(of(lab))
  open_logs(edit lab)
  expect of(lab).size == 5 and tallies(of(lab)) == before
}

test "a tally averages the size of the errors that there are" {
  blank = Report {
    pick: :job(0),
    fridge: "",
    outcome: :finished,
    minutes: 0,
    tolerance: 15,
    kwh: none,
    true_kwh: 1.0,
    error: none,
    early_error: none,
  }

  reports = [
    blank,
    Report { ..blank, minutes: 600, error: -3.0 },
    Report { ..blank, minutes: 1200, error: 1.0, early_error: 50.0 },
  ]

  expect tally(reports) == Tally { count: 3, error: 2.0, early_error: 50.0, hours: 10.0 }
  expect tally([]) == Tally { count: 0, error: none, early_error: none, hours: none }
}

// The columns are read by their titles, and a criterion that's added later would fail this too.
test "any criteria that a test ended under can be read back from its row" (criteria: Criteria) {
  var lab = Lab(1, 1)
  lab.advance(1)
  lab.set_criteria(criteria)
  lab.end_early(0)
  lab.set_criteria(Criteria {})
  sheet = sheet_of(lab)
  expect criteria == Criteria {
    block_count: digits_under(sheet, "Blocks"),
    block_hours: digits_under(sheet, "Hours in a block"),
    block_cycles: digits_under(sheet, "Cycles in a block"),
    tolerance: digits_under(sheet, "Tolerance (%)"),
    drift: digits_under(sheet, "Temperature limit (C)"),
    recovery_hours: digits_under(sheet, "Recovery hours"),
  }
}

// Reads the first result's cell without its point, so that "0.20" is 20.
fn digits_under(sheet: [List<Text>], title: Str) -> Int {
  column = sheet[0].find(title) else panic("there's no column for {title}")
  sheet[1][column].replace(".", "").to_int() else panic("{title} isn't a number")
}
