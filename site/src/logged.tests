import csv
import test_tabs { css }
import ./criteria { Preset }
import ./job { Job }
import ./log_helpers {
  file_of, plain_log, plain_log_with, plain_log_without, plain_rows, rows_without_defrosts,
}
import ./models { Model, Setup, Unit }
import ./page_helpers {
  choose_criteria, download_readings, interval_row, open_log, paused_page, pick_result, result_row,
  text_of,
}
import ./rig { Upset }
import ./stretch { Stretch }
import ./trace_helpers { Piece, hourly, spell, trace, trial_of }
import ./words

fn opened(
  text: Str,
  conditions: Conditions = Conditions {},
  criteria: Criteria = Criteria {},
) -> Logged {
  Logged("log.csv", log_file.read(text, conditions.room), conditions, criteria)
}

fn outcome(log: Logged) -> Text {
  kwh = log.trial.figure()?.kwh else panic("a log has a complete row")
  "{log.trial.state.name} after {words.duration(log.trial.minutes())} with {kwh.to_fixed(1)}"
}

fn times(stretch: Stretch) -> Text {
  "{words.elapsed(stretch.from)} to {words.elapsed(stretch.to)}"
}

fn blocks_of(log: Logged) -> List<Text> { log.trial.assessment.blocks.map(it => times(it.stretch)) }

fn defrosts_of(log: Logged) -> List<Text> {
  log.trial.assessment.defrosts.map(it => "{times(it.stretch)} {it.standing.name}")
}

const on_the_first_defrost = "finished after 20 h 11 min with 333.9"
const on_the_second_defrost = "finished after 44 h 11 min with 341.2"

test "a log finishes in the first minute that it can" {
  log = opened(plain_log())
  expect outcome(log) == on_the_first_defrost and log.unused_minutes == 27 * 60 + 49
  expect blocks_of(log) == ["7:10 to 10:10", "10:10 to 13:10", "13:10 to 16:10"]
  expect defrosts_of(log) == ["16:10 to 20:10 counted"]
  expect outcome(opened(plain_log(), conditions: Conditions { defrost_hours: 48 }))
    == "finished after 20 h 11 min with 318.8"

  expect outcome(opened(file_of(plain_rows()[..1211]))) == on_the_first_defrost
  expect outcome(opened(file_of(plain_rows()[..1210]))) == "ran_out after 20 h 10 min with 303.7"
}

test "the blocks keep clear of a missing minute" {
  log = opened(each(plain_log_without(600, 600), plain_log_with(600, "600,2,4,25,")))
  expect outcome(log) == on_the_first_defrost and log.trial.missing_minutes() == 1
  expect blocks_of(log) == ["0:10 to 3:10", "3:10 to 6:10", "6:10 to 9:10"]
}

test "a start that follows a missing minute isn't one" {
  log = opened(plain_log_without(969, 969))
  expect defrosts_of(log)[0] == "15:10 to 20:10 spoiled" and outcome(log) == on_the_second_defrost
}

test "a heater that comes on halfway through a minute has that minute, at its average" {
  rows = [2, 2, 2, 250, 250, 250].map(watts => "999,{watts},4,25,0")
  log = opened(plain_log_with(999, rows.join("\n")))
  expect log.trial.readings[999].is_heated() and log.trial.readings[999].power == 1260
  expect defrosts_of(log) == ["16:10 to 20:10 counted"]
}

// README.md gives this as a limit.
test "a meter that catches the compressor's inrush at every start never gives a block" {
  var rows = plain_rows()
  for minute in 10..2880 by 60 { rows[minute] = "{minute},700,4,25,0\n{minute},100,4,25,0" }
  log = opened(file_of(rows))
  expect log.trial.state == :ran_out and blocks_of(log).is_empty()
}

test "missing minutes and an open door share the 15 minutes that are let pass" {
  expect outcome(opened(plain_log_without(30, 44))) == on_the_first_defrost
  for (text, standing) in [
    (plain_log_without(30, 45), "after_gap"),
    (plain_log_without(40, 45, door_minutes: 10), "after_gap"),
    (plain_log_without(46, 51, door_minutes: 16), "frosted"),
  ] {
    log = opened(text)
    expect defrosts_of(log)[0] == "16:10 to 20:10 {standing}"
    expect outcome(log) == on_the_second_defrost
  }
}

test "a minute that's missing just after the heater rules out two defrosts" {
  log = opened(plain_log_without(1020, 1020))
  expect defrosts_of(log) == ["16:10 to 20:10 spoiled", "40:10 to 44:10 after_gap"]
  expect outcome(log) == "ran_out after 48 h with 303.7"
}

test "a log with no blocks reports the average of the minutes that it has" {
  log = opened(file_of(plain_rows()[..100] + plain_rows()[160..300]))
  expect outcome(log) == "ran_out after 5 h with 303.7" and log.trial.missing_minutes() == 60
  expect blocks_of(log).is_empty() and log.unused_minutes == 0
}

test "only the minutes within the test are counted as missing" {
  expect opened(plain_log_without(1211, 1300)).trial.missing_minutes() == 0
  expect opened(plain_log_without(0, 4)).trial.missing_minutes() == 5
}

test "a log times out at a week" {
  (rows, expected, unused) = each(
    (10_079, "ran_out after 167 h 59 min with 303.7", 0),
    (10_080, "timed_out after 168 h with 303.7", 0),
    (12_000, "timed_out after 168 h with 303.7", 1920),
  )

  log = opened(file_of(rows_without_defrosts(rows)))
  expect outcome(log) == expected and log.unused_minutes == unused
}

test "the room is rounded, and then compared with its setting" {
  expect outcome(opened(plain_log_with(1100, "1100,100,4,25.504,0"))) == on_the_first_defrost
  expect outcome(opened(plain_log_with(1100, "1100,100,4,25.505,0"))) == on_the_second_defrost
  log = opened(plain_log(), conditions: Conditions { room: 26 })
  expect outcome(log) == "ran_out after 48 h with 337.5" and blocks_of(log).is_empty()
}

fn expect_the_same_trial_when_reopened(trial: Trial, conditions: Conditions) {
  text = log_file.write(trial.readings, conditions.room)
  log = opened(text, conditions: conditions, criteria: trial.criteria)
  expect log.trial.readings == trial.readings and log.trial.assessment == trial.assessment
  for minute in 0..=trial.minutes() {
    expect log.trial.figure_at(minute) == trial.figure_at(minute)
  }
}

test "a simulated test's download gives the same length, intervals and figure" (
  model: Model,
  setup: Setup,
  preset: Preset,
  upsets: [(Upset?, u8); 4],
) {
  set_time_limit(120s)
  var job = Job(Unit { number: 1, model, leak: model.leak, seed: 3 }, 0, setup, preset.criteria)
  job.run()
  for (upset, pause) in upsets {
    if upset is some(it) { job.upset(it) }
    for _ in 0..Int(pause) * 4 { job.run() }
  }

  defrost_hours = model.defrost_hours.to_int() else panic("an interval is whole hours")
  expect_the_same_trial_when_reopened(job.trial, Conditions {
    room: setup.room.setting(),
    defrost_hours,
  })
}

test "so does that of a test with missing minutes" (pieces: List<Piece>) {
  trial = trial_of("?.{spell(pieces)}", criteria: hourly)
  expect_the_same_trial_when_reopened(trial, Conditions { defrost_hours: 20 })
}

// A finished test's download stops short of its log, so it can't lean on the minute after its last.
test "so does that of a log whose minutes have further rows" (
  pieces: List<Piece>,
  further: List<(u8, u8)>,
) {
  readings = trace("..C.C.C.C.C.{spell(pieces)}HC.C.C", minutes: 30)
  var rows = log_file.write(readings, 25).lines()[1..].map(row => Text(row))
  cells = ["250,4,25,0", "700,,,", "2,4,25,0", "0,4,25,0", "2,4,26,0", ",,24,"]
  for (place, choice) in further {
    // It's a minute in which the load may change, or one beside that.
    minute = (Int(place) / 3 * 30 + Int(place) % 3 - 1).floor_mod(rows.size)
    rows[minute].add("\n{minute},{cells[Int(choice) % cells.size]}")
  }

  log = opened(file_of(rows), criteria: hourly)
  expect_the_same_trial_when_reopened(log.trial, Conditions {})
}

test "a finished test's download can be judged again, under any criteria" with test_tabs {
  tab = paused_page()
  pick_result(tab, "Glacier Twin #2")
  (text, intervals) = (download_readings(tab), text_of(tab, ".intervals"))
  open_log(tab, text, hours: 26)
  expect text_of(tab, ".intervals") == intervals

  choose_criteria(tab, "Fussy")
  open_log(tab, text, hours: 26)
  expect interval_row(tab, "All blocks").times == "23:07 to 36:09"
  choose_criteria(tab, "Hasty")
  open_log(tab, text, hours: 26)
  results = [3, 2, 1].map(number => result_row(tab, number: number))
  expect results.map(row => row.tolerance) == ["1.5%", "0.6%", "8.0%"]
  expect results.map(row => row.verdict) == [
    "Finished after 41 h 26 min with 501.6",
    "Log ran out after 41 h 26 min with 503.1",
    "Finished after 39 h 17 min with 501.6",
  ]

  tab.click("Download CSV")
  rows = csv.rows(tab.downloads()[1].text(), ',')
  expect rows.filter(row => row[0] is "Glacier Twin #2" | "log.csv").map(row => row[16..].join(" "))
    == ["26 0", "26 0", "26 0", "26 0"]

  tab.click(css(".results tbody tr:nth-child(3) button"))
  expect text_of(tab, ".intervals") == intervals
}

// Assessing these afresh at each start would take a minute for the first, and hours for the second.
test "a week in which the compressor starts every other minute opens" with test_tabs {
  set_time_limit(40s)
  between = each(2, 250)
  tab = paused_page()
  rows = List.filled_by(10_080, it => "{it},{if it % 2 == 1 { 100 } else { between }},4,25,0")
  open_log(tab, file_of(rows))
  kwh = F64(100 + between) / 2.0 * 8.76
  expect result_row(tab).verdict == "Timed out after 168 h with {kwh.to_fixed(1)}"
  expect result_row(tab).tolerance == "1.5%"
}
