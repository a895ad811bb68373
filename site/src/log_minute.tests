// What's made of a minute that has several rows. Generated rows are compared with a plain model of
// the rules, which goes by the cells, and then the page is read back.
import test_tabs { BrowserTab }
import ./log_file
import ./log_helpers {
  file_of, plain_log, plain_log_with, plain_rows, rows_without_defrosts, set_power,
  six_rows_a_minute,
}
import ./page_helpers {
  choose_criteria, download_readings, interval_row, open_log, paused_page, pick_result, result_row,
  text_of, upset_bands,
}
import ./reading { Disturbance }

// These lie on each side of every threshold. The room is set to 25 °C.
table Power     | cell: Str {
  idle          | "2"
  heater        | "250"
  least_heater  | "200"
  spike         | "700"
  most_cooling  | "199.9"
  least_cooling | "25"
  most_idle     | "24.9"
  cut           | "0"
  empty         | ""
}

table Room | cell: Str {
  set      | "25"
  warmest  | "25.5"
  coldest  | "24.5"
  too_warm | "25.51"
  too_cold | "24.49"
  empty    | ""
}

table Rest   | cabinet: Str | door: Str {
  shut       | "4"          | "0"
  also_shut  | "5"          | "0"
  open       | "4"          | "1"
  no_cabinet | ""           | "0"
  no_door    | "4"          | ""
}

data Line { power: Power, room: Room, rest: Rest }

// A minute has few rows, or its powers would seldom all be the heater's.
type Minute = [Line?; 3]

fn lines_in(minute: Minute) -> List<Line> { minute.filter_map(line => line) }

fn rows_in(minutes: [Minute]) -> List<Text> {
  var rows = List<Text>()
  for at, minute in minutes {
    for it in lines_in(minute) {
      rows.push("{at},{it.power.cell},{it.rest.cabinet},{it.room.cell},{it.rest.door}")
    }
  }

  // A file needs a complete row.
  rows + ["{minutes.size},2,4,25,0"]
}

fn complete_lines(minute: Minute) -> List<Line> {
  lines_in(minute).filter(it => {
    it.power != :empty and it.room != :empty and it.rest is not :no_cabinet | :no_door
  })
}

fn powers(lines: [Line]) -> List<F64> { lines.filter_map(it => it.power.cell.to_float()) }

fn is_all_heater(minutes: [Minute], at: Int) -> Bool {
  minute = minutes.get(at) else return false
  not complete_lines(minute).is_empty() and powers(lines_in(minute)).all(watts => watts >= 200.0)
}

// What's running in the minute, and the lanes that it's in.
fn modeled(minutes: [Minute], at: Size) -> (Text, List<Text>) {
  (lines, complete) = (lines_in(minutes[at]), complete_lines(minutes[at]))
  if complete.is_empty() { return ("neither", ["no_data"]) }
  is_high = powers(lines).any(watts => watts >= 200.0)
  is_heater = is_high and [at - 1, at, at + 1].any(it => is_all_heater(minutes, it))
  tenths = (powers(complete).sum(watts => (watts * 10.0).round()) / F64(complete.size)).round()
  load = if is_heater { "heater" } else if tenths >= 250.0 { "compressor" } else { "neither" }
  lanes = [
    ("cold_room", lines.any(it => it.room == :too_cold)),
    ("door", lines.any(it => it.rest == :open)),
    ("power_cut", lines.any(it => it.power == :cut)),
    ("spike", is_high and not is_heater),
    ("warm_room", lines.any(it => it.room == :too_warm)),
  ]

  (load, lanes.filter(it => it.1).map(it => Text(it.0)))
}

fn seen_in(reading: Reading) -> (Text, List<Text>) {
  load = if reading.load() is :heater | :compressor { reading.load().name } else { "neither" }
  (load, Disturbance.all.filter(it => reading.shows(it)).map(it => Text(it.name)).sorted())
}

test "what happened in a minute goes by all of its filled cells" (minutes: List<Minute>) {
  readings = log_file.read(file_of(rows_in(minutes)), 25).readings
  for at in 0..minutes.size { expect seen_in(readings[at]) == modeled(minutes, at) }
}

test "neither repeating the rows nor downloading them changes a reading" (minutes: List<Minute>) {
  rows = rows_in(minutes)
  readings = log_file.read(file_of(rows), 25).readings
  expect log_file.read(file_of(log_helpers.repeated(rows, each(2, 3))), 25).readings == readings
  expect log_file.read(log_file.write(readings, 25), 25).readings == readings
}

const on_the_first_defrost = "Finished after 20 h 11 min with 333.9"
const none_missing = "0 minutes are missing from this test."

test "a log with six rows a minute shows just what it would with one" with test_tabs {
  set_time_limit(60s)
  tab = paused_page()
  open_log(tab, file_of(six_rows_a_minute()))
  expect result_row(tab).verdict == on_the_first_defrost
  expect text_of(tab, ".ending").ends_with("The last 27 h 49 min of the log wasn’t needed.")
  expect interval_row(tab, "All blocks").times == "7:10 to 16:10"
  expect interval_row(tab, "All blocks").figures == "9 | 312.00 Wh | 34.67 W | 4.00 °C"
  expect interval_row(tab, "Defrost 1").times == "16:10 to 20:10"
  expect interval_row(tab, "Defrost 1").figures.starts_with("4 | 221.33 Wh")

  (bench, download) = (text_of(tab, ".bench"), download_readings(tab))
  open_log(tab, plain_log())
  expect text_of(tab, ".bench") == bench and download_readings(tab) == download
}

test "a minute in which the compressor starts has the average of its rows" with test_tabs {
  var rows = plain_rows()
  for minute in 10..2880 by 60 {
    rows[minute] = [2, 120, 100].map(watts => "{minute},{watts},4,25,0").join("\n")
  }

  tab = paused_page()
  open_log(tab, file_of(rows))
  expect result_row(tab).verdict == "Finished after 20 h 11 min with 330.1"
  expect interval_row(tab, "All blocks").times == "7:10 to 16:10"
  expect interval_row(tab, "All blocks").figures == "9 | 308.10 Wh | 34.23 W | 4.00 °C"
  expect interval_row(tab, "Defrost 1").times == "16:10 to 20:10"
  expect interval_row(tab, "Defrost 1").figures.starts_with("4 | 219.60 Wh")
  download = download_readings(tab)
  lines = download.lines()
  for minute in 10..1211 by 60 { expect lines[1 + minute] == "{minute},74.0,4.00,25.00,0" }
}

test "a log is counted in whole minutes, and its download gives their averages" with test_tabs {
  tab = paused_page()
  open_log(tab, file_of([
    "0,2,-18,24.99,0",
    "0,2.1,-18.01,25,0",
    "1,2.04,4,25,0",
    "1,2.04,4,25,0",
    "1,2.14,4,25,0",
    "3,100,4,25,0",
    "3,101,4,25,0",
    "3,101,4.02,25,0",
  ]))

  expect result_row(tab).verdict == "Log ran out after 4 min with 306.0"
  expect text_of(tab, ".missing") == "1 minute is missing from this test."
  expect download_readings(tab).lines() == [
    "Minute,Power (W),Cabinet (C),Room (C),Door",
    "0,2.1,-18.01,25.00,0",
    "1,2.0,4.00,25.00,0",
    "2,,,,",
    "3,100.7,4.01,25.00,0",
  ]
}

test "the blocks keep clear of a door that one row saw open, even a row with an empty cell"
    with test_tabs {
  tab = paused_page()
  open_door = each("600,2,4,25,1", "600,2,,25,1")
  open_log(tab, plain_log_with(600, "600,2,4,25,0\n{open_door}\n600,2,4,25,0"))
  expect result_row(tab).verdict == on_the_first_defrost
    and interval_row(tab, "All blocks").times == "0:10 to 9:10"
  expect text_of(tab, ".missing") == none_missing
}

test "a minute is missing only once none of its rows is complete" with test_tabs {
  tab = paused_page()
  open_log(tab, plain_log_with(600, "600,2,4,25,0\n600,20,,25,0"))
  expect result_row(tab).verdict == on_the_first_defrost
    and text_of(tab, ".missing") == none_missing
  expect interval_row(tab, "All blocks").times == "7:10 to 16:10"
  expect interval_row(tab, "All blocks").figures == "9 | 312.00 Wh | 34.67 W | 4.00 °C"

  open_log(tab, plain_log_with(600, "600,2,4,,0\n600,20,,25,0"))
  expect text_of(tab, ".missing") == "1 minute is missing from this test."
  expect interval_row(tab, "All blocks").times == "0:10 to 9:10"
}

test "a week of six rows a minute opens" with test_tabs {
  set_time_limit(60s)
  tab = paused_page()
  open_log(tab, file_of(log_helpers.repeated(rows_without_defrosts(10_080), 6)))
  expect result_row(tab).verdict == "Timed out after 168 h with 303.7"
  expect interval_row(tab, "All blocks").times == "158:10 to 167:10"
}

test "a test's download with each row written twice gives the test's own result" with test_tabs {
  tab = paused_page()
  pick_result(tab, "Glacier Twin #2")
  (text, intervals) = (download_readings(tab), text_of(tab, ".intervals"))
  open_log(
    tab,
    file_of(log_helpers.repeated(text.lines()[1..].map(line => Text(line)), 2)),
    hours: 26,
  )
  expect result_row(tab).verdict == "Finished after 41 h 26 min with 501.6"
  expect text_of(tab, ".intervals") == intervals
}

fn findings(tab: BrowserTab) -> List<Text> {
  upset_bands(tab) + [result_row(tab).verdict, text_of(tab, ".checks"), text_of(tab, ".intervals")]
}

fn expect_the_same_page_when_reopened(tab: BrowserTab) {
  found = findings(tab)
  open_log(tab, download_readings(tab))
  expect findings(tab) == found
}

test "a heater that comes on mid-minute isn't a start of the compressor" with test_tabs {
  set_time_limit(60s)
  var rows = six_rows_a_minute()
  set_power(edit rows, 6 * 999 + 3, 6 * 1000, "250")
  set_power(edit rows, 6 * 2439 + 3, 6 * 2440, "310")
  tab = paused_page()
  open_log(tab, file_of(rows))
  expect result_row(tab).verdict == "Finished after 20 h 11 min with 334.6"
  expect interval_row(tab, "All blocks").times == "7:10 to 16:10" and upset_bands(tab).is_empty()
  expect interval_row(tab, "Defrost 1").times == "16:10 to 20:10"
  expect interval_row(tab, "Defrost 1").figures.starts_with("4 | 223.40 Wh")
  expect_the_same_page_when_reopened(tab)
}

test "so it doesn't end a block" with test_tabs {
  set_time_limit(60s)
  var rows = six_rows_a_minute()
  set_power(edit rows, 6 * 990, 6 * 1090, "2")
  set_power(edit rows, 6 * 1023 + 3, 6 * 1044, "250")
  tab = paused_page()
  choose_criteria(tab, "Hasty")
  open_log(tab, file_of(rows))
  expect interval_row(tab, "All blocks").times == "14:10 to 16:10"
  expect result_row(tab).verdict == "Finished after 19 h 11 min with 322.7"
  expect_the_same_page_when_reopened(tab)
}

test "a heater that goes off mid-minute has that minute" with test_tabs {
  set_time_limit(60s)
  var rows = six_rows_a_minute()
  set_power(edit rows, 6 * 1020, 6 * 1020 + 3, "250")
  tab = paused_page()
  open_log(tab, file_of(rows))
  defrost = interval_row(tab, "Defrost 1")
  expect upset_bands(tab).is_empty()
  expect defrost.times == "16:10 to 20:10" and defrost.figures.starts_with("4 | 223.40 Wh")
  expect result_row(tab).verdict == "Finished after 20 h 11 min with 334.6"
}

test "but a high power in the minute after that one is a spike" with test_tabs {
  set_time_limit(60s)
  var rows = six_rows_a_minute()
  set_power(edit rows, 6 * 1020, 6 * 1020 + 3, "250")
  set_power(edit rows, 6 * 1021, 6 * 1021 + 1, "250")
  tab = paused_page()
  open_log(tab, file_of(rows))
  defrost = interval_row(tab, "Defrost 1")
  expect upset_bands(tab) == ["Power spike 17:01 to 17:02"]
  expect defrost.figures.starts_with("5 | 224.09 Wh") and defrost.use == "Not used: disturbed"
  expect result_row(tab).verdict == "Finished after 44 h 11 min with 341.2"
}

test "so is one beside a missing minute, whatever that minute's powers are" with test_tabs {
  set_time_limit(60s)
  var rows = six_rows_a_minute()
  set_power(edit rows, 6 * 999 + 3, 6 * 1000, "250")
  rows[6 * 1000..6 * 1001].fill("1000,250,,25,0")
  tab = paused_page()
  open_log(tab, file_of(rows))
  defrost = interval_row(tab, "Defrost 1")
  expect upset_bands(tab) == ["Power spike 16:39 to 16:40", "No data 16:40 to 16:41"]
  expect defrost.times == "16:39 to 20:10" and defrost.figures.contains(" | 185.60 Wh | ")
  expect defrost.use == "Not used: disturbed, with 1 minute missing"
  expect result_row(tab).verdict == "Finished after 44 h 11 min with 341.2"
}

test "a spike is a disturbance, and no defrost" with test_tabs {
  set_time_limit(60s)
  var rows = six_rows_a_minute()
  rows[6 * 730] = "730,700,4,25,0"
  tab = paused_page()
  open_log(tab, file_of(rows))
  expect result_row(tab).verdict == "Finished after 44 h 11 min with 341.2"
  expect upset_bands(tab) == ["Power spike 12:10 to 12:11"]
  expect interval_row(tab, "Defrost 1").times == "16:10 to 20:10"
  expect interval_row(tab, "Defrost 1").use == "Not used: didn’t follow steady running"
  expect interval_row(tab, "Defrost 2").times == "40:10 to 44:10"
  expect_the_same_page_when_reopened(tab)
}

test "one row disturbs its minute, even a row with an empty cell" with test_tabs {
  set_time_limit(60s)
  (row, lane) = each(
    ("600,0,4,25,0", "Power cut"),
    ("600,2,4,25.51,0", "Room too warm"),
    ("600,250,,25,0", "Power spike"),
  )

  var rows = six_rows_a_minute()
  rows[6 * 600] = row
  tab = paused_page()
  open_log(tab, file_of(rows))
  expect interval_row(tab, "All blocks").times == "0:10 to 9:10"
  expect result_row(tab).verdict == "Finished after 20 h 11 min with 333.9"
  expect upset_bands(tab) == ["{lane} 10:00 to 10:01"]
  expect_the_same_page_when_reopened(tab)
}

test "a room can be too warm and too cold in one minute, and downloads as both" with test_tabs {
  tab = paused_page()
  open_log(tab, plain_log_with(600, "600,2,4,24,0\n600,2,4,26,0"))
  expect upset_bands(tab) == ["Room too warm 10:00 to 10:01", "Room too cold 10:00 to 10:01"]
  expect interval_row(tab, "All blocks").times == "0:10 to 9:10"
  expect result_row(tab).verdict == on_the_first_defrost
  expect download_readings(tab).lines().filter(line => line.starts_with("600,"))
    == ["600,2.0,4.00,25.00,0", "600,,,24.00,", "600,,,26.00,"]
}

test "a row whose room is just 0.5 °C off disturbs nothing" with test_tabs {
  set_time_limit(60s)
  var rows = six_rows_a_minute()
  rows[6 * 600] = "600,2,4,25.50,0"
  tab = paused_page()
  open_log(tab, file_of(rows))
  expect interval_row(tab, "All blocks").times == "7:10 to 16:10" and upset_bands(tab).is_empty()
  expect_the_same_page_when_reopened(tab)
}

test "a power cut in the heater's last minute leaves frost" with test_tabs {
  set_time_limit(60s)
  (first, last) = each((1010, 1054), (1019, 1019))
  var rows = six_rows_a_minute()
  set_power(edit rows, 6 * first + 3, 6 * (last + 1), "0")
  tab = paused_page()
  open_log(tab, file_of(rows))
  expect result_row(tab).verdict == "Log ran out after 48 h with 303.7"
  expect interval_row(tab, "Defrost 1").use == "Not used: disturbed"
  expect interval_row(tab, "Defrost 2").use == "Not used: clears frost left by an upset"
  expect_the_same_page_when_reopened(tab)
}
