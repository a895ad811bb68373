// What the page makes of a log that has several rows a minute.
import test_tabs
import ./log_helpers {
  file_of, plain_log, plain_log_with, plain_rows, repeated, rows_without_defrosts,
}
import ./page_helpers {
  download_readings, interval_row, open_log, paused_page, pick_result, result_row, submit_log,
  text_of,
}

with test_tabs

const on_the_first_defrost = "Finished after 20 h 11 min with 333.9"
const none_missing = "0 minutes are missing from this test."

test "the dialog says how rows are combined, and refuses a minute that goes back or a bad row" {
  tab = paused_page()
  tab.click("Open a log")
  expect text_of(tab, "dialog .rows")
    == "A minute may have several rows, in succession. Its power, cabinet and room are the "
      + "averages of those with no empty cell, and its door is open if any row has Door 1. "
      + "A minute with no complete row is missing."
  submit_log(tab, file_of([0, 1, 1, 2, 1].map(minute => "{minute},2,4,25,0")))
  expect text_of(tab, ".refusal") == "Line 6: Minute 1 is below the one before, which is 2."
  submit_log(tab, file_of(["0,2,4,25,0", "0,2,61,25,0"]))
  expect text_of(tab, ".refusal")
    == "Line 3: Cabinet (C) has to be a number from −50 to 60, and not “61”."
}

test "a log with six rows a minute shows just what it would with one" {
  set_time_limit(60s)
  tab = paused_page()
  open_log(tab, file_of(repeated(plain_rows(), 6)))
  expect result_row(tab).verdict == on_the_first_defrost
  expect text_of(tab, ".ending").ends_with("The last 27 h 49 min of the log wasn’t needed.")
  expect interval_row(tab, "All blocks").times == "7:10 to 16:10"
  expect interval_row(tab, "All blocks").figures == "9 | 312.00 Wh | 34.67 W | 4.00 °C"
  expect interval_row(tab, "Defrost 1").times == "16:10 to 20:10"
  expect interval_row(tab, "Defrost 1").figures.starts_with("4 | 221.33 Wh")

  (bench, download) = (text_of(tab, ".bench"), download_readings(tab))
  open_log(tab, plain_log())
  expect text_of(tab, ".bench") == bench and download_readings(tab) == download
}

test "a minute in which the compressor starts has the average of its rows" {
  var rows = plain_rows()
  for minute in 10..2880 by 60 {
    rows[minute] = [2, 120, 100].map(watts => "{minute},{watts},4,25,0").join("\n")
  }

  tab = paused_page()
  open_log(tab, file_of(rows))
  expect result_row(tab).verdict == "Finished after 20 h 11 min with 330.1"
  expect interval_row(tab, "All blocks").times == "7:10 to 16:10"
  expect interval_row(tab, "All blocks").figures == "9 | 308.10 Wh | 34.23 W | 4.00 °C"
  expect interval_row(tab, "Defrost 1").times == "16:10 to 20:10"
  expect interval_row(tab, "Defrost 1").figures.starts_with("4 | 219.60 Wh")
  download = download_readings(tab)
  lines = download.lines()
  for minute in 10..1211 by 60 { expect lines[1 + minute] == "{minute},74.0,4.00,25.00,0" }
}

test "a log is counted in whole minutes, and its download gives their averages" {
  tab = paused_page()
  open_log(tab, file_of([
    "0,2,-18,24.99,0",
    "0,2.1,-18.01,25,0",
    "1,2.04,4,25,0",
    "1,2.04,4,25,0",
    "1,2.14,4,25,0",
    "3,100,4,25,0",
    "3,101,4,25,0",
    "3,101,4.02,25,0",
  ]))

  expect result_row(tab).verdict == "Log ran out after 4 min with 306.0"
  expect text_of(tab, ".missing") == "1 minute is missing from this test."
  expect download_readings(tab).lines() == [
    "Minute,Power (W),Cabinet (C),Room (C),Door",
    "0,2.1,-18.01,25.00,0",
    "1,2.0,4.00,25.00,0",
    "2,,,,",
    "3,100.7,4.01,25.00,0",
  ]
}

test "the blocks keep clear of a door that one row saw open, even a row with an empty cell" {
  tab = paused_page()
  open_door = each("600,2,4,25,1", "600,2,,25,1")
  open_log(tab, plain_log_with(600, "600,2,4,25,0\n{open_door}\n600,2,4,25,0"))
  expect result_row(tab).verdict == on_the_first_defrost
    and interval_row(tab, "All blocks").times == "0:10 to 9:10"
  expect text_of(tab, ".missing") == none_missing
}

test "a minute is missing only once none of its rows is complete" {
  tab = paused_page()
  open_log(tab, plain_log_with(600, "600,2,4,25,0\n600,20,,25,0"))
  expect result_row(tab).verdict == on_the_first_defrost
    and text_of(tab, ".missing") == none_missing
  expect interval_row(tab, "All blocks").times == "7:10 to 16:10"
  expect interval_row(tab, "All blocks").figures == "9 | 312.00 Wh | 34.67 W | 4.00 °C"

  open_log(tab, plain_log_with(600, "600,2,4,,0\n600,20,,25,0"))
  expect text_of(tab, ".missing") == "1 minute is missing from this test."
  expect interval_row(tab, "All blocks").times == "0:10 to 9:10"
}

test "a week of six rows a minute opens" {
  set_time_limit(60s)
  tab = paused_page()
  open_log(tab, file_of(repeated(rows_without_defrosts(10_080), 6)))
  expect result_row(tab).verdict == "Timed out after 168 h with 303.7"
  expect interval_row(tab, "All blocks").times == "158:10 to 167:10"
}

test "a test's download with each row written twice gives the test's own result" {
  tab = paused_page()
  pick_result(tab, "Glacier Twin #2")
  (text, intervals) = (download_readings(tab), text_of(tab, ".intervals"))
  open_log(tab, file_of(repeated(text.lines()[1..].map(line => Text(line)), 2)), hours: 26)
  expect result_row(tab).verdict == "Finished after 41 h 26 min with 501.6"
  expect text_of(tab, ".intervals") == intervals
}
