// What the page makes of a minute whose rows show something that its averages don't.
import test_tabs { BrowserTab }
import ./log_helpers { file_of, set_power, six_rows_a_minute }
import ./page_helpers {
  choose_criteria, download_readings, interval_row, open_log, paused_page, result_row, text_of,
  upset_bands,
}

with test_tabs

fn findings(tab: BrowserTab) -> List<Text> {
  upset_bands(tab) + [result_row(tab).verdict, text_of(tab, ".checks"), text_of(tab, ".intervals")]
}

fn expect_the_same_page_when_reopened(tab: BrowserTab) {
  found = findings(tab)
  open_log(tab, download_readings(tab))
  expect findings(tab) == found
}

test "a heater that comes on mid-minute isn't a start of the compressor" {
  set_time_limit(60s)
  var rows = six_rows_a_minute()
  set_power(edit rows, 6 * 999 + 3, 6 * 1000, "250")
  set_power(edit rows, 6 * 2439 + 3, 6 * 2440, "310")
  tab = paused_page()
  open_log(tab, file_of(rows))
  expect result_row(tab).verdict == "Finished after 20 h 11 min with 334.6"
  expect interval_row(tab, "All blocks").times == "7:10 to 16:10" and upset_bands(tab).is_empty()
  expect interval_row(tab, "Defrost 1").times == "16:10 to 20:10"
  expect interval_row(tab, "Defrost 1").figures.starts_with("4 | 223.40 Wh")
  expect_the_same_page_when_reopened(tab)
}

test "so it doesn't end a block" {
  set_time_limit(60s)
  var rows = six_rows_a_minute()
  set_power(edit rows, 6 * 990, 6 * 1090, "2")
  set_power(edit rows, 6 * 1023 + 3, 6 * 1044, "250")
  tab = paused_page()
  choose_criteria(tab, "Hasty")
  open_log(tab, file_of(rows))
  expect interval_row(tab, "All blocks").times == "14:10 to 16:10"
  expect result_row(tab).verdict == "Finished after 19 h 11 min with 322.7"
  expect_the_same_page_when_reopened(tab)
}

test "a spike is a disturbance, and no defrost" {
  set_time_limit(60s)
  var rows = six_rows_a_minute()
  rows[6 * 730] = "730,700,4,25,0"
  tab = paused_page()
  open_log(tab, file_of(rows))
  expect result_row(tab).verdict == "Finished after 44 h 11 min with 341.2"
  expect upset_bands(tab) == ["Power spike 12:10 to 12:11"]
  expect interval_row(tab, "Defrost 1").times == "16:10 to 20:10"
  expect interval_row(tab, "Defrost 1").use == "Not used: didn’t follow steady running"
  expect interval_row(tab, "Defrost 2").times == "40:10 to 44:10"
  expect_the_same_page_when_reopened(tab)
}

test "one row disturbs its minute, even a row with an empty cell" {
  set_time_limit(60s)
  (row, lane) = each(
    ("600,0,4,25,0", "Power cut"),
    ("600,2,4,25.51,0", "Room too warm"),
    ("600,250,,25,0", "Power spike"),
  )

  var rows = six_rows_a_minute()
  rows[6 * 600] = row
  tab = paused_page()
  open_log(tab, file_of(rows))
  expect interval_row(tab, "All blocks").times == "0:10 to 9:10"
  expect result_row(tab).verdict == "Finished after 20 h 11 min with 333.9"
  expect upset_bands(tab) == ["{lane} 10:00 to 10:01"]
  expect_the_same_page_when_reopened(tab)
}

test "a row whose room is just 0.5 °C off disturbs nothing" {
  set_time_limit(60s)
  var rows = six_rows_a_minute()
  rows[6 * 600] = "600,2,4,25.50,0"
  tab = paused_page()
  open_log(tab, file_of(rows))
  expect interval_row(tab, "All blocks").times == "7:10 to 16:10" and upset_bands(tab).is_empty()
  expect_the_same_page_when_reopened(tab)
}

test "a power cut in the heater's last minute leaves frost" {
  set_time_limit(60s)
  (first, last) = each((1010, 1054), (1019, 1019))
  var rows = six_rows_a_minute()
  set_power(edit rows, 6 * first + 3, 6 * (last + 1), "0")
  tab = paused_page()
  open_log(tab, file_of(rows))
  expect result_row(tab).verdict == "Log ran out after 48 h with 303.7"
  expect interval_row(tab, "Defrost 1").use == "Not used: disturbed"
  expect interval_row(tab, "Defrost 2").use == "Not used: clears frost left by an upset"
  expect_the_same_page_when_reopened(tab)
}

test "both dialogs say what one row can do" {
  tab = paused_page()
  tab.click("Open a log")
  expect text_of(tab, "dialog .events").contains("one of 200 W or more, as a power spike")
  tab.click("Cancel")
  tab.click("How it works")
  help = text_of(tab, ".help ol")
  expect help.contains("A minute is the heater’s if all of its powers are 200 W or more.")
  expect help.contains("a power cut in the heater’s last minute or the one after it")
}
