// What the page says of a defrost that's in no whole cycle.
import test_tabs
import ./log_helpers { file_of, plain_rows, rows_without_defrosts, set_power }
import ./page_helpers {
  defrost_check, interval_names, open_log, paused_page, pick_chamber, restart_chamber, result_row,
  skip_hours, text_of,
}

with test_tabs

const too_early = "The last one came before the first cycle"
const no_rows = "There are no blocks yet. A defrost gets a row only if it’s in a whole cycle."

test "a log that begins with a defrost says so, and doesn't count it or give it a row" {
  var rows = plain_rows()[..960].list()
  set_power(edit rows, 0, 10, "250")
  tab = paused_page()
  open_log(tab, file_of(rows))
  expect result_row(tab).verdict == "Log ran out after 16 h with 303.7"
    and defrost_check(tab) == too_early
  expect interval_names(tab) == ["Block A", "Block B", "Block C", "All blocks"]
}

test "so does a fridge that defrosts before its pull-down is over" {
  set_time_limit(120s)
  tab = paused_page()
  pick_chamber(tab, 4)
  restart_chamber(tab, room: "32 °C, tropical", thermostat: "2 °C, cold")
  for _ in 0..8 {
    skip_hours(tab, 2)
    tab.click("Add warm food")
  }

  skip_hours(tab, 10)
  expect text_of(tab, ".trace h2") == "Thrift 210 #4" and defrost_check(tab) == too_early
  expect tab.is_visible(no_rows)
}

test "a defrost in a first cycle that isn't over yet isn't denied either" {
  var rows = rows_without_defrosts(60)
  set_power(edit rows, 40, 50, "250")
  tab = paused_page()
  open_log(tab, file_of(rows))
  expect defrost_check(tab) == "The latest one’s recovery isn’t over" and tab.is_visible(no_rows)
}
