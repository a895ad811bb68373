// What the page makes of a defrost that took no more than steady running would have.
import test_tabs { css }
import ./log_helpers { file_of, plain_rows, set_power }
import ./page_helpers { defrost_check, interval_row, open_log, paused_page, result_row }

with test_tabs

const for_its_cost = "Not used: took no more than steady running"

// The fridge stops cooling for eleven hours after its first defrost.
fn stalled_rows() -> List<Text> {
  var rows = plain_rows()
  set_power(edit rows, 1020, 1690, "2")
  rows
}

test "a defrost doesn't count if the fridge stopped cooling after it" {
  tab = paused_page()
  open_log(tab, file_of(stalled_rows()))
  expect result_row(tab).verdict == "Finished after 44 h 11 min with 341.2"
  expect interval_row(tab, "Defrost 1").times == "16:10 to 28:10"
  expect interval_row(tab, "Defrost 1").use == for_its_cost
  expect tab.texts(css(".window small")) == ["took no more than steady running", "counted"]
}

test "the check gives that reason" {
  tab = paused_page()
  open_log(tab, file_of(stalled_rows()[..1800]))
  expect result_row(tab).verdict == "Log ran out after 30 h with 303.7"
  expect defrost_check(tab) == "The last one took no more than steady running"
}

test "a defrost that costs exactly nothing doesn't count, and one that costs any more does" {
  (watts, expected, role) = each(
    ("200", "Finished after 44 h 11 min with 341.2", for_its_cost),
    ("200.1", "Finished after 20 h 11 min with 303.7", "0.0 Wh above the blocks’ rate"),
  )

  var rows = plain_rows()
  set_power(edit rows, 1000, 1001, watts)
  set_power(edit rows, 1001, 1020, "2")
  set_power(edit rows, 1030, 1039, "78")
  tab = paused_page()
  open_log(tab, file_of(rows))
  expect result_row(tab).verdict == expected and interval_row(tab, "Defrost 1").use == role
}
