import test_tabs { BrowserTab }
import ./log_helpers { file_of, plain_rows, rows_without_defrosts, set_power }
import ./page_helpers { defrost_check, interval_row, open_log, paused_page, text_of }

with test_tabs

// The heater runs before there has been time for a block.
fn rows_with_an_early_defrost(count: Size) -> List<Text> {
  var rows = rows_without_defrosts(count)
  set_power(edit rows, 100, 110, "250")
  rows
}

fn run_out_with(rows: [Text], kwh: Str) -> BrowserTab {
  tab = paused_page()
  open_log(tab, file_of(rows))
  expect text_of(tab, ".verdict header .badge") == "Log ran out" and text_of(tab, "dd.total") == kwh
  tab
}

test "a defrost that's still recovering has its own words on its band, its row and its check" {
  tab = run_out_with(plain_rows()[..1100], "303.7")
  expect text_of(tab, ".window small") == "recovering"
  expect interval_row(tab, "Defrost 1").use == "Not used: its recovery isn’t over"
  expect defrost_check(tab) == "The latest one’s recovery isn’t over"
}

test "so does one that there are no blocks to compare with" {
  tab = run_out_with(rows_with_an_early_defrost(600), "339.9")
  expect text_of(tab, ".window small") == "uncompared"
  expect interval_row(tab, "Defrost 1").use == "Not used: no blocks to compare it with"
  expect defrost_check(tab) == "No blocks to compare the last one with"
}

test "so does one that didn't follow steady running" {
  tab = run_out_with(rows_with_an_early_defrost(960), "303.7")
  expect text_of(tab, ".window small") == "unsettled"
  expect interval_row(tab, "Defrost 1").use == "Not used: didn’t follow steady running"
  expect defrost_check(tab) == "The last one didn’t follow steady running"
}
