// What "Exact intervals" shows of a log that has gaps.
import test_tabs { css }
import ./log_helpers { file_of, plain_log_without, plain_rows }
import ./page_helpers {
  IntervalRow, download_readings, interval_row, open_log, paused_page, pick_result, result_row,
  text_of,
}

with test_tabs

fn freezer_log() -> Text { plain_log_without(1050, 1169).replace(",4,25,", ",-18,25,") }

test "a row with a gap averages the minutes that it has, and counts the others" {
  tab = paused_page()
  open_log(tab, plain_log_without(1050, 1169))
  expect interval_row(tab, "Defrost 1") == IntervalRow {
    times: "16:10 to 23:10",
    figures: "5 | 256.00 Wh | 51.20 W | 4.00 °C",
    use: "Not used: disturbed, with 120 minutes missing",
  }

  expect result_row(tab).verdict == "Log ran out after 48 h with 303.7"
}

test "so does a row with just one minute missing" {
  tab = paused_page()
  open_log(tab, plain_log_without(969, 969))
  expect interval_row(tab, "Defrost 1") == IntervalRow {
    times: "15:10 to 20:10",
    figures: "4 | 255.97 Wh | 51.36 W | 4.00 °C",
    use: "Not used: disturbed, with 1 minute missing",
  }

  expect result_row(tab).verdict == "Finished after 44 h 11 min with 341.2"
}

test "a gap doesn't warm a freezer" {
  tab = paused_page()
  open_log(tab, freezer_log())
  expect interval_row(tab, "Defrost 1") == IntervalRow {
    times: "16:10 to 23:10",
    figures: "5 | 256.00 Wh | 51.20 W | -18.00 °C",
    use: "Not used: disturbed, with 120 minutes missing",
  }
}

test "the other cells of a minute that has an empty one don't count" {
  var rows = plain_rows()
  for minute in 1005..=1014 { rows[minute] = "{minute},250,4,25," }
  tab = paused_page()
  open_log(tab, file_of(rows))
  expect interval_row(tab, "Defrost 1") == IntervalRow {
    times: "16:10 to 20:10",
    figures: "4 | 179.67 Wh | 46.87 W | 4.00 °C",
    use: "Not used: disturbed, with 10 minutes missing",
  }
}

test "a reading of 0 W and 0 °C counts, with a gap or without" {
  var rows = plain_rows()
  for minute in 1050..=1079 { rows[minute] = "{minute},0,0,25,0" }
  tab = paused_page()
  open_log(tab, file_of(rows))
  expect interval_row(tab, "Defrost 1") == IntervalRow {
    times: "16:10 to 21:10",
    figures: "5 | 255.00 Wh | 51.00 W | 3.60 °C",
    use: "Not used: disturbed",
  }

  open_log(tab, file_of(rows[..1110] + rows[1140..]))
  expect interval_row(tab, "Defrost 1") == IntervalRow {
    times: "16:10 to 22:10",
    figures: "6 | 288.67 Wh | 52.48 W | 3.64 °C",
    use: "Not used: disturbed, with 30 minutes missing",
  }
}

test "rows that overlap each count their own missing minutes" {
  rows = plain_rows()
  tab = paused_page()
  open_log(tab, file_of(rows[..1500] + rows[1560..2520] + rows[2550..]), room: 26)
  expect text_of(tab, ".missing") == "90 minutes are missing from this test."
  expect interval_row(tab, "Defrost 1") == IntervalRow {
    times: "16:10 to 47:10",
    figures: "29 | 1191.67 Wh | 40.40 W | 4.00 °C",
    use: "Not used: disturbed, with 90 minutes missing",
  }

  expect interval_row(tab, "Defrost 2") == IntervalRow {
    times: "40:10 to 47:10",
    figures: "6 | 311.67 Wh | 47.95 W | 4.00 °C",
    use: "Not used: disturbed, with 30 minutes missing",
  }
}

test "a gap elsewhere in the log isn't in a row's figures" {
  tab = paused_page()
  open_log(tab, plain_log_without(30, 45))
  expect interval_row(tab, "Defrost 1") == IntervalRow {
    times: "16:10 to 20:10",
    figures: "4 | 221.33 Wh | 55.33 W | 4.00 °C",
    use: "Not used: follows a gap in the log",
  }

  expect not text_of(tab, ".intervals").contains("missing")
}

test "a simulated fridge's download can have a gap cut into its defrost" {
  tab = paused_page()
  pick_result(tab, "Glacier Twin #2")
  rows = download_readings(tab).lines()[1..].map(row => Text(row))
  open_log(tab, file_of(rows[..2260] + rows[2320..]), hours: 26)
  expect interval_row(tab, "Defrost 1") == IntervalRow {
    times: "36:09 to 41:25",
    figures: "3 | 295.95 Wh | 69.36 W | 4.26 °C",
    use: "Not used: disturbed, with 60 minutes missing",
  }

  expect result_row(tab).verdict == "Log ran out after 41 h 26 min with 453.3"
}

// No recovery ever ends, so each of its 2,519 defrosts has a row that runs to the last start.
test "a week with a defrost and a missing minute in every four opens" {
  set_time_limit(60s)
  cells = ["2,-18,25,0", "100,-18,25,0", "240,-18,25,0", ",,,"]
  tab = paused_page()
  open_log(tab, file_of(List.filled_by(10_080, minute => "{minute},{cells[minute % 4]}")))
  expect interval_row(tab, "Defrost 1") == IntervalRow {
    times: "0:01 to 167:57",
    figures: "2519 | 14358.30 Wh | 114.00 W | -18.00 °C",
    use: "Not used: disturbed, with 2,519 minutes missing",
  }
}

// On a phone the table scrolls under its first column, which could hide the "Not" of "Not used".
test "the whole of each row's use can be read beside its name" {
  set_time_limit(120s)
  (width, text) =
    each((390, freezer_log()), (1400, freezer_log()), (360, plain_log_without(969, 969)))
  tab = paused_page()
  tab.resize(width, 800)
  open_log(tab, text)
  tab.scroll_by(css(".intervals [role=region]"), 2000, 0)
  name = tab.bounding_box(css(".intervals th:first-child"))
  uses = tab.bounding_boxes(css(".intervals .status"))
  expect uses.size >= 6 and not tab.overflows_horizontally(css("html"))
  if width < 1400 {
    expect name.x == tab.bounding_box(css(".intervals [role=region]")).x
  }

  for box in uses {
    expect name.x + name.width <= box.x and box.x + box.width <= F64(width)
    expect box.height < if width == 1400 { 25.0 } else { 65.0 }
  }
}
