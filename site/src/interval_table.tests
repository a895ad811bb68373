import test_tabs { css }
import ./log_helpers { file_of, plain_log_without, plain_rows, rows_without_defrosts }
import ./page_helpers {
  IntervalRow, choose_criteria, csv_row, download_readings, interval_in, interval_names,
  interval_row, mean_watts, open_log, paused_page, pick_chamber, pick_result, result_row,
  skip_hours, starts_in, text_of, watt_hours,
}
import ./session

with test_tabs

test "each interval is whole cycles, and its figures are those of the raw readings" {
  tab = paused_page()
  pick_chamber(tab, 5)
  skip_hours(tab, 5)
  var lab = session.opening_lab()
  lab.advance(5 * 60)
  readings = lab.jobs[4].trial.readings
  starts = starts_in(readings)
  names = interval_names(tab)
  expect names == ["Block A", "Block B", "Block C", "All blocks", "Before defrost 1", "Defrost 1"]
  rows = names.map(name => interval_row(tab, name))
  edges = rows.map(row => interval_in(row.times))

  for index, (from, to) in edges {
    inside = readings[from..to]
    degrees = F64(inside.sum(it => Int(it.cabinet))) / F64(to - from) / 100.0
    expect starts.has(from) and starts.has(to)
    expect inside.any(it => it.power >= 2000) == (names[index] == "Defrost 1")
    expect rows[index].figures.split_text(" | ").list() == [
      "{starts.count(start => from <= start < to)}",
      "{watt_hours(inside).to_fixed(2)} Wh",
      "{mean_watts(inside).to_fixed(2)} W",
      "{degrees.to_fixed(2)} °C",
    ]
  }

  expect edges[3] == (edges[0].0, edges[2].1) and rows[3].use == "The steady measurement"
  expect tab.count(css(".intervals .success")) == 6

  (steady, defrost) = (readings[edges[3].0..edges[3].1], readings[edges[5].0..edges[5].1])
  cost = (mean_watts(defrost) - mean_watts(steady)) * F64(defrost.size) / 60.0
  expect rows[5].use == "{cost.to_fixed(1)} Wh above the blocks’ rate"
}

test "the block that let a defrost count has a row" {
  tab = paused_page()
  pick_chamber(tab, 5)
  skip_hours(tab, 4)
  row = interval_row(tab, "Before defrost 1")
  expect row.times == "23:41 to 27:05" and row.figures.starts_with("3 | 176.42 Wh | 51.89 W")
  expect row.use == "Close enough to the steady power"
}

test "blocks that disagree and a defrost that came too soon are marked as such" {
  tab = paused_page()
  pick_chamber(tab, 1)
  expect interval_names(tab)[3..] == ["All blocks", "Defrost 1"]
  expect interval_row(tab, "All blocks").use == "Provisional"
  expect interval_row(tab, "Defrost 1").use.starts_with("Not used")
  expect tab.count(css(".intervals .success")) == 0
}

test "a young test says that it has no intervals" {
  tab = paused_page()
  pick_chamber(tab, 2)
  expect tab.is_visible("There are no blocks or defrosts yet.")
}

test "a result gives the six criteria that it ended under, and a running test the lab's" {
  tab = paused_page()
  pick_chamber(tab, 5)
  skip_hours(tab, 4)
  choose_criteria(tab, "Fussy")
  expect csv_row(tab, "Duchess ’58 #5") == [
    "Duchess ’58 #5",
    "25",
    "4",
    "Finished",
    "1948",
    "1.5",
    "483.1",
    "477.2",
    "877 to 1081; 1081 to 1286; 1286 to 1489",
    "1625 to 1947",
    "1421 to 1625",
    "3",
    "3",
    "2",
    "0.20",
    "3",
    "32",
    "0",
  ]
  expect text_of(tab, ".intervals .criteria")
    == "Ended under these criteria: 3 blocks of at least 3 h and 2 cycles, power within 1.5%, "
      + "temperature within 0.20 °C, and 3 h of recovery."

  pick_chamber(tab, 2)
  expect text_of(tab, ".intervals .criteria")
    == "Running under these criteria: 3 blocks of at least 4 h and 3 cycles, power within 0.6%, "
      + "temperature within 0.05 °C, and 3 h of recovery."
}

test "no criterion is named in another's place" {
  criteria = Criteria {
    block_count: 5,
    block_hours: 8,
    block_cycles: 1,
    tolerance: 42,
    drift: 35,
    recovery_hours: 6,
  }

  expect in_words(criteria)
    == "5 blocks of at least 8 h and 1 cycle, power within 4.2%, temperature within 0.35 °C, "
      + "and 6 h of recovery"
}

test "every interval can be reached, however many defrosts a log has" {
  var rows = rows_without_defrosts(3600)
  for minute in 40..3600 by 120 { rows[minute] = "{minute},250,4,25,0" }
  tab = paused_page()
  open_log(tab, file_of(rows))
  tab.click(css(".intervals [aria-label='Next page']"))
  expect interval_row(tab, "Defrost 30").times == "58:10 to 59:10"
}

fn freezer_log() -> Text { plain_log_without(1050, 1169).replace(",4,25,", ",-18,25,") }

test "a row with a gap averages the minutes that it has, and counts the others" {
  tab = paused_page()
  open_log(tab, plain_log_without(1050, 1169))
  expect interval_row(tab, "Defrost 1") == IntervalRow {
    times: "16:10 to 23:10",
    figures: "5 | 256.00 Wh | 51.20 W | 4.00 °C",
    use: "Not used: disturbed, with 120 minutes missing",
  }

  expect result_row(tab).verdict == "Log ran out after 48 h with 303.7"
}

test "so does a row with just one minute missing" {
  tab = paused_page()
  open_log(tab, plain_log_without(969, 969))
  expect interval_row(tab, "Defrost 1") == IntervalRow {
    times: "15:10 to 20:10",
    figures: "4 | 255.97 Wh | 51.36 W | 4.00 °C",
    use: "Not used: disturbed, with 1 minute missing",
  }

  expect result_row(tab).verdict == "Finished after 44 h 11 min with 341.2"
}

test "a gap doesn't warm a freezer" {
  tab = paused_page()
  open_log(tab, freezer_log())
  expect interval_row(tab, "Defrost 1") == IntervalRow {
    times: "16:10 to 23:10",
    figures: "5 | 256.00 Wh | 51.20 W | -18.00 °C",
    use: "Not used: disturbed, with 120 minutes missing",
  }
}

test "the other cells of a minute that has an empty one don't count" {
  var rows = plain_rows()
  for minute in 1005..=1014 { rows[minute] = "{minute},250,4,25," }
  tab = paused_page()
  open_log(tab, file_of(rows))
  expect interval_row(tab, "Defrost 1") == IntervalRow {
    times: "16:10 to 20:10",
    figures: "4 | 179.67 Wh | 46.87 W | 4.00 °C",
    use: "Not used: disturbed, with 10 minutes missing",
  }
}

test "a reading of 0 W and 0 °C counts, with a gap or without" {
  var rows = plain_rows()
  for minute in 1050..=1079 { rows[minute] = "{minute},0,0,25,0" }
  tab = paused_page()
  open_log(tab, file_of(rows))
  expect interval_row(tab, "Defrost 1") == IntervalRow {
    times: "16:10 to 21:10",
    figures: "5 | 255.00 Wh | 51.00 W | 3.60 °C",
    use: "Not used: disturbed",
  }

  open_log(tab, file_of(rows[..1110] + rows[1140..]))
  expect interval_row(tab, "Defrost 1") == IntervalRow {
    times: "16:10 to 22:10",
    figures: "6 | 288.67 Wh | 52.48 W | 3.64 °C",
    use: "Not used: disturbed, with 30 minutes missing",
  }
}

test "rows that overlap each count their own missing minutes" {
  rows = plain_rows()
  tab = paused_page()
  open_log(tab, file_of(rows[..1500] + rows[1560..2520] + rows[2550..]), room: 26)
  expect text_of(tab, ".missing") == "90 minutes are missing from this test."
  expect interval_row(tab, "Defrost 1") == IntervalRow {
    times: "16:10 to 47:10",
    figures: "29 | 1191.67 Wh | 40.40 W | 4.00 °C",
    use: "Not used: disturbed, with 90 minutes missing",
  }

  expect interval_row(tab, "Defrost 2") == IntervalRow {
    times: "40:10 to 47:10",
    figures: "6 | 311.67 Wh | 47.95 W | 4.00 °C",
    use: "Not used: disturbed, with 30 minutes missing",
  }
}

test "a gap elsewhere in the log isn't in a row's figures" {
  tab = paused_page()
  open_log(tab, plain_log_without(30, 45))
  expect interval_row(tab, "Defrost 1") == IntervalRow {
    times: "16:10 to 20:10",
    figures: "4 | 221.33 Wh | 55.33 W | 4.00 °C",
    use: "Not used: follows a gap in the log",
  }

  expect not text_of(tab, ".intervals").contains("missing")
}

test "a simulated fridge's download can have a gap cut into its defrost" {
  tab = paused_page()
  pick_result(tab, "Glacier Twin #2")
  rows = download_readings(tab).lines()[1..].map(row => Text(row))
  open_log(tab, file_of(rows[..2260] + rows[2320..]), hours: 26)
  expect interval_row(tab, "Defrost 1") == IntervalRow {
    times: "36:09 to 41:25",
    figures: "3 | 295.95 Wh | 69.36 W | 4.26 °C",
    use: "Not used: disturbed, with 60 minutes missing",
  }

  expect result_row(tab).verdict == "Log ran out after 41 h 26 min with 453.3"
}

// No recovery ever ends, so each of its 2,519 defrosts has a row that runs to the last start.
test "a week with a defrost and a missing minute in every four opens" {
  set_time_limit(60s)
  cells = ["2,-18,25,0", "100,-18,25,0", "240,-18,25,0", ",,,"]
  tab = paused_page()
  open_log(tab, file_of(List.filled_by(10_080, minute => "{minute},{cells[minute % 4]}")))
  expect interval_row(tab, "Defrost 1") == IntervalRow {
    times: "0:01 to 167:57",
    figures: "2519 | 14358.30 Wh | 114.00 W | -18.00 °C",
    use: "Not used: disturbed, with 2,519 minutes missing",
  }
}

// On a phone the table scrolls under its first column, which could hide the "Not" of "Not used".
test "the whole of each row's use can be read beside its name" {
  set_time_limit(120s)
  (width, text) =
    each((390, freezer_log()), (1400, freezer_log()), (360, plain_log_without(969, 969)))
  tab = paused_page()
  tab.resize(width, 800)
  open_log(tab, text)
  tab.scroll_by(css(".intervals [role=region]"), 2000, 0)
  name = tab.bounding_box(css(".intervals th:first-child"))
  uses = tab.bounding_boxes(css(".intervals .status"))
  expect uses.size >= 6 and not tab.overflows_horizontally(css("html"))
  if width < 1400 {
    expect name.x == tab.bounding_box(css(".intervals [role=region]")).x
  }

  for box in uses {
    expect name.x + name.width <= box.x and box.x + box.width <= F64(width)
    expect box.height < if width == 1400 { 25.0 } else { 65.0 }
  }
}
