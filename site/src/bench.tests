import test_tabs { BrowserTab, css }
import ./log_helpers { file_of, plain_log, plain_log_without, plain_rows, rows_without_defrosts }
import ./page_helpers {
  ResultRow, download_readings, interval_row, open_log, paused_page, pick_chamber, pick_result,
  restart_chamber, result_row, skip_hours, text_of,
}

with test_tabs

test "a test that's over shows its defrost interval, and its readings download" {
  tab = paused_page()
  pick_result(tab, "Glacier Twin #2")
  expect text_of(tab, ".trace .defrost-interval") == "defrost interval 26 h"
  rows = download_readings(tab).lines()
  expect rows.size == 1 + 2486 and rows[0] == "Minute,Power (W),Cabinet (C),Room (C),Door"
  expect rows[1] == "0,156.0,24.92,25.00,0" and rows[2486] == "2485,139.1,4.50,25.00,0"
  expect tab.downloads()[0].name == "Glacier Twin #2 readings.csv"
}

test "a running test's readings download, and it goes on" {
  tab = paused_page()
  expect download_readings(tab).lines().size == 1 + 2580
  skip_hours(tab, 1)
  expect download_readings(tab).lines().size == 1 + 2640 and tab.is_visible("End the test now")
}

test "there's no download before the first reading, and then it has the chamber's own room" {
  tab = paused_page()
  pick_chamber(tab, 2)
  restart_chamber(tab, room: "32 °C, tropical")
  expect not tab.is_visible("Download readings")
  tab.click("Open the door")
  skip_hours(tab, 1)
  rows = download_readings(tab).lines()
  expect rows[15].ends_with(",32.00,1") and rows[16].ends_with(",32.00,0")
}

fn rest_of_the_lab(tab: BrowserTab) -> List<Text> {
  [".lab-time", ".chambers", ".panel.line", ".stats"].map(selector => text_of(tab, selector))
}

test "a log shows its verdict, its intervals and its chart, and the lab is as it was" {
  tab = paused_page()
  before = rest_of_the_lab(tab)
  open_log(tab, plain_log(), name: "plain.csv")
  expect text_of(tab, ".trace h2") == "plain.csv"
  expect text_of(tab, ".trace header > .muted") == "Log · room 25 °C · defrost interval 24 h"
  expect text_of(tab, ".missing") == "0 minutes are missing from this test."
  expect text_of(tab, ".ending")
    == "Declared finished after 20 h 11 min, with every check met. "
      + "The last 27 h 49 min of the log wasn’t needed."
  expect tab.count(css(".checks .met")) == 4
  expect tab.texts(css(".sum dd")) == ["303.7", "30.2", "333.9"]
  expect ["Block A", "Block B", "Block C", "Defrost 1"].map(name => interval_row(tab, name).times)
    == ["7:10 to 10:10", "10:10 to 13:10", "13:10 to 16:10", "16:10 to 20:10"]
  expect interval_row(tab, "Defrost 1").use == "82.7 Wh above the blocks’ rate"

  expect text_of(tab, ".caption b") == "Compared with its own last figure"
  expect tab.texts(css(".errors .rule span")) == ["−10%", "last", "+10%", "+100%"]
  expect tab.texts(css(".readout b")) == ["12:00", "303.7 kWh", "9.0% below its last figure"]
  expect (tab.attribute(css("polyline.reported"), "points") else "").ends_with(" 1211,-37.0 ")

  open_log(tab, plain_log(), hours: 48, name: "plain.csv")
  for (number, kwh) in [(1, "318.8"), (2, "333.9")] {
    expect result_row(tab, number: number) == ResultRow {
      name: "plain.csv Log",
      verdict: "Finished after 20 h 11 min with {kwh}",
      tolerance: "1.5%",
      truth: "– | – | –",
    }
  }

  expect rest_of_the_lab(tab) == before
}

test "missing minutes are counted, have a lane, break the traces and download as empty" {
  tab = paused_page()
  open_log(tab, plain_log_without(600, 600))
  expect text_of(tab, ".missing") == "1 minute is missing from this test."
  expect tab.texts(css(".upset b")) == ["No data"] and tab.count(css(".cabinet polyline")) == 2
  expect (tab.attribute(css(".power .compressor-area"), "d") else "").contains("H600V0ZM601 0")
  rows = download_readings(tab).lines()
  expect rows.size == 1 + 1211 and rows[600..602] == ["599,2.0,4.00,25.00,0", "600,,,,"]
}

test "a room that's below its setting is too cold, and downloads as it was" {
  tab = paused_page()
  open_log(tab, plain_log(), room: 26)
  expect tab.texts(css(".upset b")) == ["Room too cold"] and text_of(tab, "dd.total") == "337.5"
  expect download_readings(tab).lines()[1] == "0,2.0,4.00,25.00,0"
}

test "a log that's longer than a week times out, and one that's just long enough finishes" {
  tab = paused_page()
  open_log(tab, file_of(rows_without_defrosts(12_000)))
  expect result_row(tab).verdict == "Timed out after 168 h with 303.7"
  expect result_row(tab).tolerance == "1.5%"
  expect text_of(tab, ".ending")
    == "Timed out after 168 h, which is a week, without meeting every check."
  open_log(tab, file_of(plain_rows()[..1211]))
  expect text_of(tab, ".ending").ends_with("All of the log was needed.")
}

test "a log that ran out can't be upset, set up or ended, even from the keyboard" {
  tab = paused_page()
  open_log(tab, download_readings(tab), hours: 34)
  expect text_of(tab, ".verdict header .badge") == "Log ran out"
  expect text_of(tab, ".ending") == "The log ran out after 43 h, before it had met every check."
  expect text_of(tab, "dt.total") == "Reported, unfinished" and text_of(tab, "dd.total") == "216.0"
  expect tab.texts(css(".bench button"))
    == ["Whole test", "Last 12 h", "Blocks", "Download readings"]

  bench = text_of(tab, ".bench")
  tab.press("d")
  skip_hours(tab, 1)
  expect text_of(tab, ".bench") == bench
  for number in 1..=6 {
    tab.press("n")
    expect text_of(tab, ".trace header .setup").starts_with("Chamber {number} ")
    expect tab.count(css(".episode")) == 0
  }
}
