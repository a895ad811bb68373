// What the bench and Results show of a log.
import csv
import test_tabs { BrowserTab, css }
import ./log_helpers { file_of, plain_log, plain_log_without, plain_rows, rows_without_defrosts }
import ./page_helpers {
  ResultRow, choose_criteria, defrost_check, download_readings, interval_row, open_log, paused_page,
  pick_result, result_row, skip_hours, submit_log, text_of,
}

with test_tabs

fn rest_of_the_lab(tab: BrowserTab) -> List<Text> {
  [".lab-time", ".chambers", ".panel.line", ".stats"].map(selector => text_of(tab, selector))
}

test "a log shows its verdict, its intervals and its chart, and the lab is as it was" {
  tab = paused_page()
  before = rest_of_the_lab(tab)
  open_log(tab, plain_log(), name: "plain.csv")
  expect text_of(tab, ".trace h2") == "plain.csv"
  expect text_of(tab, ".trace header > .muted") == "Log · room 25 °C · defrost interval 24 h"
  expect text_of(tab, ".missing") == "0 minutes are missing from this test."
  expect text_of(tab, ".ending")
    == "Declared finished after 20 h 11 min, with every check met. "
      + "The last 27 h 49 min of the log wasn’t needed."
  expect tab.count(css(".checks .met")) == 4
  expect tab.texts(css(".sum dd")) == ["303.7", "30.2", "333.9"]
  expect ["Block A", "Block B", "Block C", "Defrost 1"].map(name => interval_row(tab, name).times)
    == ["7:10 to 10:10", "10:10 to 13:10", "13:10 to 16:10", "16:10 to 20:10"]
  expect interval_row(tab, "Defrost 1").use == "82.7 Wh above the blocks’ rate"

  expect text_of(tab, ".caption b") == "Compared with its own last figure"
  expect tab.texts(css(".errors .rule span")) == ["−10%", "last", "+10%", "+100%"]
  expect tab.texts(css(".readout b")) == ["12:00", "303.7 kWh", "9.0% below its last figure"]
  expect (tab.attribute(css("polyline.reported"), "points") else "").ends_with(" 1211,-37.0 ")

  open_log(tab, plain_log(), hours: 48, name: "plain.csv")
  for (number, kwh) in [(1, "318.8"), (2, "333.9")] {
    expect result_row(tab, number: number) == ResultRow {
      name: "plain.csv Log",
      verdict: "Finished after 20 h 11 min with {kwh}",
      tolerance: "1.5%",
      truth: "– | – | –",
    }
  }

  expect rest_of_the_lab(tab) == before
}

test "missing minutes are counted, have a lane, break the traces and download as empty" {
  tab = paused_page()
  open_log(tab, plain_log_without(600, 600))
  expect text_of(tab, ".missing") == "1 minute is missing from this test."
  expect tab.texts(css(".upset b")) == ["No data"] and tab.count(css(".cabinet polyline")) == 2
  expect (tab.attribute(css(".power .compressor-area"), "d") else "").contains("H600V0ZM601 0")
  rows = download_readings(tab).lines()
  expect rows.size == 1 + 1211 and rows[600..602] == ["599,2.0,4.00,25.00,0", "600,,,,"]
}

test "a defrost that follows a gap says so" {
  tab = paused_page()
  open_log(tab, plain_log_without(1020, 1020))
  expect interval_row(tab, "Defrost 1").use == "Not used: disturbed, with 1 minute missing"
  expect interval_row(tab, "Defrost 2").use == "Not used: follows a gap in the log"
  expect defrost_check(tab) == "The last one follows a gap in the log"
  expect tab.texts(css(".window small")) == ["spoiled", "follows a gap in the log"]
  expect result_row(tab).verdict == "Log ran out after 48 h with 303.7"
  expect result_row(tab).tolerance == "1.5%"
}

test "a room that's below its setting is too cold, and downloads as it was" {
  tab = paused_page()
  open_log(tab, plain_log(), room: 26)
  expect tab.texts(css(".upset b")) == ["Room too cold"] and text_of(tab, "dd.total") == "337.5"
  expect download_readings(tab).lines()[1] == "0,2.0,4.00,25.00,0"
}

test "a log that's longer than a week times out, and one that's just long enough finishes" {
  tab = paused_page()
  open_log(tab, file_of(rows_without_defrosts(12_000)))
  expect result_row(tab).verdict == "Timed out after 168 h with 303.7"
  expect result_row(tab).tolerance == "1.5%"
  expect text_of(tab, ".ending")
    == "Timed out after 168 h, which is a week, without meeting every check."
  open_log(tab, file_of(plain_rows()[..1211]))
  expect text_of(tab, ".ending").ends_with("All of the log was needed.")
}

test "every interval can be reached, however many defrosts a log has" {
  var rows = rows_without_defrosts(3600)
  for minute in 40..3600 by 120 { rows[minute] = "{minute},250,4,25,0" }
  tab = paused_page()
  open_log(tab, file_of(rows))
  tab.click(css(".intervals [aria-label='Next page']"))
  expect interval_row(tab, "Defrost 30").times == "58:10 to 59:10"
}

// Assessing these afresh at each start would take a minute for the first, and hours for the second.
test "a week in which the compressor starts every other minute opens" {
  set_time_limit(40s)
  between = each(2, 250)
  tab = paused_page()
  rows = List.filled_by(10_080, it => "{it},{if it % 2 == 1 { 100 } else { between }},4,25,0")
  open_log(tab, file_of(rows))
  kwh = F64(100 + between) / 2.0 * 8.76
  expect result_row(tab).verdict == "Timed out after 168 h with {kwh.to_fixed(1)}"
  expect result_row(tab).tolerance == "1.5%"
}

test "a log with one late reading of no power has nothing to compare" {
  tab = paused_page()
  open_log(tab, file_of(["900,0,4,25,0"]))
  expect tab.is_visible("Stopping before the first reading leaves nothing to report.")
  tab.type("What if it had stopped at", "901")
  expect text_of(tab, ".readout").starts_with("Stopping at 15:01 reports 0.0 kWh a year. ")
  expect tab.texts(css(".upset b")) == ["Power cut", "No data"]
}

test "a finished test's download can be judged again, under any criteria" {
  tab = paused_page()
  pick_result(tab, "Glacier Twin #2")
  (text, intervals) = (download_readings(tab), text_of(tab, ".intervals"))
  open_log(tab, text, hours: 26)
  expect text_of(tab, ".intervals") == intervals

  choose_criteria(tab, "Fussy")
  open_log(tab, text, hours: 26)
  expect interval_row(tab, "All blocks").times == "23:07 to 36:09"
  choose_criteria(tab, "Hasty")
  open_log(tab, text, hours: 26)
  results = [3, 2, 1].map(number => result_row(tab, number: number))
  expect results.map(row => row.tolerance) == ["1.5%", "0.6%", "8.0%"]
  expect results.map(row => row.verdict) == [
    "Finished after 41 h 26 min with 501.6",
    "Log ran out after 41 h 26 min with 503.1",
    "Finished after 39 h 17 min with 501.6",
  ]

  tab.click("Download CSV")
  rows = csv.rows(tab.downloads()[1].text(), ',')
  expect rows.filter(row => row[0] is "Glacier Twin #2" | "log.csv").map(row => row[16..].join(" "))
    == ["26 0", "26 0", "26 0", "26 0"]

  tab.click(css(".results tbody tr:nth-child(3) button"))
  expect text_of(tab, ".intervals") == intervals
}

test "a log that ran out can't be upset, set up or ended, even from the keyboard" {
  tab = paused_page()
  open_log(tab, download_readings(tab), hours: 34)
  expect text_of(tab, ".verdict header .badge") == "Log ran out"
  expect text_of(tab, ".ending") == "The log ran out after 43 h, before it had met every check."
  expect text_of(tab, "dt.total") == "Reported, unfinished" and text_of(tab, "dd.total") == "216.0"
  expect tab.texts(css(".bench button"))
    == ["Whole test", "Last 12 h", "Blocks", "Download readings"]

  bench = text_of(tab, ".bench")
  tab.press("d")
  skip_hours(tab, 1)
  expect text_of(tab, ".bench") == bench
  for number in 1..=6 {
    tab.press("n")
    expect text_of(tab, ".trace header .setup").starts_with("Chamber {number} ")
    expect tab.count(css(".episode")) == 0
  }
}

test "a new line clears the logs" {
  tab = paused_page()
  open_log(tab, plain_log())
  tab.click("Start a new line")
  tab.click("Start over")
  expect tab.is_visible("No test is over yet.") and tab.is_visible("Open the door")
}

test "a name of 80 characters fits the dialog, the bench and Results" {
  set_time_limit(120s)
  width = each(390, 1400)
  tab = paused_page()
  tab.resize(width, 800)
  name = "{"W".repeat(76)}.csv"
  tab.click("Open a log")
  submit_log(tab, "", name: name)
  expect not tab.overflows_horizontally(css("dialog[open]"))
  submit_log(tab, plain_log_without(30, 45), name: name)
  for selector in ["html", ".trace", ".results"] {
    expect not tab.overflows_horizontally(css(selector))
  }

  for selector in [".trace h2", ".results .file-name", ".results td:first-child .badge"] {
    box = tab.bounding_box(css(selector))
    expect box.x + box.width <= F64(width) and box.height < 120.0
  }

  expect tab.bounding_box(css(".lab-time")).width > 60.0
}
