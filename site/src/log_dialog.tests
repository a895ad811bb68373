import test_tabs { BrowserTab, css, wait }
import ./log_helpers { file_of, header, plain_log, plain_log_with, plain_rows, six_rows_a_minute }
import ./page_helpers { open_log, paused_page, result_row, submit_log, text_of }

with test_tabs

const room_field = "Room setting, in whole °C from 0 to 50"
const hours_field = "Defrost interval, in whole hours from 1 to 200"

fn expect_the_plain_logs_result(tab: BrowserTab) {
  expect tab.count(css("dialog[open]")) == 0 and text_of(tab, "dd.total") == "333.9"
  expect text_of(tab, ".ending").starts_with("Declared finished after 20 h 11 min")
}

test "the dialog gives the thresholds, and starts from the last log's room and interval" {
  set_time_limit(120s)
  tab = paused_page()
  tab.click("Open a log")
  expect (tab.value(room_field), tab.value(hours_field)) == ("25", "24")
  expect text_of(tab, ".limits")
    == "The thresholds stay at 25 W for the compressor and 200 W for the defrost heater. "
      + "Nothing is known of the time before minute 0."
  tab.click("Judge the log")
  expect text_of(tab, ".refusal") == "Choose a file first."
  tab.click("Cancel")

  (room, hours) = each((0, 1), (50, 200))
  open_log(tab, plain_log(), room: room, hours: hours)
  tab.click("Open a log")
  expect (tab.value(room_field), tab.value(hours_field)) == ("{room}", "{hours}")
}

test "the room and the interval have to be whole numbers in range" {
  set_time_limit(120s)
  (field, entry) = each(
    (room_field, "-1"),
    (room_field, "51"),
    (room_field, "25.5"),
    (room_field, ""),
    (hours_field, "0"),
    (hours_field, "201"),
    (hours_field, "1.5"),
  )

  tab = paused_page()
  tab.click("Open a log")
  tab.type(field, entry)
  submit_log(tab, plain_log())
  expect tab.is_visible("Judge the log") and tab.count(css(".results tbody tr")) == 2
}

test "a log opens as a spreadsheet might save it" {
  lines = plain_log().lines().map(line => {
    note = if line.starts_with("Minute") { "Notes" } else { "shut, cold, quiet" }
    (line.split(',').list().reversed() + [note]).map(cell => "\"{cell}\"").join(",")
  })

  tab = paused_page()
  open_log(tab, "\u{feff}{lines.join("\r\n")}\r\n\r\n")
  expect_the_plain_logs_result(tab)
}

test "the button chooses a file, whose notes needn't be UTF-8" {
  tab = paused_page()
  tab.click("Open a log")
  tab.add_file("old.csv", "text/csv", concat([plain_log().trim(), ",25 ", [0xb0], "C"]))
  tab.type(css("input[type=file]"), "old.csv")
  expect text_of(tab, ".file-name") == "old.csv"
  tab.click("Judge the log")
  expect_the_plain_logs_result(tab)
  expect tab.is_focused(css("#bench"))
}

test "a bad file is refused with its reason and changes nothing, and then a good one opens" {
  tab = paused_page()
  before = (text_of(tab, ".results"), text_of(tab, ".bench"))
  tab.click("Open a log")
  power = "Line 5: Power (W) has to be a number from 0 to 5000, and not"
  for (text, reason) in [
    (plain_log().replace(",Door", "").replace(",0\n", "\n"), "Line 1: There’s no “Door” column."),
    (plain_log_with(7, "5,2,4,25,0"), "Line 9: Minute 5 is below the one before, which is 6."),
    (plain_log_with(3, "3,-1,4,25,0"), "{power} “-1”."),
    (plain_log_with(3, "3,5000.1,4,25,0"), "{power} “5000.1”."),
    (plain_log_with(3, "3,n/a,4,25,0"), "{power} “n/a”."),
    (plain_log_with(2879, "2879,2,4,25,2"), "Line 2881: Door has to be 0 or 1, and not “2”."),
    ("", "The file is empty."),
    (file_of([]), "The file has no complete row in its first week."),
    (file_of(["10080,2,4,25,0"]), "The file has no complete row in its first week."),
  ] {
    submit_log(tab, text)
    expect text_of(tab, ".refusal") == reason
    expect (text_of(tab, ".results"), text_of(tab, ".bench")) == before
  }

  submit_log(tab, plain_log())
  expect_the_plain_logs_result(tab)
}

test "the clock waits for the dialog, and a reload asks first once a log is open" {
  tab = paused_page()
  tab.click("Run")
  tab.click("Open a log")
  wait(3s)
  expect text_of(tab, ".lab-time") == "Day 3, 09:00"
  submit_log(tab, plain_log())
  tab.reload()
  expect tab.browser_messages() == ["Leave site?"]
}

test "the dialog says how rows are combined, and refuses a minute that goes back or a bad row" {
  tab = paused_page()
  tab.click("Open a log")
  expect text_of(tab, "dialog .rows")
    == "A minute may have several rows, in succession. Its power, cabinet and room are the "
      + "averages of those with no empty cell, and its door is open if any row has Door 1. "
      + "A minute with no complete row is missing."
  submit_log(tab, file_of([0, 1, 1, 2, 1].map(minute => "{minute},2,4,25,0")))
  expect text_of(tab, ".refusal") == "Line 6: Minute 1 is below the one before, which is 2."
  submit_log(tab, file_of(["0,2,4,25,0", "0,2,61,25,0"]))
  expect text_of(tab, ".refusal")
    == "Line 3: Cabinet (C) has to be a number from −50 to 60, and not “61”."
}

test "the dialog says what one row can do" {
  tab = paused_page()
  tab.click("Open a log")
  expect text_of(tab, "dialog .events").contains("one of 200 W or more, as a power spike")
}

const runs_on = "A quote opens a cell here, and isn’t closed on this line."

fn with_notes(rows: [Text]) -> Text { "{header},Notes\n{rows.join("\n")}\n" }

test "two ditto marks can't hide an open door" {
  set_time_limit(60s)
  var rows = six_rows_a_minute()
  rows[6 * 600 + 1] = `600,2,4,25,0,"`
  rows[6 * 600 + 2] = `600,2,4,25,1,"`
  tab = paused_page()
  results = text_of(tab, ".results")
  open_log(tab, with_notes(rows))
  expect tab.texts(css(".refusal")) == ["Line 3603: {runs_on}"]
  tab.click("Cancel")
  expect text_of(tab, ".results") == results
}

test "nor can they swallow the minutes between them" {
  var rows = plain_rows()
  for minute in [600, 1100] { rows[minute].add(`,"`) }
  tab = paused_page()
  open_log(tab, with_notes(rows))
  expect tab.texts(css(".refusal")) == ["Line 602: {runs_on}"]
}

test "quotes that close on their own line are just a note" {
  var rows = plain_rows()
  rows[600].add(`,"shelf 2, ""top"""`)
  tab = paused_page()
  open_log(tab, with_notes(rows))
  expect result_row(tab).verdict == "Finished after 20 h 11 min with 333.9"
}

test "the dialog gives the rule on quotes" {
  tab = paused_page()
  tab.click("Open a log")
  expect text_of(tab, "dialog").contains("in quotes has to end on the line where it begins")
}

test "a laptop's screen has room for the rules, a refusal and the buttons" {
  tab = paused_page()
  tab.resize(1366, 800)
  open_log(tab, with_notes([`0,2,4,25,0,"`, `1,2,4,25,0,"`]))
  for selector in ["dialog h2", ".refusal", "dialog footer"] {
    box = tab.bounding_box(css(selector))
    expect 16.0 <= box.y and box.y + box.height <= 784.0
  }
}
