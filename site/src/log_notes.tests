// What the page makes of quotes in a log's notes.
import test_tabs { css }
import ./log_helpers { header, plain_rows, six_rows_a_minute }
import ./page_helpers { open_log, paused_page, result_row, text_of }

with test_tabs

const runs_on = "A quote opens a cell here, and isn’t closed on this line."

fn with_notes(rows: [Text]) -> Text { "{header},Notes\n{rows.join("\n")}\n" }

test "two ditto marks can't hide an open door" {
  set_time_limit(60s)
  var rows = six_rows_a_minute()
  rows[6 * 600 + 1] = `600,2,4,25,0,"`
  rows[6 * 600 + 2] = `600,2,4,25,1,"`
  tab = paused_page()
  results = text_of(tab, ".results")
  open_log(tab, with_notes(rows))
  expect tab.texts(css(".refusal")) == ["Line 3603: {runs_on}"]
  tab.click("Cancel")
  expect text_of(tab, ".results") == results
}

test "nor can they swallow the minutes between them" {
  var rows = plain_rows()
  for minute in [600, 1100] { rows[minute].add(`,"`) }
  tab = paused_page()
  open_log(tab, with_notes(rows))
  expect tab.texts(css(".refusal")) == ["Line 602: {runs_on}"]
}

test "quotes that close on their own line are just a note" {
  var rows = plain_rows()
  rows[600].add(`,"shelf 2, ""top"""`)
  tab = paused_page()
  open_log(tab, with_notes(rows))
  expect result_row(tab).verdict == "Finished after 20 h 11 min with 333.9"
}

test "the dialog gives the rule" {
  tab = paused_page()
  tab.click("Open a log")
  expect text_of(tab, "dialog").contains("in quotes has to end on the line where it begins")
}

test "a laptop's screen has room for the rules, a refusal and the buttons" {
  tab = paused_page()
  tab.resize(1366, 800)
  open_log(tab, with_notes([`0,2,4,25,0,"`, `1,2,4,25,0,"`]))
  for selector in ["dialog h2", ".refusal", "dialog footer"] {
    box = tab.bounding_box(css(selector))
    expect 16.0 <= box.y and box.y + box.height <= 784.0
  }
}
