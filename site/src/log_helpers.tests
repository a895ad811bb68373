// Logs for the tests to open. They're lists of lines, so that a test can change or drop some.

pub const header = "Minute,Power (W),Cabinet (C),Room (C),Door"

// The compressor runs in minutes 10 to 29 of every hour. Each row is at its own minute's position.
pub fn rows_without_defrosts(count: Size) -> List<Text> {
  List.filled_by(count, minute => {
    "{minute},{if 10 <= minute % 60 < 30 { 100 } else { 2 }},4,25,0"
  })
}

// Two days, with a steady use of 34.67 W and two defrosts.
pub fn plain_rows() -> List<Text> {
  var rows = rows_without_defrosts(2880)
  for minute in 1000..1020 { rows[minute] = "{minute},250,4,25,0" }
  for minute in 2440..2460 { rows[minute] = "{minute},310,4,25,0" }
  rows
}

// Writes each row this many times over.
pub fn repeated(rows: [Text], times: Size) -> List<Text> {
  rows.flat_map(row => List.filled(times, row))
}

pub fn file_of(rows: [Text]) -> Text { "{header}\n{rows.join("\n")}\n" }
pub fn plain_log() -> Text { file_of(plain_rows()) }

// The plain log without the rows for minutes `first` to `last`. The door is open in the
// `door_minutes` before them.
pub fn plain_log_without(first: Size, last: Size, door_minutes: Size = 0) -> Text {
  var rows = plain_rows()
  for minute in first - door_minutes..first { rows[minute] = "{minute},2,4,25,1" }
  rows.remove_range(first, last + 1)
  file_of(rows)
}

pub fn plain_log_with(minute: Size, row: Str) -> Text {
  var rows = plain_rows()
  rows[minute] = row
  file_of(rows)
}

// Minute m has the rows from 6 * m on.
pub fn six_rows_a_minute() -> List<Text> { repeated(plain_rows(), 6) }

// Gives this power to the rows from position `from` up to position `to`.
pub fn set_power(edit rows: List<Text>, from: Size, to: Size, watts: Str) {
  for at in from..to { rows[at] = "{rows[at].cut(',').0},{watts},4,25,0" }
}
