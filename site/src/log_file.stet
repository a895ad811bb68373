// A test's readings as a CSV file. A minute may have several rows.
import csv
import decimal
import ./log_minute
import ./reading { Reading, RoomSetting }
import ./trial { longest_minutes }

// A reading counts each quantity in units of its last decimal place.
pub table Column | title: Str    | places: decimal.Places | allowed: Str {
  minute         | "Minute"      | 0                      | "a whole number from 0"
  power          | "Power (W)"   | 1                      | "a number from 0 to 5000"
  cabinet        | "Cabinet (C)" | 2                      | "a number from −50 to 60"
  room           | "Room (C)"    | 2                      | "a number from −50 to 60"
  door           | "Door"        | 0                      | "0 or 1"
}

table is_in_range(column: Column, units: Int) -> Bool {
  :minute           | _ => units >= 0
  :power            | _ => 0 <= units <= 50_000
  :cabinet or :room | _ => -5000 <= units <= 6000
  :door             | _ => units is 0 | 1
}

pub fn write(readings: [Reading], room: RoomSetting) -> Text {
  var out = csv.Writer.for_programs(',')  // Every cell is a number, so none can be a formula.
  out.write_row(Column.all.map(column => Text(column.title)))
  for minute, reading in readings {
    for row in log_minute.rows_of(reading, room) { out.write_row(cells(minute, row)) }
  }

  out.take_text()
}

fn cells(minute: Int, row: log_minute.Row) -> List<Text> {
  [
    "{minute}",
    row.power.map(units => decimal.text(units, Column.power.places)) else "",
    row.cabinet.map(units => decimal.text(units, Column.cabinet.places)) else "",
    row.room.map(units => decimal.text(units, Column.room.places)) else "",
    row.is_door_open.map(is_open => if is_open { "1" } else { "0" }) else "",
  ]
}

// The readings stop at a week, since no test can use more.
pub type Contents { pub readonly readings: List<Reading>, pub readonly last_minute: Int }
  claim @readings.size == min(@last_minute + 1, 10_080)
  claim any reading in @readings { not reading.is_missing }

// It has no line if the fault is in the file as a whole.
pub data Refusal { line: Int? = none, reason: Text }

pub fn Refusal.message(self) -> Text { @line.map(line => "Line {line}: {@reason}") else @reason }

// Checks every row, even those that come after a week.
pub fn read(text: Str, room: RoomSetting) -> Contents {
  // A note may have a quote in it, as in 5" pipe.
  repaired = csv.repair(text, ',', csv.Leniency { quotes: :allow_stray, trim_around_quotes: true })
  var rows = csv.reader(repaired, ',')
  if not next_row(edit rows) { fail Refusal { reason: "The file is empty." } }
  positions = Column.all.map(column => position_of(column, rows.row, rows.line))

  var minutes = List<List<log_minute.Row>>(), last_minute = -1
  while next_row(edit rows) {
    invariant minutes.size == min(last_minute + 1, longest_minutes)

    // A row that stops short has empty cells.
    row = positions.map(position => Text(rows.row.get(position)?.trim() else ""))
    if row.all(cell => cell.is_empty()) { continue }
    minute = number_in(:minute, row, rows.line)
    if minute < last_minute {
      fail Refusal {
        line: rows.line,
        reason: "Minute {minute} is below the one before, which is {last_minute}.",
      }
    }

    checked = checked_row(row, rows.line)
    minutes.grow_by(min(minute, longest_minutes - 1) + 1 - minutes.size, [])
    if minute < longest_minutes { minutes[minute].push(checked) }
    last_minute = minute
  }

  readings = log_minute.readings_of(minutes, room)
  if readings.all(reading => reading.is_missing) {
    fail Refusal { reason: "The file has no complete row in its first week." }
  }

  Contents { readings, last_minute }
}

const runs_on = "A quote opens a cell here, and isn’t closed on this line."

// Moves to the next row that isn't blank, if there is one. A row has to keep to one line, or the
// lines in its quoted cell would go unread. The first such cell begins on the row's first line.
fn next_row(edit rows: csv.Reader) -> Bool {
  loop {
    has_row = rows.next() catch e {
      if e.line > rows.line { fail Refusal { line: rows.line, reason: runs_on } }
      fail Refusal { line: e.line, reason: "This isn’t valid CSV: {e.kind.message()}." }
    }

    if not has_row { return false }
    if rows.row.any(cell => cell.has('\n') or cell.has('\r')) {
      fail Refusal { line: rows.line, reason: runs_on }
    }

    if not rows.row.all(cell => cell.is_blank()) { return true }
  }
}

fn position_of(column: Column, header: [Text], line: Int) -> Size {
  if header.count(title => title.trim() == column.title) > 1 {
    fail Refusal { line, reason: "The column “{column.title}” is repeated." }
  }

  header.find_where(title => title.trim() == column.title)
    else fail Refusal { line, reason: "There’s no “{column.title}” column." }
}

// The row's cells are in the order of `Column`. Those that are filled are checked, even if
// another is empty.
fn checked_row(row: [Text], line: Int) -> log_minute.Row {
  claim if succeeds {
    (result.measurement() is none) == any cell in row[1..5] { cell.is_empty() }
  }

  log_minute.Row {
    power: number_if_filled(:power, row, line),
    cabinet: number_if_filled(:cabinet, row, line),
    room: number_if_filled(:room, row, line),
    is_door_open: number_if_filled(:door, row, line).map(door => door == 1),
  }
}

fn number_if_filled(column: Column, row: [Text], line: Int) -> Int? {
  if row[Int(column)].is_empty() { none } else { number_in(column, row, line) }
}

fn number_in(column: Column, row: [Text], line: Int) -> Int {
  cell = row[Int(column)]

  // A minute and a door have to be whole as they're written.
  number = if column.places == 0 { decimal.read(cell, 0) } else { rounded(cell, column.places) }
  if number is some(units) and is_in_range(column, units) { return units }
  quoted = if cell.size > 30 { "{cell.first_bytes(30)}…" } else { cell }
  fail Refusal { line, reason: "{column.title} has to be {column.allowed}, and not “{quoted}”." }
}

// Counts in units of the last place, with halves away from zero. It goes by the digits, since the
// float that's nearest to 25.505 is below the half. It's none if the count is too large for an Int.
fn rounded(cell: Str, places: decimal.Places) -> Int? {
  written = try decimal.split(cell)
  (digits, scale) = written.significant()

  // Only the first digit beyond the last place matters.
  dropped = max(0, -scale - places - 1)
  if dropped >= digits.size { return 0 }
  tenths = try decimal.read("{digits[..digits.size - dropped]}e{scale + dropped}", places + 1)
  units = tenths / 10 + if tenths % 10 >= 5 { 1 } else { 0 }
  if written.is_negative { -units } else { units }
}
