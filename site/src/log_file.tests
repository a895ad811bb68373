import ./log_helpers { file_of, header, repeated }
import ./reading { missing }

fn readings_in(rows: Str) -> List<Reading> { read("{header}\n{rows}", 25).readings }

fn refusal_of(text: Str) -> Text {
  _ = read(text, 25) catch refusal { return refusal.message() }
  "It was read."
}

test "a file has a row for each minute, with the room's actual temperature" {
  readings = [
    Reading { power: 1560, cabinet: 2492 },
    Reading { power: 0, cabinet: -5, room_error: 803, is_door_open: true },
    Reading { power: 7, cabinet: -1800, room_error: -1601 },
    reading.missing,
  ]

  expect write(readings, 16).lines() == [
    "Minute,Power (W),Cabinet (C),Room (C),Door",
    "0,156.0,24.92,16.00,0",
    "1,0.0,-0.05,24.03,1",
    "2,0.7,-18.00,-0.01,0",
    "3,,,,",
  ]
}

test "a minute gets further rows for just the cells that its averages would hide" {
  rows: List<Text> = [
    "0,2,4,25.5,0",
    "0,190,4,24.5,0",
    "1,2,4,25,0",
    "1,250,4,25,0",
    "2,250,4,25,0",
    "2,310,4,25,0",
    "3,700,4,25.6,0",
    "3,0,4,24.2,0",
    "3,,,25.9,",
    "4,250,,26,1",
  ]

  expect write(read(file_of(rows), 25).readings, 25).lines()[1..] == [
    "0,96.0,4.00,25.00,0",
    "1,126.0,4.00,25.00,0",
    "1,250.0,,,",
    "2,280.0,4.00,25.00,0",
    "3,350.0,4.00,24.90,0",
    "3,0.0,,24.20,",
    "3,,,25.90,",
    "4,,,,",
  ]
}

type Temperature = Int where -5000 <= it <= 6000
data Row { power: reading.Deciwatts, cabinet: Temperature, room: Temperature, is_door_open: Bool }

test "any readings that a log can hold are read back as they were written" (
  first: Row,
  others: List<Row?>,
  room: RoomSetting,
) {
  readings = (others + [some(first)] + others).map(row => {
    Row { power, cabinet, room: actual, is_door_open } = row else return missing
    Reading { power, cabinet, room_error: actual - room * 100, is_door_open }
  })

  contents = read(write(readings, room), room)
  expect contents.readings == readings and contents.last_minute == readings.size - 1
}

// Most rows share a minute with the one before, and most are complete.
data Line { step: Step, row: Row, empty_cell: EmptyCell }

table Step    | minutes: Int {
  same        | 0
  also_same   | 0
  still_same  | 0
  next        | 1
  after_a_gap | 3
}

// The cells that follow Minute are 0 to 3, so a larger number leaves them all filled.
type EmptyCell = Int where 0 <= it <= 9

fn written(minute: Int, line: Line) -> Text {
  Row { power, cabinet, room, is_door_open } = line.row
  var filled: List<Text> = [
    decimal.text(power, 1),
    decimal.text(cabinet, 2),
    decimal.text(room, 2),
    if is_door_open { "1" } else { "0" },
  ]

  if line.empty_cell < 4 { filled[line.empty_cell] = "" }
  "{minute},{filled.join(",")}"
}

// A minute's averages and its door, in floats, whose `round` takes halves away from zero. The rest
// of what happened in it has its model in log_minute.tests.
fn modeled(lines: [Line], room: RoomSetting) -> Reading {
  complete = lines.filter(it => it.empty_cell >= 4).map(it => it.row)
  if complete.is_empty() { return missing }
  Reading {
    power: modeled_mean(complete.map(it => F64(it.power))),
    cabinet: modeled_mean(complete.map(it => F64(it.cabinet))),
    room_error: modeled_mean(complete.map(it => F64(it.room))) - room * 100,
    is_door_open: lines.any(it => it.row.is_door_open and it.empty_cell != 3),
  }
}

fn averages_of(it: Reading) -> Reading {
  Reading { ..it, extremes: reading.Extremes {}, is_heaters_edge: false }
}

fn modeled_mean(values: [F64]) -> Int {
  (values.sum() / F64(values.size)).round().to_int() else panic("a mean is in range")
}

test "any rows are read as a plain model says, however many times over they're written" (
  lines: List<Line>,
  last: Row,
  room: RoomSetting,
) {
  var stamped = List<(Int, Line)>(), minute = 0
  for line in lines + [Line { step: :same, row: last, empty_cell: 9 }] {
    minute += line.step.minutes
    stamped.push((minute, line))
  }

  expected = List.filled_by(minute + 1, at => {
    modeled(stamped.filter(it => it.0 == at).map(it => it.1), room)
  })

  rows = stamped.map(it => written(it.0, it.1))
  for times in [1, 2, 3, 6] {
    contents = read(file_of(repeated(rows, times)), room)
    expect contents.readings.map(averages_of) == expected and contents.last_minute == minute
    expect contents.readings == read(file_of(rows), room).readings
    expect read(write(contents.readings, room), room).readings == contents.readings
  }
}

test "a minute may have a great many rows, at the ends of their ranges" {
  rows = repeated(["0,5000,-50,60,0", "0,4999.9,-49.99,59.99,0"], 25_000)
  expect read(file_of(rows), 0).readings
    == [Reading { power: 50_000, cabinet: -5000, room_error: 6000 }]
}

test "a minute is missing if it has no row, an empty cell or a row that stops short" {
  whole = Reading { power: 20 }
  expect readings_in(
    "1,2,4,25,0\n2,{each(",4,25,1", "2,,25,1", "2,4, ,1", "2,4,25,", "2,4")}\n4,2,4,25,0\n5"
  ) == [missing, whole, missing, missing, whole, missing]
}

test "a minute's rows are rounded, then averaged, and then rounded with halves away from zero" {
  rows: List<Text> = [
    "0,2,-18,24.99,0",
    "0,2.1,-18.01,25,0",
    "1,2.04,4,25,0",
    "1,2.04,4,25,0",
    "1,2.14,4,25,0",
    "3,100,4,25,0",
    "3,101,4,25,0",
    "3,101,4.02,25,0",
  ]

  room = each(0, 25, 50)
  expect write(read(file_of(rows), room).readings, room).lines()[1..]
    == ["0,2.1,-18.01,25.00,0", "1,2.0,4.00,25.00,0", "2,,,,", "3,100.7,4.01,25.00,0"]
}

test "a row with an empty cell is in none of the averages, wherever it comes in its minute" {
  var rows: List<Text> = ["0,2,4,25,0", "0,4,6,27,0"]
  rows.insert(each(0..=2), each("0,,9,29,0", "0,20,,29,0", "0,20,9,,0", "0,20,9,29,", "0", ""))
  expect readings_in(rows.join("\n")) == [Reading { power: 30, cabinet: 500, room_error: 100 }]
}

test "any row opens its minute's door, but a minute needs a complete row" {
  var rows: List<Text> = ["0,2,4,25,0", "0,2,4,25,0", "1,2,4,25,0"]
  rows.insert(each(0..=2), each("0,2,4,25,1", "0,20,,25,1", "0,,,,1"))
  expect readings_in(rows.join("\n"))
    == [Reading { power: 20, is_door_open: true }, Reading { power: 20 }]
  expect readings_in("0,2,4,,1\n0,2,,25,1\n1,2,4,25,0") == [missing, Reading { power: 20 }]
}

test "each of a minute's rows has to be in range, though their average would be" {
  minute = each(0, 20_000)
  expect refusal_of(file_of(["{minute},2,4,25,0", "{minute},2,61,25,0"]))
    == "Line 3: Cabinet (C) has to be a number from −50 to 60, and not “61”."
}

test "the week's last minute has all of its own rows, and none of the next's" {
  contents = read(file_of(["10079,2,4,25,0", "10079,4,4,25,0", "10080,9,4,25,1", "10080,,,,"]), 25)
  expect contents.readings[10_079..] == [Reading { power: 30 }] and contents.last_minute == 10_080
}

test "a heater that runs after the week has no part in its last minute" {
  contents = read(file_of(["10079,2,4,25,0", "10079,250,4,25,0", "10080,250,4,25,0"]), 25)
  expect contents.readings[10_079].shows(:spike)
  expect read(write(contents.readings, 25), 25).readings == contents.readings
}

test "columns come in any order, and other columns and blank lines are ignored" {
  lines = [
    "\u{feff}",
    `Notes,"Door", Room (C) ,Notes,Cabinet (C),Power (W),Minute`,
    `"warm, humid",1,25.5,5" pipe,-18,"100",0`,
    ",,,,,,",
    "  ",
    "just a note,,,,,,",
    `,0, "25" ,,4, 2 ,1,under no title`,
    "",
  ]

  expect read(lines.join(each("\n", "\r\n", "\r")), 25).readings == [
    Reading { power: 1000, cabinet: -1800, room_error: 50, is_door_open: true },
    Reading { power: 20 },
  ]
}

test "extra decimals are rounded, with halves away from zero" {
  for (cell, hundredths) in [
    ("25.504", 2550),
    ("25.505", 2551),
    ("1.005", 101),
    ("-1.005", -101),
    ("-0.0049", 0),
    ("0.005", 1),
    ("25.50499999999999999999999999", 2550),
    ("+.5", 50),
    ("2.5505E1", 2551),
    ("1e-9999", 0),
    ("0e9999", 0),
    ("60.004", 6000),
  ] {
    expect readings_in("0,2,{cell},25,0")[0].cabinet == hundredths
  }

  expect readings_in("0.0,24.95,4,25,1.0") == [Reading { power: 250, is_door_open: true }]
}

test "rounding agrees with whole-number arithmetic" (millionths: i32) {
  size = (Int(millionths).abs() + 5000) / 10_000
  expect rounded(decimal.text(millionths, 6), 2) == if millionths < 0 { -size } else { size }
}

test "a column that's absent or repeated is named" {
  title = Column.all[each(0..5)].title
  expect refusal_of(header.replace(title, "Notes")) == "Line 1: There’s no “{title}” column."
  expect refusal_of("{header},{title}") == "Line 1: The column “{title}” is repeated."
}

test "a minute has to be whole, from 0 and not below the one before" {
  cell = each("-1", "6.5", "", "six")
  expect refusal_of("{header}\n{cell},2,4,25,0")
    == "Line 2: Minute has to be a whole number from 0, and not “{cell}”."
  expect refusal_of("{header}\n6,,,,\n5,2,4,25,0")
    == "Line 3: Minute 5 is below the one before, which is 6."
  expect refusal_of(file_of([0, 1, 1, 2, 1].map(minute => "{minute},2,4,25,0")))
    == "Line 6: Minute 1 is below the one before, which is 2."
}

test "a filled cell has to be in range, even beside an empty one or after the first week" {
  (row, reason) = each(
    ("-0.1,4,25,0", "Power (W) has to be a number from 0 to 5000, and not “-0.1”."),
    ("5000.05,4,25,", "Power (W) has to be a number from 0 to 5000, and not “5000.05”."),
    ("1e9999,4,25,0", "Power (W) has to be a number from 0 to 5000, and not “1e9999”."),
    (",-50.01,25,0", "Cabinet (C) has to be a number from −50 to 60, and not “-50.01”."),
    ("2,4,60.01,0", "Room (C) has to be a number from −50 to 60, and not “60.01”."),
    ("2,4,NaN,0", "Room (C) has to be a number from −50 to 60, and not “NaN”."),
    ("2,4,25,0.6", "Door has to be 0 or 1, and not “0.6”."),
    ("2,4,25,{"9".repeat(99)}", "Door has to be 0 or 1, and not “{"9".repeat(30)}…”."),
  )

  expect refusal_of("{header}\n0,5000,-50,60,1\n{each(1, 20_000)},{row}") == "Line 3: {reason}"
}

test "the first fault is the one given, by its line in the file" {
  start = "{header},Notes\n\n0,2,4,25,0,\"one line\"\n\n"
  expect refusal_of("{start}1,2,4,25,2\n1,\"2").starts_with("Line 5: Door")
  expect refusal_of("{start}1,2,4,25,0\n2,\"2")
    == "Line 6: This isn’t valid CSV: a quote isn't closed."
  expect refusal_of("{start}1,2,4,25,2\n1,\"\n2,\"").starts_with("Line 5: Door")
  expect refusal_of("{start}\n1\r,2")
    == "Line 6: This isn’t valid CSV: a CR isn't followed by an LF."
}

test "a cell that runs on is refused where it begins, wherever that is and however it ends" {
  rest =
    each("\"\n\"", "1,2,4,25,0,\"\n\n2,2,4,25,0,5\" pipe", "20000,,,,,,\"a\nb\",\"c", "\"1\r\",2")
  expect refusal_of("{header}\n0,2,4,25,0\n\n{rest}\n") == "Line 4: {runs_on}"
}

table Note | cell: Str            | is_open: Bool {
  empty    | ""                   | false
  inches   | `5" pipe`            | false
  quoted   | `"shelf 2, ""top"""` | false
  spaced   | ` "a, b" `           | false
  stray    | `"Chef" knife`       | false
  ditto    | `"`                  | true
  late     | ` " `                | true
  second   | `"a","b`             | true
  doubled  | `"a""`               | true
}

table Ending | text: Str {
  lf         | "\n"
  crlf       | "\r\n"
  cr         | "\r"
}

// The first note is a title. A line that has no reading is blank, apart from its note.
test "every line is read, or else the first whose quote is left open is refused" (
  title: Note,
  lines: List<(Note, Bool)>,
  ending: Ending,
) {
  var written: List<Text> = ["{header},{title.cell}"], expected = List<Reading>()
  for (note, has_reading) in lines + [(Note.empty, true)] {
    written.push("{if has_reading { "{expected.size},2,4,25,0" } else { ",,,," }},{note.cell}")
    if has_reading { expected.push(Reading { power: 20 }) }
  }

  text = written.join(ending.text)
  notes = [title].list() + lines.map(it => it.0)
  if notes.find_where(note => note.is_open) is some(index) {
    expect refusal_of(text).starts_with("Line {index + 1}: ") and refusal_of(text).contains("quote")
  } else {
    expect read(text, 25).readings == expected
  }
}

test "a file needs a complete row in its first week" {
  expect refusal_of(each("", "\u{feff}", "\n \n")) == "The file is empty."
  expect refusal_of("{header}\n{each("", "0,2,4,25,", "10080,2,4,25,0")}")
    == "The file has no complete row in its first week."
  expect readings_in("10079,2,4,25,0").count(it => it.is_missing) == 10_079
}

test "only a week is kept, however far off the last minute is" {
  last = each(10_079, 10_080, Int.max_value())
  contents = read("{header}\n0,2,4,25,0\n{last},2,4,25,0", 25)
  expect contents.readings.size == 10_080 and contents.last_minute == last
  expect contents.readings[10_079].is_missing == (last > 10_079)
}

test "no text makes it panic" (start: Text, cells: List<Text>) {
  _ = refusal_of(start)
  _ = refusal_of("{header}\n0,{cells.join(",")}")
}
