// How the rows that a log has for each minute make that minute's reading, and the way back.
import ./reading {
  Deciwatts, Extremes, Reading, RoomSetting, is_below_200_watts, is_cut, is_high, is_too_cold,
  is_too_warm, missing,
}

part proofs/log_minute

pub type Temperature = Int where -5000 <= it <= 6000

// The room is its actual temperature. Its distance from the setting can have the other sign, and
// then a half would round the other way.
pub data Measurement { power: Deciwatts, cabinet: Temperature, room: Temperature }

// An empty cell is none.
pub data Row {
  power: Deciwatts? = none,
  cabinet: Temperature? = none,
  room: Temperature? = none,
  is_door_open: Bool? = none,
}

// A row with an empty cell has no measurement, but its other cells still say what happened.
pub fn Row.measurement(self) -> Measurement? {
  claim (result is none)
    == (@power is none or @cabinet is none or @room is none or @is_door_open is none)
  claim if result is some(it) {
    @power == it.power and @cabinet == it.cabinet and @room == it.room
  }

  if @is_door_open is none { return none }
  Measurement { power: try @power, cabinet: try @cabinet, room: try @room }
}

// None of its cells shows the heater, an open door, no power or the room out of range.
pub spec fn is_calm_row(row: Row, room: RoomSetting) -> Bool {
  row.is_door_open != true
    and (if row.power is some(power) { 0 < power < 2000 })
    and if row.room is some(actual) { -50 <= actual - room * 100 <= 50 }
}

// `mean` is the whole number that's nearest to total / count, with halves away from zero.
spec fn is_average(mean: Int, total: Int, count: Int) -> Bool {
  twice_the_error = 2 * (mean * count - total)
  if total >= 0 { -count < twice_the_error <= count } else { -count <= twice_the_error < count }
}

spec fn measurements(rows: [Row]) -> [Measurement] { rows.filter_map(row => row.measurement()) }

// The minute isn't missing, and some of its powers are 200 W or more.
spec fn has_high_power(rows: [Row]) -> Bool {
  (any row in rows { row.measurement() is not none })
    and any row in rows { row.power is some(power) and power >= 2000 }
}

spec fn has_only_high_powers(rows: [Row]) -> Bool {
  has_high_power(rows) and every row in rows {
    if row.power is some(power) { power >= 2000 }
  }
}

// This minute, or the one just before or after it, has only high powers.
spec fn is_by_the_heater(minutes: [List<Row>], at: Int) -> Bool {
  (0 <= at < minutes.size and has_only_high_powers(minutes[at]))
    or (0 < at <= minutes.size and has_only_high_powers(minutes[at - 1]))
    or (0 <= at + 1 < minutes.size and has_only_high_powers(minutes[at + 1]))
}

pub fn readings_of(minutes: [List<Row>], room: RoomSetting) -> List<Reading> {
  claim result.size == minutes.size

  // A minute with a high power is the heater's or a spike, and no other minute is either.
  claim every at, rows in minutes {
    result[at].is_heated() == (has_high_power(rows) and is_by_the_heater(minutes, at))
      and result[at].shows(:spike) == (has_high_power(rows) and not is_by_the_heater(minutes, at))
  }

  claim every at, rows in minutes {
    result[at].is_calm()
      == (not result[at].is_missing and every row in rows { is_calm_row(row, room) })
  }

  // The minutes beside it decide nothing else.
  claim every at, rows in minutes {
    if combine(rows, room) returns alone {
      Reading { ..result[at], is_heaters_edge: false } == alone
    }
  }

  alone = minutes.map(rows => combine(rows, room))
  List.filled_by(alone.size, at => {
    is_beside_the_heater =
      (at > 0 and alone[at - 1].is_heated()) or (at + 1 < alone.size and alone[at + 1].is_heated())
    Reading { ..alone[at], is_heaters_edge: alone[at].shows(:spike) and is_beside_the_heater }
  })
}

// A minute's reading, as if the heater ran in neither of those beside it.
fn combine(rows: [Row], room: RoomSetting) -> Reading {
  claim result.is_missing == every row in rows { row.measurement() is none }
  claim result.is_door_open
    == (not result.is_missing and any row in rows { row.is_door_open == true })

  spec measured = measurements(rows)
  claim if not result.is_missing {
    is_average(result.power, measured.sum(it => Int(it.power)), measured.size)
      and is_average(result.cabinet, measured.sum(it => Int(it.cabinet)), measured.size)
      and is_average(
        result.room_error + room * 100,
        measured.sum(it => Int(it.room)),
        measured.size,
      )
  }

  // What any row shows, its minute shows.
  claim is_below_200_watts(result) == not has_high_power(rows)
  claim result.is_heated() == has_only_high_powers(rows) and not result.is_heaters_edge
  claim if not result.is_missing {
    result.shows(:power_cut) == (any row in rows { row.power == 0 })
      and result.shows(:warm_room)
        == (any row in rows { row.room is some(actual) and actual > room * 100 + 50 })
      and result.shows(:cold_room)
        == (any row in rows { row.room is some(actual) and actual < room * 100 - 50 })
  }

  // A minute may be part of a steady measurement just when each of its rows may.
  claim result.is_calm() == (not result.is_missing and every row in rows { is_calm_row(row, room) })

  // A minute's only row is taken as it's written.
  claim if rows is [only] and only.measurement() is some(it) {
    result.power == it.power
      and result.cabinet == it.cabinet
      and result.room_error == it.room - room * 100
      and only.is_door_open == result.is_door_open
      and result.extremes == Extremes {}
  }

  complete = rows.filter_map(row => row.measurement())
  if complete.is_empty() { return missing }
  power = average(complete.sum(it => Int(it.power)), complete.size)
  room_error = average(complete.sum(it => Int(it.room)), complete.size) - room * 100
  proof averages_within(rows, power_of, it => Int(it.power), power)
  proof averages_within(rows, room_of, it => Int(it.room), room_error + room * 100)
  Reading {
    power,
    cabinet: average(complete.sum(it => Int(it.cabinet)), complete.size),
    room_error,
    is_door_open: rows.any(row => row.is_door_open == true),
    extremes: extremes_of(rows, room, power, room_error),
  }
}

// The furthest cells, where these averages would hide what they show.
fn extremes_of(rows: [Row], room: RoomSetting, power: Int, room_error: Int) -> Extremes {
  (weakest, strongest) = (lowest(rows, power_of), highest(rows, power_of))
  coldest = lowest(rows, room_of).map(it => it - room * 100)
  warmest = highest(rows, room_of).map(it => it - room * 100)
  Extremes {
    lowest_power: if_hidden(weakest, power, is_cut)
      else if_hidden(weakest, power, it => not is_high(it)),
    highest_power: if_hidden(strongest, power, is_high),
    lowest_room_error: if_hidden(coldest, room_error, is_too_cold),
    highest_room_error: if_hidden(warmest, room_error, is_too_warm),
  }
}

// The cell, if it shows something that the mean doesn't.
fn if_hidden(cell: Int?, mean: Int, shows: fn(Int) -> Bool) -> Int? {
  if shows(try cell) and not shows(mean) { cell } else { none }
}

fn power_of(row: Row) -> Int? { row.power }
fn room_of(row: Row) -> Int? { row.room }

fn lowest(rows: [Row], cell: fn(Row) -> Int?) -> Int? {
  claim every row in rows {
    if cell(row) is some(it) { result is some(low) and low <= it }
  }

  claim result is none or any row in rows { cell(row) == result }

  rows.filter_map(cell).min()
}

fn highest(rows: [Row], cell: fn(Row) -> Int?) -> Int? {
  claim every row in rows {
    if cell(row) is some(it) { result is some(high) and it <= high }
  }

  claim result is none or any row in rows { cell(row) == result }

  rows.filter_map(cell).max()
}

// The rows that a download gives a minute. The first has its averages. Any others have its extremes
// and some empty cells, which keep them out of the averages.
pub fn rows_of(reading: Reading, room: RoomSetting) -> List<Row> {
  if reading.is_missing { return [Row {}] }
  Reading { power, cabinet, room_error, is_door_open, extremes, .. } = reading
  rows: List<Row> = [
    Row { power, cabinet, room: room * 100 + room_error, is_door_open },
    Row {
      power: extremes.lowest_power,
      room: extremes.lowest_room_error.map(it => room * 100 + it),
    },
    Row {
      power: extremes.highest_power,
      room: extremes.highest_room_error.map(it => room * 100 + it),
    },
  ]

  rows.filter(row => row != Row {})
}

fn average(total: Int, count: Int) -> Int {
  require count > 0
  claim is_average(result, total, count)

  total.mul_div(1, count, :half_up) else panic("an average is no larger than its total")
}

spec fn repeated(rows: [Row], times: Size) -> [Row] { rows.flat_map(row => [row].repeat(times)) }

// Writing each of a minute's rows the same number of times over doesn't change its reading.
pub proof fn ignores_repeats(rows: [Row], copies: [Row], times: Size, room: RoomSetting) {
  require times >= 1 and copies == repeated(rows, times)
  claim if combine(rows, room) returns once and combine(copies, room) returns again {
    again == once
  }

  repeats_keep_the_rows(rows, times)
  has_the_same_ends(rows, copies, power_of)
  has_the_same_ends(rows, copies, room_of)
  repeats_keep_the_average(rows, times, it => Int(it.power))
  repeats_keep_the_average(rows, times, it => Int(it.cabinet))
  repeats_keep_the_average(rows, times, it => Int(it.room))
  prove if combine(rows, room) returns once and not once.is_missing {
    extremes_of(rows, room, once.power, once.room_error)
      == extremes_of(copies, room, once.power, once.room_error)
  }

  prove if combine(rows, room) returns once and not once.is_missing {
    extremes_of(rows, room, once.power, once.room_error) == once.extremes
  }

  prove if combine(copies, room) returns once and not once.is_missing {
    extremes_of(copies, room, once.power, once.room_error) == once.extremes
  }

  prove if combine(rows, room) returns once and combine(copies, room) returns again {
    again.is_missing == once.is_missing
      and again.power == once.power
      and again.cabinet == once.cabinet
      and again.room_error == once.room_error
  }
}

// The rows that a download gives a minute make the same reading again.
pub proof fn reads_back(rows: [Row], room: RoomSetting) {
  claim if combine(rows, room) returns once
      and rows_of(once, room) returns written
      and combine(written, room) returns again {
    again == once
  }
}
