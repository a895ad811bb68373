// How the rows that a log has for one minute make that minute's reading.
import ./log_file { RoomSetting }
import ./reading { Deciwatts, Reading, missing }

part proofs/log_minute

pub type Temperature = Int where -5000 <= it <= 6000

// The room is its actual temperature. Its distance from the setting can have the other sign, and
// then a half would round the other way.
pub data Measurement { power: Deciwatts, cabinet: Temperature, room: Temperature }

// An empty cell is none.
pub data Row {
  power: Deciwatts? = none,
  cabinet: Temperature? = none,
  room: Temperature? = none,
  is_door_open: Bool? = none,
}

// A row with an empty cell has no measurement, but its other cells still say what happened.
pub fn Row.measurement(self) -> Measurement? {
  if @is_door_open is none { return none }
  Measurement { power: try @power, cabinet: try @cabinet, room: try @room }
}

// None of its cells shows the heater, an open door, no power or the room out of range.
pub spec fn is_calm_row(row: Row, room: RoomSetting) -> Bool {
  row.is_door_open != true
    and (if row.power is some(power) { 0 < power < 2000 })
    and if row.room is some(actual) { -50 <= actual - room * 100 <= 50 }
}

// `mean` is the whole number that's nearest to total / count, with halves away from zero.
spec fn is_average(mean: Int, total: Int, count: Int) -> Bool {
  twice_the_error = 2 * (mean * count - total)
  if total >= 0 { -count < twice_the_error <= count } else { -count <= twice_the_error < count }
}

spec fn measurements(rows: [Row]) -> [Measurement] { rows.filter_map(row => row.measurement()) }

pub fn combine(rows: [Row], room: RoomSetting) -> Reading {
  claim result.is_missing == every row in rows { row.measurement() is none }
  claim result.is_door_open
    == (not result.is_missing and any row in rows { row.is_door_open == true })

  spec measured = measurements(rows)
  claim if not result.is_missing {
    is_average(result.power, measured.sum(it => Int(it.power)), measured.size)
      and is_average(result.cabinet, measured.sum(it => Int(it.cabinet)), measured.size)
      and is_average(
        result.room_error + room * 100,
        measured.sum(it => Int(it.room)),
        measured.size,
      )
  }

  // However many rows saw the door shut, one that saw it open keeps the minute out of every block.
  claim every row in rows {
    if row.is_door_open == true { result.disturbance() is not none }
  }

  // A minute may be part of a steady measurement just when each of its rows may.
  claim result.is_calm() == (not result.is_missing and every row in rows { is_calm_row(row, room) })

  // A minute's only row is taken as it's written.
  claim if rows is [only] and only.measurement() is some(it) {
    result.power == it.power
      and result.cabinet == it.cabinet
      and result.room_error == it.room - room * 100
      and only.is_door_open == result.is_door_open
  }

  complete = rows.filter_map(row => row.measurement())
  if complete.is_empty() { return missing }
  Reading {
    power: average(complete.sum(it => Int(it.power)), complete.size),
    cabinet: average(complete.sum(it => Int(it.cabinet)), complete.size),
    room_error: average(complete.sum(it => Int(it.room)), complete.size) - room * 100,
    is_door_open: rows.any(row => row.is_door_open == true),
  }
}

fn average(total: Int, count: Int) -> Int {
  require count > 0
  claim is_average(result, total, count)

  total.mul_div(1, count, :half_up) else panic("an average is no larger than its total")
}

spec fn repeated(rows: [Row], times: Size) -> [Row] { rows.flat_map(row => [row].repeat(times)) }

// Writing each of a minute's rows the same number of times over doesn't change its reading.
pub proof fn ignores_repeats(rows: [Row], copies: [Row], times: Size, room: RoomSetting) {
  require times >= 1 and copies == repeated(rows, times)
  claim if combine(rows, room) returns once and combine(copies, room) returns again {
    again == once
  }

  repeats_keep_the_rows(rows, times)
  repeats_keep_the_average(rows, times, it => Int(it.power))
  repeats_keep_the_average(rows, times, it => Int(it.cabinet))
  repeats_keep_the_average(rows, times, it => Int(it.room))
}
