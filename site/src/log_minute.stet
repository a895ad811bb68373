// How the rows that a log has for one minute make that minute's reading.
import ./log_file { RoomSetting }
import ./reading { Deciwatts, Reading, missing }

pub type Temperature = Int where -5000 <= it <= 6000

// The room is its actual temperature. Its distance from the setting can have the other sign, and
// then a half would round the other way.
pub data Measurement { power: Deciwatts, cabinet: Temperature, room: Temperature }

// A row with an empty cell has no measurement, but it can still say that the door was open.
pub data Row { measurement: Measurement?, is_door_open: Bool }

pub fn combine(rows: [Row], room: RoomSetting) -> Reading {
  complete = rows.filter_map(row => row.measurement)
  if complete.is_empty() { return missing }
  Reading {
    power: average(complete.sum(it => Int(it.power)), complete.size),
    cabinet: average(complete.sum(it => Int(it.cabinet)), complete.size),
    room_error: average(complete.sum(it => Int(it.room)), complete.size) - room * 100,
    is_door_open: rows.any(row => row.is_door_open),
  }
}

fn average(total: Int, count: Int) -> Int {
  require count > 0

  total.mul_div(1, count, :half_up) else panic("an average is no larger than its total")
}
