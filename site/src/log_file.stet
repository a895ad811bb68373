// A test's readings as a CSV file, with a row for each minute.
import csv
import decimal
import ./reading { Reading }

// What a room was set to, in degrees. A file has the room's actual temperature, and a reading has
// its distance from this.
pub type RoomSetting = Int where 0 <= it <= 50

pub table Column | title: Str {
  minute         | "Minute"
  power          | "Power (W)"
  cabinet        | "Cabinet (C)"
  room           | "Room (C)"
  door           | "Door"
}

pub fn write(readings: [Reading], room: RoomSetting) -> Text {
  var out = csv.Writer.for_programs(',')  // Every cell is a number, so none can be a formula.
  out.write_row(Column.all.map(column => Text(column.title)))
  for minute, reading in readings { out.write_row(cells(minute, reading, room)) }
  out.take_text()
}

fn cells(minute: Int, reading: Reading, room: RoomSetting) -> List<Text> {
  if reading.is_missing { return ["{minute}", "", "", "", ""] }
  [
    "{minute}",
    decimal.text(reading.power, 1),
    decimal.text(reading.cabinet, 2),
    decimal.text(room * 100 + reading.room_error, 2),
    if reading.is_door_open { "1" } else { "0" },
  ]
}
