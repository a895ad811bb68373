// What a chamber's instruments record each minute, and what the console makes of one such reading.
// This is all that the console knows about a fridge. It never looks inside the simulator.

// Measurements are whole numbers, so that sums and comparisons are exact.
pub type Deciwatts = Int where 0 <= it <= 50_000
pub type Centidegrees = Int where -10_000 <= it <= 10_000

// What a room was set to, in degrees. A file has the room's actual temperature, and a reading has
// its distance from this.
pub type RoomSetting = Int where 0 <= it <= 50

// The lowest and highest cells of a minute that has several rows. Each is kept only if it shows
// something that the average doesn't, so a reading that one row could give has none of them.
pub data Extremes {
  lowest_power: Deciwatts? = none,
  highest_power: Deciwatts? = none,
  lowest_room_error: Centidegrees? = none,
  highest_room_error: Centidegrees? = none,
}

// The power and the temperatures are the minute's averages, which give energy and means. To learn
// what happened in the minute, ask `is_heated`, `load` and `shows`.
pub data Reading {
  power: Deciwatts,
  cabinet: Centidegrees = 400,
  // How much warmer the chamber is than it was set to be.
  room_error: Centidegrees = 0,
  is_door_open: Bool = false,
  extremes: Extremes = Extremes {},
  // The heater came on or went off partway through this minute, which would otherwise be a spike.
  is_heaters_edge: Bool = false,
  // A log has nothing for this minute, so anything could have happened in it. The zeros that it
  // holds weren't measured.
  is_missing: Bool = false,
}
  where (not is_missing or (power == 0 and cabinet == 0 and room_error == 0 and not is_door_open))
    and (not is_missing or extremes == Extremes {})
    and (extremes.lowest_power else power) <= power <= (extremes.highest_power else power)
    and (not is_heaters_edge or (extremes.highest_power else power) >= heater_threshold)

pub const missing = Reading { power: 0, cabinet: 0, is_missing: true }

pub const compressor_threshold = 250
pub const heater_threshold = 2000
const room_error_limit = 50

pub type Load = unknown | unpowered | idle | compressor | heater
pub type Disturbance = door | power_cut | spike | warm_room | cold_room | no_data

// What one power or one room error shows, whether it's a cell or an average.
pub fn is_cut(power: Int) -> Bool { power == 0 }
pub fn is_high(power: Int) -> Bool { power >= heater_threshold }
pub fn is_too_warm(room_error: Int) -> Bool { room_error > room_error_limit }
pub fn is_too_cold(room_error: Int) -> Bool { room_error < -room_error_limit }

// Each of these three is about all that's known of a minute: its average, and any extremes.
pub spec fn is_powered(reading: Reading) -> Bool {
  reading.power > 0 and reading.extremes.lowest_power != 0
}

pub spec fn is_below_200_watts(reading: Reading) -> Bool {
  reading.power < 2000 and if reading.extremes.highest_power is some(highest) { highest < 2000 }
}

spec fn is_room_in_range(reading: Reading) -> Bool {
  -50 <= (reading.extremes.lowest_room_error else reading.room_error)
    and (reading.extremes.highest_room_error else reading.room_error) <= 50
}

pub fn Reading.is_heated(self) -> Bool {
  claim result == ((@extremes.lowest_power else @power) >= 2000 or @is_heaters_edge)

  is_high(@extremes.lowest_power else @power) or @is_heaters_edge
}

// A fridge's electronics always draw a little, so a meter that reads zero has lost the mains.
pub fn Reading.load(self) -> Load {
  claim (result == :heater) == @is_heated()
  claim (result == :compressor) == (not @is_heated() and @power >= 250)
  claim (result == :unknown) == @is_missing

  if @is_missing { return :unknown }
  if @is_heated() { return :heater }
  if @power >= compressor_threshold { return :compressor }
  if @power > 0 { :idle } else { :unpowered }
}

// A minute can show several disturbances, unless it's missing.
pub fn Reading.shows(self, disturbance: Disturbance) -> Bool {
  claim if @is_missing { result == (disturbance == :no_data) }
  claim if disturbance == :no_data { result == @is_missing }

  match disturbance {
    :door => @is_door_open
    :power_cut => is_cut(@extremes.lowest_power else @power) and not @is_missing
    :spike => is_high(@extremes.highest_power else @power) and not @is_heated()
    :warm_room => is_too_warm(@extremes.highest_room_error else @room_error)
    :cold_room => is_too_cold(@extremes.lowest_room_error else @room_error)
    :no_data => @is_missing
  }
}

pub fn Reading.is_disturbed(self) -> Bool {
  claim (not result)
    == (not @is_door_open
      and is_powered(self)
      and (is_below_200_watts(self) or @is_heated())
      and is_room_in_range(self))

  Disturbance.all.any(kind => @shows(kind))
}

// Whether this minute may be part of a steady measurement.
pub fn Reading.is_calm(self) -> Bool {
  claim result
    == (not @is_door_open
      and is_powered(self)
      and is_below_200_watts(self)
      and is_room_in_range(self))
  claim if @is_missing { not result }

  not @is_heated() and not @is_disturbed()
}

expect [0, 1, 249, 250, 1999, 2000].map(power => Reading { power }.load())
  == [:unpowered, :idle, :idle, :compressor, :compressor, :heater]

test "a room may be 0.5 °C off either way, and no more" {
  readings = [-51, -50, 50, 51].map(room_error => Reading { power: 20, room_error })
  expect readings.map(it => it.is_disturbed()) == [true, false, false, true]
  expect readings.map(it => Disturbance.all.filter(kind => it.shows(kind)))
    == [[:cold_room], [], [], [:warm_room]]
}
