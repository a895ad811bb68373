// What a chamber's instruments record each minute, and what the console makes of one such reading.
// This is all that the console knows about a fridge. It never looks inside the simulator.

// Measurements are whole numbers, so that sums and comparisons are exact.
pub type Deciwatts = Int where 0 <= it <= 50_000
pub type Centidegrees = Int where -10_000 <= it <= 10_000

pub data Reading {
  power: Deciwatts,
  cabinet: Centidegrees = 400,
  // How much warmer the chamber is than it was set to be.
  room_error: Centidegrees = 0,
  is_door_open: Bool = false,
  // A log has nothing for this minute, so anything could have happened in it. The zeros that it
  // holds weren't measured.
  is_missing: Bool = false,
} where not is_missing or (power == 0 and cabinet == 0 and room_error == 0 and not is_door_open)

pub const missing = Reading { power: 0, cabinet: 0, is_missing: true }

pub const compressor_threshold = 250
pub const heater_threshold = 2000
const room_error_limit = 50

pub type Load = unknown | unpowered | idle | compressor | heater
pub type Disturbance = door | power_cut | warm_room | cold_room | no_data

// A fridge's electronics always draw a little, so a meter that reads zero has lost the mains.
pub fn Reading.load(self) -> Load {
  claim (result == :heater) == (@power >= 2000)
  claim (result == :unknown) == @is_missing

  if @is_missing { return :unknown }
  if @power >= heater_threshold { return :heater }
  if @power >= compressor_threshold { return :compressor }
  if @power > 0 { :idle } else { :unpowered }
}

// A minute can show several disturbances, unless it's missing.
pub fn Reading.shows(self, disturbance: Disturbance) -> Bool {
  claim if @is_missing { result == (disturbance == :no_data) }

  match disturbance {
    :door => @is_door_open
    :power_cut => @load() == :unpowered
    :warm_room => @room_error > room_error_limit
    :cold_room => @room_error < -room_error_limit
    :no_data => @is_missing
  }
}

// The first that it shows. To ask about one kind, use `shows`, since this hides the others.
pub fn Reading.disturbance(self) -> Disturbance? {
  claim (result is none) == (not @is_door_open and @power > 0 and -50 <= @room_error <= 50)
  claim (result == :no_data) == @is_missing

  Disturbance.all.first_where(kind => @shows(kind))
}

// Whether this minute may be part of a steady measurement.
pub fn Reading.is_calm(self) -> Bool {
  claim result == (not @is_door_open and 0 < @power < 2000 and -50 <= @room_error <= 50)
  claim if @is_missing { not result }

  @load() != :heater and @disturbance() is none
}

expect [0, 1, 249, 250, 1999, 2000].map(power => Reading { power }.load())
  == [:unpowered, :idle, :idle, :compressor, :compressor, :heater]

expect [-51, -50, 50, 51].map(room_error => Reading { power: 20, room_error }.disturbance())
  == [:cold_room, none, none, :warm_room]
