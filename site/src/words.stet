// How the page writes times, quantities and readings.
import ./reading { Disturbance, Reading }

// A time since a test began, such as "31:05".
pub fn elapsed(minutes: Int) -> Text { "{minutes / 60}:{(minutes % 60).zero_pad(2)}" }

pub fn duration(minutes: Int) -> Text {
  if minutes < 60 { return "{minutes} min" }
  if minutes % 60 == 0 { "{minutes / 60} h" } else { "{minutes / 60} h {minutes % 60} min" }
}

pub fn lab_time(minutes: Int) -> Text {
  "Day {minutes / 1440 + 1}, {(minutes / 60 % 24).zero_pad(2)}:{(minutes % 60).zero_pad(2)}"
}

// A number that rounds to zero has no sign.
pub fn signed(number: F64, places: Size) -> Text {
  digits = number.abs().to_fixed(places)
  if digits == 0.0.to_fixed(places) { return digits }
  if number > 0.0 { "+{digits}" } else { "−{digits}" }
}

pub fn tenths(count: Int) -> Text { (F64(count) / 10.0).to_fixed(1) }
pub fn hundredths(count: Int) -> Text { (F64(count) / 100.0).to_fixed(2) }

pub fn block_letter(index: Size) -> Str { "ABCDE"[index..index + 1] }

pub table disturbance_name(disturbance: Disturbance) -> Str {
  :door      => "Door open"
  :power_cut => "Power cut"
  :spike     => "Power spike"
  :warm_room => "Room too warm"
  :cold_room => "Room too cold"
  :no_data   => "No data"
}

// What's going on in a chamber, as its instruments have it. There's room for only one disturbance.
pub fn activity(now: Reading) -> Str {
  if Disturbance.all.first_where(kind => now.shows(kind)) is some(first) {
    return disturbance_name(first)
  }

  match now.load() {
    :compressor => "Cooling"
    :heater => "Defrosting"
    :idle | :unpowered | :unknown => "Resting"
  }
}

expect [-0.04, 0.06, -12.0].map(number => signed(number, 1)) == ["0.0", "+0.1", "−12.0"]
expect [5, 60, 1865].map(elapsed) == ["0:05", "1:00", "31:05"]
expect [5, 60, 1865].map(duration) == ["5 min", "1 h", "31 h 5 min"]
expect [0, 1439, 1505].map(lab_time) == ["Day 1, 00:00", "Day 1, 23:59", "Day 2, 01:05"]
