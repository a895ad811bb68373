// Traces that are written by hand, for the tests of the rules.
import ./assessment { Assessment, assess }
import ./criteria { Criteria }
import ./reading { Reading }
import ./standing { Standing }
import ./trial { Trial }

// These suit a trace in which each letter is half an hour, so that "C." is a cycle of an hour.
pub const hourly = Criteria { block_count: 2, block_hours: 2, block_cycles: 1, recovery_hours: 1 }

pub fn is_near(a: F64, b: F64) -> Bool { (a - b).abs() < 0.000001 }

// Each letter is `minutes` of one thing: C is the compressor at 100 W, c is the compressor at 90 W,
// a dot is idling at 2 W, H is the heater at 250 W, D is an open door, R is a warm room, and X is a
// power cut. With d or r, the door is open or the room is warm while the compressor draws 100 W.
// A question mark is missing from the log.
pub fn trace(letters: Str, minutes: Size = 1) -> List<Reading> {
  letters.bytes.flat_map(letter => List.filled(minutes, reading_for(letter)))
}

// Each letter is half an hour, and the maker declares a defrost every 20 hours.
pub fn trial_of(letters: Str, criteria: Criteria = hourly) -> Trial {
  var trial = Trial(criteria, 20.0)
  for reading in trace(letters, minutes: 30) { trial.record(reading) }
  trial
}

pub fn assessed(letters: Str) -> Assessment { assess(trace(letters, minutes: 30), hourly) }

pub fn standings(letters: Str) -> List<Standing> {
  assessed(letters).defrosts.map(defrost => defrost.standing)
}

fn reading_for(letter: u8) -> Reading {
  match letter {
    'C' => Reading { power: 1000 }
    'c' => Reading { power: 900 }
    '.' => Reading { power: 20 }
    'H' => Reading { power: 2500 }
    'D' => Reading { power: 20, is_door_open: true }
    'd' => Reading { power: 1000, is_door_open: true }
    'R' => Reading { power: 20, room_error: 51 }
    'r' => Reading { power: 1000, room_error: 51 }
    'X' => Reading { power: 0 }
    '?' => reading.missing
    else => panic("that letter stands for nothing")
  }
}

// Generated traces are built from these, since random readings would seldom settle.
pub type Piece = cycle | thrifty_cycle | long_cycle | defrost | door | early_start | power_cut | gap

table letters_of(piece: Piece) -> Str {
  :cycle         => "C.C."
  :thrifty_cycle => "c."
  :long_cycle    => "CC.."
  :defrost       => "HC."
  :door          => "D"
  :early_start   => "d."
  :power_cut     => "X"
  :gap           => "?"
}

pub fn spell(pieces: [Piece]) -> Text { pieces.map(piece => Text(letters_of(piece))).join("") }
