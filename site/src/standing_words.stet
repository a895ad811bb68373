// How a defrost's standing is worded in each of the three places that show it. Each lists every
// standing, so a new one won't compile until it has all of its words.
import ./defrosts { Defrost }
import ./standing { Standing }
import ./stretch { Stretch }

// The label on its band in the chart, and the class that strip_chart.css styles that band by.
pub table on_band(standing: Standing) -> (Str, Literal) {
  :recovering => ("recovering", "recovering")
  :spoiled    => ("spoiled", "spoiled")
  :frosted    => ("clears frost left by an upset", "frosted")
  :after_gap  => ("follows a gap in the log", "after_gap")
  :uncompared => ("uncompared", "uncompared")
  :unsettled  => ("unsettled", "unsettled")
  :costless   => ("took no more than steady running", "costless")
  :counted    => ("counted", "counted")
}

pub spec fn is_warning_of(role: Str, missing: Int) -> Bool {
  role == "Not used: disturbed, with {missing.with_noun("minute")} missing"
}

// Its use, in "Exact intervals".
pub fn in_row(defrost: Defrost, steady: Stretch?) -> Text {
  claim if defrost.standing == :spoiled and defrost.stretch.missing_minutes() > 0 {
    is_warning_of(result, defrost.stretch.missing_minutes())
  }

  missing = defrost.stretch.missing_minutes()
  match defrost.standing {
    :recovering => "Not used: its recovery isn’t over"
    :spoiled if missing > 0 => "Not used: disturbed, with {missing.with_noun("minute")} missing"
    :spoiled => "Not used: disturbed"
    :frosted => "Not used: clears frost left by an upset"
    :after_gap => "Not used: follows a gap in the log"
    :uncompared => "Not used: no blocks to compare it with"
    :unsettled => "Not used: didn’t follow steady running"
    :costless => "Not used: took no more than steady running"
    :counted => {
      level = steady else panic("a defrost only counts against blocks")
      "{defrost.cost(level).to_fixed(1)} Wh above the blocks’ rate"
    }
  }
}

// What the check says of the latest defrost. Once any has counted, the check lists those instead.
pub table in_check(standing: Standing, has_time_to_recover: Bool) -> Str {
  :recovering | true  => "The latest one’s recovery isn’t over"
  :recovering | false => "The latest one came too late in the week to recover"
  :spoiled    | _     => "The last one was disturbed"
  :frosted    | _     => "The last one clears frost left by an upset"
  :after_gap  | _     => "The last one follows a gap in the log"
  :uncompared | _     => "No blocks to compare the last one with"
  :unsettled  | _     => "The last one didn’t follow steady running"
  :costless   | _     => "The last one took no more than steady running"
  :counted    | _     => "The last one counted"
}
