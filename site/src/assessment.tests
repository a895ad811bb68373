import ./defrosts { Standing }
import ./trace_helpers { Piece, hourly, is_near, spell, trace, trial_of }

fn assessed(letters: Str) -> Assessment { assess(trace(letters, minutes: 30), hourly) }

fn standings(letters: Str) -> List<Standing> {
  assessed(letters).defrosts.map(defrost => defrost.standing)
}

test "an empty trace gives no estimate" {
  expect assessed("").estimate(24.0) is none and not assessed("").is_complete(hourly)
}

test "blocks that agree aren't enough without a defrost" {
  found = assessed("..C.C.C.C.C")
  estimate = found.estimate(24.0) else panic("there's a set")
  expect is_near(estimate.kwh(), 51.0 * 8.76) and not found.is_complete(hourly)
}

test "a defrost costs what its cycle and its recovery took beyond steady use" {
  // The window is "C.HCC.", which is 277 Wh in three hours. Steady use would be 153 Wh.
  found = assessed("..C.C.C.C.C.HCC.C")
  expect found.defrosts.map(it => (it.stretch.from, it.stretch.to)) == [(300, 480)]
  estimate = found.estimate(20.0) else panic("there's a set")
  expect is_near(estimate.defrost_cost else 0.0, 124.0)
  expect is_near(estimate.kwh(), (51.0 + 124.0 / 20.0) * 8.76)
  expect found.is_complete(hourly)
}

test "several defrosts are averaged, leaving out one that was spoiled" {
  // The second that counts is "C.HC.", which is 227 Wh less 127.5 Wh.
  found = assessed("..C.C.C.C.C.HCC.C.C.C.HRC.C.C.C.HC.C")
  expect found.defrosts.map(it => it.standing) == [:counted, :spoiled, :counted]
  expect is_near(found.estimate(20.0)?.defrost_cost else 0.0, (124.0 + 99.5) / 2.0)
}

test "a defrost doesn't count until the fridge has recovered" {
  expect standings("..C.C.C.C.C.HCC.") == [:recovering]
}

test "anything else during the recovery spoils a defrost" {
  expect standings("..C.C.C.C.C.HC{each("D", "R", "X", "H", "?.")}C.C.C")[0] == :spoiled
}

test "a defrost is spoiled if a disturbance cuts its last cycle short" {
  expect standings("..C.C.C.C.C.HCC.{each("d", "r")}") == [:spoiled]
}

test "a defrost doesn't count if the fridge hadn't settled before it" {
  expect standings("..CC.CC.C.HC.C.C.C.C.C") == [:unsettled]
  expect standings("..c.c.C.HC.C.C.C.C.C") == [:unsettled]
  expect standings("..C.C.HC.C.C.C.C.C") == [:unsettled]
  expect standings("..C.C.C.HC.C.C.C.C.C") == [:counted]
}

test "a counted defrost isn't enough while the blocks disagree" {
  found = assess(trace("..C.C.C.c.C.HC.C", minutes: 30), Criteria { ..hourly, tolerance: 30 })
  expect found.counted_defrosts().size == 1
  expect not found.is_complete(Criteria { ..hourly, tolerance: 30 })
}

test "the block before a defrost may be twice the tolerance from steady, either way" {
  // One level is 51 W and the other is 46 W, which are 10.87% apart.
  letters = each("..c.c.c.HC.C.C.C.C.C", "..C.C.C.Hc.c.c.c.c.c")
  for (tolerance, standing) in [(54, Standing.unsettled), (55, Standing.counted)] {
    found = assess(trace(letters, minutes: 30), Criteria { ..hourly, tolerance })
    expect found.defrosts[0].standing == standing
  }
}

// A trace with a defrost that would count, and another one after it. The first heater runs from
// minute 360 up to 390, and the second defrost's cycle begins at minute 870.
fn two_defrosts() -> List<Reading> { trace("..C.C.C.C.C.HC.C.C.C.C.C.C.C.C.HC.C", minutes: 30) }

fn standings_with_door(open: [(Int, Int)], missing: [(Int, Int)] = []) -> List<Standing> {
  var readings = two_defrosts()
  for (from, to) in open {
    for minute in from..to { readings[minute].is_door_open = true }
  }

  for (from, to) in missing { readings[from..to].fill(reading.missing) }

  assess(readings, hourly).defrosts.map(defrost => defrost.standing)
}

test "the door may be open for 15 minutes in all before a defrost, and no more" {
  expect standings_with_door([(0, 10), (30, 35)]) == [:counted, :counted]
  expect standings_with_door([(0, 10), (30, 36)]) == [:frosted, :counted]
  expect standings_with_door([(0, 15), (500, 515)]) == [:counted, :counted]
  expect standings_with_door([(0, 15), (500, 516)]) == [:counted, :frosted]
}

test "the door is counted from just after the heater's last minute" {
  expect standings_with_door([(360, 405)]) == [:spoiled, :counted]
  expect standings_with_door([(390, 406)]) == [:spoiled, :frosted]
}

test "a power cut that shares a minute with the heater leaves frost only in its last" {
  (minute, standing) = each((388, Standing.counted), (389, Standing.frosted))
  var readings = two_defrosts()
  extremes = reading.Extremes { lowest_power: 0, highest_power: 2500 }
  readings[minute] = Reading { power: 1250, extremes, is_heaters_edge: true }
  expect assess(readings, hourly).defrosts.map(it => it.standing) == [:spoiled, standing]
}

test "a minute without power leaves frost only just after the heater's last, door or no door" {
  is_door_open = each(false, true)
  for (minute, standing) in [
    (389, Standing.frosted),
    (390, :frosted),
    (391, :counted),
    (370, :counted),
  ] {
    var readings = two_defrosts()
    readings[minute] = Reading { power: 0, is_door_open }
    expect assess(readings, hourly).defrosts.map(it => it.standing) == [:spoiled, standing]
  }
}

test "a test that begins without power has no frost from it" {
  expect standings("X.C.C.C.C.C.C.HC.C") == [:counted]
}

test "frost is the reason given unless the defrost was disturbed" {
  expect standings("D.C.C.C.HRC.C") == [:spoiled]

  // Without the door, these are recovering, uncompared and unsettled.
  expect standings(each("D.C.C.HC", "D.C.C.HC.C", "D.C.HC.C.C.C.C.C")) == [:frosted]
}

test "a missing minute counts as an open door, and is blamed only if the door alone would pass" {
  expect standings_with_door([], missing: [(0, 15)])[0] == :counted
  expect standings_with_door([], missing: [(0, 16)])[0] == :after_gap
  expect standings_with_door([(0, 10)], missing: [(10, 15)])[0] == :counted
  expect standings_with_door([(0, 15)], missing: [(15, 16)])[0] == :after_gap
  expect standings_with_door([(0, 16)], missing: [(16, 40)])[0] == :frosted
}

test "a missing minute just after the heater's last counts as no power" {
  expect standings_with_door([], missing: [(390, 391)]) == [:spoiled, :after_gap]
  expect standings_with_door([], missing: [(391, 392)]) == [:spoiled, :counted]
  expect standings_with_door([(500, 516)], missing: [(390, 391)]) == [:spoiled, :frosted]
}

test "a gap is the reason given unless the defrost was disturbed or frosted" {
  expect standings("?.C.C.C.HRC.C") == [:spoiled]
  expect standings(each("?.C.C.HC", "?.C.C.HC.C", "?.C.HC.C.C.C.C.C")) == [:after_gap]
}

test "a defrost's cost is the last reason given" {
  rest = ".".repeat(8)
  expect standings("..C.C.C.C.C.H{rest}C") == [:costless]
  expect standings("..C.C.C.C.C.HR{rest}C") == [:spoiled]
  expect standings("D.C.C.C.C.C.H{rest}C") == [:frosted]
  expect standings("?.C.C.C.C.C.H{rest}C") == [:after_gap]
  expect standings("..C.C.C.H{rest}C") == [:uncompared]
  expect standings("..C.C.H{rest}C.C.C.C.C") == [:unsettled]
}

test "its cost is judged again whenever the steady power changes" {
  // It averages 46.4 W, which is between the two levels of 51 W and 46 W.
  loose = Criteria { ..hourly, tolerance: 60, block_count: 3 }
  letters = "..C.C.C.C.C.C.CC.H......C"
  expect trial_of(letters, criteria: loose).assessment.defrosts[0].standing == :costless
  later = trial_of("{letters}.{"c.".repeat(6)}c", criteria: loose)
  expect later.state == :finished and later.assessment.defrosts[0].standing == :counted
}

test "taking in one start at a time gives what a fresh assessment does" (pieces: List<Piece>) {
  readings = trace("..C.C.C.{spell(pieces)}C.C.C.C", minutes: each(15, 30))
  var found = Assessment {}
  for minute in 0..readings.size {
    if not is_start(readings, minute) { continue }
    found.add_a_start(readings[..minute + 1], hourly)
    expect found == assess(readings[..minute + 1], hourly)
  }
}
