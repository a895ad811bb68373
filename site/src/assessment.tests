import ./trace_helpers { Piece, assessed, hourly, is_near, spell, trace }

test "an empty trace gives no estimate" {
  expect assessed("").estimate(24.0) is none and not assessed("").is_complete(hourly)
}

test "blocks that agree aren't enough without a defrost" {
  found = assessed("..C.C.C.C.C")
  estimate = found.estimate(24.0) else panic("there's a set")
  expect is_near(estimate.kwh(), 51.0 * 8.76) and not found.is_complete(hourly)
}

test "a defrost costs what its cycle and its recovery took beyond steady use" {
  // The window is "C.HCC.", which is 277 Wh in three hours. Steady use would be 153 Wh.
  found = assessed("..C.C.C.C.C.HCC.C")
  expect found.defrosts.map(it => (it.stretch.from, it.stretch.to)) == [(300, 480)]
  estimate = found.estimate(20.0) else panic("there's a set")
  expect is_near(estimate.defrost_cost else 0.0, 124.0)
  expect is_near(estimate.kwh(), (51.0 + 124.0 / 20.0) * 8.76)
  expect found.is_complete(hourly)
}

test "several defrosts are averaged, leaving out one that was spoiled" {
  // The second that counts is "C.HC.", which is 227 Wh less 127.5 Wh.
  found = assessed("..C.C.C.C.C.HCC.C.C.C.HRC.C.C.C.HC.C")
  expect found.defrosts.map(it => it.standing) == [:counted, :spoiled, :counted]
  expect is_near(found.estimate(20.0)?.defrost_cost else 0.0, (124.0 + 99.5) / 2.0)
}

test "a counted defrost isn't enough while the blocks disagree" {
  found = assess(trace("..C.C.C.c.C.HC.C", minutes: 30), Criteria { ..hourly, tolerance: 30 })
  expect found.counted_defrosts().size == 1
  expect not found.is_complete(Criteria { ..hourly, tolerance: 30 })
}

test "taking in one start at a time gives what a fresh assessment does" (pieces: List<Piece>) {
  readings = trace("..C.C.C.{spell(pieces)}C.C.C.C", minutes: each(15, 30))
  var found = Assessment {}
  for minute in 0..readings.size {
    if not is_start(readings, minute) { continue }
    found.add_a_start(readings[..minute + 1], hourly)
    expect found == assess(readings[..minute + 1], hourly)
  }
}
