import ./page_helpers { mean_watts, watt_hours }
import ./reading { Centidegrees }
import ./trace_helpers { Piece, hourly, is_near, spell, trace, trial_of }

fn uses_in(letters: Str) -> List<Text> {
  intervals_of(trial_of(letters)).map(row => "{if row.is_used { "✓" } else { "-" }} {row.role}")
}

test "each defrost that isn't in the figure says why" {
  expect uses_in("..C.HC.C.HRC.C.C.C.C.C.HCC.C")[3..] == [
    "- Not used: didn’t follow steady running",
    "- Not used: disturbed",
    "✓ Close enough to the steady power",
    "✓ 124.0 Wh above the blocks’ rate",
  ]
}

test "a block that was too far from the steady power has a row too" {
  rows = intervals_of(trial_of("..c.c.C.HC.C.C.C.C.C"))[3..]
  expect rows.map(row => (row.name, row.from, row.to, row.role, row.is_used)) == [
    ("Before defrost 1", 60, 180, "Not close enough to the steady power", false),
    ("Defrost 1", 180, 330, "Not used: didn’t follow steady running", false),
  ]
}

test "a defrost that's passed over for another reason has no row before it" {
  letters = each("..C.C.C.C.C.HRC.C.C", "D.C.C.C.C.C.C.HC.C", "..C.C.C.C.C.HC")
  expect intervals_of(trial_of(letters))[3..].map(row => row.name) == ["Defrost 1"]
}

test "a defrost isn't judged before there are blocks" {
  expect uses_in("..C.C.C.HC.C.C") == ["- Not used: no blocks to compare it with"]
}

test "blocks that disagree aren't said to agree" {
  expect uses_in("..C.C.C.c.C.HC") == [
    "- The blocks don’t agree",
    "- The blocks don’t agree",
    "- Provisional",
    "- Not used: its recovery isn’t over",
  ]
}

// The trace begins with two defrosts whose rows overlap, so an early gap is in both.
test "a cabinet that never changes has that temperature in every row, wherever the gaps are" (
  pieces: List<Piece>,
  cabinet: Centidegrees,
) {
  var trial = Trial(hourly, 20.0)
  for reading in trace(".C.HC.H{spell(pieces)}.C", minutes: 30) {
    trial.record(if reading.is_missing { reading } else { Reading { ..reading, cabinet } })
  }

  for row in intervals_of(trial) {
    inside = trial.readings[row.from..row.to]
    real = inside.filter(reading => not reading.is_missing)
    expect is_near(row.degrees, F64(cabinet) / 100.0)
    expect is_near(row.watts, mean_watts(real)) and is_near(row.watt_hours, watt_hours(real))
    expect row.role.contains("missing") == (real.size < inside.size)
  }
}
