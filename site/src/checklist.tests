import ./reading { Reading }
import ./trace_helpers { hourly, trace, trial_of }

fn lines(letters: Str) -> List<Text> {
  of(trial_of(letters)).map(check => "{if check.is_met { "✓" } else { "-" }} {check.detail}")
}

test "the count of clean cycles starts again after a door" {
  expect lines("..C.C.CDC.C.C") == [
    "- 1 in a row so far. A block needs 2 h and 1 cycle.",
    "- No blocks to compare",
    "- No blocks to compare",
    "- None seen so far",
  ]
}

test "each check is met or not by itself" {
  // The blocks draw 51 W and 48.5 W.
  expect lines("..C.C.C.c.C") == [
    "✓ 4 whole cycles, 1:00 to 5:00",
    "- The blocks are 5.16% apart",
    "✓ The blocks are 0.00 °C apart",
    "- None seen so far",
  ]
}

test "the list says why a defrost didn't count" {
  expect lines("..C.C.C.C.C.HC")[3] == "- The latest one’s recovery isn’t over"
  expect lines("..C.C.C.C.C.HDC.C.C")[3] == "- The last one was disturbed"
  expect lines("..C.HC.C.C.C.C.C")[3] == "- The last one didn’t follow steady running"
  expect lines("..C.C.C.C.C.HCC.C")[3] == "✓ 5:00 to 8:00"
}

test "it says so from the minute that a defrost can't count" {
  expect lines("..C.C.C.C.C.HR")[3] == "- The last one was disturbed"
  expect lines("..C.C.C.C.CRH")[3] == "- The last one was disturbed"
  expect lines("D.C.C.C.C.C.C.H")[3] == "- The last one clears frost left by an upset"
  expect lines("D.C.C.C.C.C.C.HCR")[3] == "- The last one was disturbed"
  expect lines("?.C.C.C.C.C.C.H")[3] == "- The last one follows a gap in the log"
  expect lines("..C.C.C.C.CRC.H")[3] == "- The last one didn’t follow steady running"
  expect lines("..{"C.".repeat(166)}H")[3]
    == "- The latest one came too late in the week to recover"
}

test "a defrost before the first start is the last one, until the heater runs again" {
  expect lines(each("H", "CCH.", "HC", ".HDHC.C.C.C.C.C.C"))[3]
    == "- The last one came before the first cycle"
  expect lines("HC.C.C.C.H")[3] == "- The latest one’s recovery isn’t over"
}

test "a defrost that there are no blocks for yet is still recovering" {
  expect lines("..C.C.C.H")[3] == "- The latest one’s recovery isn’t over"
}

test "a steady fridge isn't blamed for a defrost that there are no blocks to compare with" {
  letters = "..C.C.C.HC.C.C"
  expect lines(letters)[3] == "- No blocks to compare the last one with"
  expect lines("{letters}.C.C.C")[3] == "✓ 3:00 to 5:30"
}

test "a cabinet that's still cooling fails the temperature's check, and no other" {
  var trial = Trial(hourly, 20.0)
  for minute, reading in trace("..C.C.C.C.C.HCC.C", minutes: 30) {
    trial.record(Reading { ..reading, cabinet: if minute < 180 { 421 } else { 400 } })
  }

  checks = of(trial)
  expect checks.map(check => check.is_met) == [true, true, false, true] and trial.is_running()
  expect checks[2].detail == "The blocks are 0.21 °C apart"
}

test "only the defrosts that counted are listed" {
  expect lines("..C.HRC.C.C.C.C.C.HCC.C")[3] == "✓ 8:00 to 11:00"
}
