import ./trace_helpers { trace }

fn kinds(letters: Str, recovery: Size) -> List<Kind> {
  split(trace(letters), recovery).map(cycle => cycle.kind)
}

test "a trace with fewer than two starts has no cycle" {
  expect split(trace(each("", "CCC", "...", "CC..CC.")), 0).is_empty()
}

test "the first run and the unfinished last cycle are left out" {
  expect split(trace("CCC..CC...C.CC."), 0)
    == [Cycle { from: 5, to: 10, kind: :clean }, Cycle { from: 10, to: 12, kind: :clean }]
}

test "the heater doesn't start a cycle, but the compressor after it does" {
  expect split(trace(".C.HHC.C"), 0)
    == [Cycle { from: 1, to: 5, kind: :defrost }, Cycle { from: 5, to: 7, kind: :clean }]
}

test "a door, a warm room or a power cut spoils its cycle" {
  letter = each("D", "R", "X")
  expect kinds(".C.C{letter}C.C", 0) == [:clean, :disturbed, :clean]
}

test "a missing minute spoils its cycle, and the minute after it is no start" {
  expect kinds(".C.C?.C.C", 0) == [:clean, :disturbed, :clean]
  expect split(trace(".C{each(".", "C")}?C.C"), 0) == [Cycle { from: 1, to: 6, kind: :disturbed }]
}

test "a start that a disturbance may have brought on spoils the cycle that it ends" {
  expect kinds(".C.C.{each("d", "r")}.C.C", 0) == [:clean, :disturbed, :disturbed, :clean]
}

test "a disturbance in the minute after a start leaves the cycle before it clean" {
  expect kinds(".C.C{each("d", "r")}.C", 0) == [:clean, :disturbed]
}

test "a defrost with the door open isn't a plain defrost" {
  expect kinds(".C.HDC", 0) == [:disturbed]
}

test "cycles are recovering until the whole wait has passed" {
  expect kinds(".CHC.C.C.C", 2) == [:defrost, :recovering, :clean, :clean]
  expect kinds(".CHC.C.C.C", 3) == [:defrost, :recovering, :recovering, :clean]
}
