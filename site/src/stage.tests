import ./traces { hourly, trace }

test "a test passes through each stage in turn" {
  var trial = Trial(hourly, 20.0), changes = List<(Int, Stage)>()
  for reading in trace("..C.C.C.c.C.C.C.C.C.HCC.C", minutes: 30) {
    trial.record(reading)
    if changes.last()?.1 != of(trial) { changes.push((trial.minutes(), of(trial))) }
  }

  expect changes == [
    (1, :pulling_down),
    (121, :gathering),
    (301, :settling),
    (541, :awaiting_defrost),
    (601, :costing_defrost),
    (721, :finished),
  ]
}
