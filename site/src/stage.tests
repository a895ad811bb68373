import ./reading { Reading }
import ./trace_helpers { Piece, hourly, spell, trace, trial_of }

test "a test passes through each stage in turn" {
  var trial = Trial(hourly, 20.0), changes = List<(Int, Stage)>()
  for reading in trace("..C.C.C.c.C.C.C.C.C.HCC.C", minutes: 30) {
    trial.record(reading)
    if changes.last()?.1 != of(trial) { changes.push((trial.minutes(), of(trial))) }
  }

  expect changes == [
    (1, :pulling_down),
    (121, :gathering),
    (301, :settling),
    (541, :awaiting_defrost),
    (601, :costing_defrost),
    (721, :finished),
  ]
}

// Whether the test would finish on a defrost that has begun, if the fridge started again after
// just its recovery time. It cools hard meanwhile, since a rest could leave the defrost no cost.
fn would_finish(take trial: Trial) -> Bool {
  for reading in List.filled(59, Reading { power: 1999 }) + trace(".C") { trial.record(reading) }
  trial.state == :finished
    and trial.assessment.counted_defrosts().any(it => it.stretch.to == trial.minutes() - 1)
}

fn expect_an_honest_badge(letters: Str) {
  var trial = trial_of("..C.C.C.C.C")
  for reading in trace(letters, minutes: 30) {
    trial.record(reading)
    if not trial.is_running() { return }
    if trial.minutes() % 30 <= 1 {
      expect (of(trial) == :costing_defrost) == would_finish(trial)
    }
  }
}

test "a test is costing a defrost just while waiting would finish it" (pieces: List<Piece>) {
  expect_an_honest_badge("." + spell(pieces))
}

test "that holds whatever happens in the hours around the heater" {
  before = each(".C.", ".c.c.C.", ".RC.", ".DC.C.C.C.C.", ".HXC.C.C.C.C.")
  expect_an_honest_badge("{before}H{each(".", "C", "R", "X")}{each("C", ".", "H", "d")}.C.C")
}

test "a defrost isn't being costed if the week would end before its recovery" {
  (resting, stage) = each((0, Stage.costing_defrost), (1, Stage.awaiting_defrost))
  var trial = trial_of("..C.C.C.C.{"C.".repeat(161)}C")
  for reading in trace(".", minutes: 28 + resting) + trace("H") { trial.record(reading) }

  // The last minute of the week is 10,079, and the compressor has to start in it.
  expect trial.minutes() == 10_019 + resting and of(trial) == stage
  expect would_finish(trial) == (stage == :costing_defrost)
}
