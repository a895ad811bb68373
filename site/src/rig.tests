import ./assessment { yearly_kwh }
import ./criteria { Criteria }
import ./models { Model, Room, Thermostat }
import ./reading { Disturbance }
import ./trial { Trial }

fn unit_of(model: Model, seed: Int = 1) -> Unit {
  Unit { number: 1, model, leak: model.leak, seed }
}

// The console sees only the meter, and the simulator knows what the fridge was really doing.
fn run_and_compare(edit rig: Rig, minutes: Int) {
  for _ in 0..minutes {
    load = rig.run().load()
    match rig.fridge.phase {
      :cooling(_) => expect load == :compressor
      :heating(_) | :dripping(4) => expect load == :heater
      :dripping(_) => expect load == :idle
      // It may have stopped partway through this minute.
      :resting => expect load != :heater
    }
  }
}

test "the meter tells the compressor from the heater, whatever is done to the fridge" (
  model: Model,
  setup: Setup,
  upsets: List<(Upset, u8)>,
) {
  var rig = Rig(unit_of(model), setup)
  for (upset, pause) in upsets {
    rig.upset(upset)
    run_and_compare(edit rig, pause)
  }

  run_and_compare(edit rig, 50 * 60)
}

test "the hungriest compressor isn't taken for a heater in the hottest cabinet" {
  var rig = Rig(unit_of(:mammoth), Setup { room: :tropical })
  for _ in 0..100 {
    for upset in Upset.all { rig.upset(upset) }
    run_and_compare(edit rig, 15)
  }

  run_and_compare(edit rig, 600)
}

// Whether it shows this disturbance. It mustn't show any other.
fn shows_only(now: Reading, disturbance: Disturbance) -> Bool {
  expect Disturbance.all.all(other => other == disturbance or not now.shows(other))
  now.shows(disturbance)
}

test "each upset shows in the readings for as long as it lasts, even if it's asked for twice" {
  (upset, disturbance) = each(
    (Upset.open_door, Disturbance.door),
    (Upset.warm_food, Disturbance.door),
    (Upset.power_cut, Disturbance.power_cut),
  )

  var rig = Rig(unit_of(:boreal), Setup {}), seen = 0
  for minute in 0..200 {
    if minute < 2 { rig.upset(upset) }
    if shows_only(rig.run(), disturbance) { seen += 1 }
  }

  expect seen == upset.minutes
}

// The console can only keep a minute out of a measurement if the instruments show that it was
// upset.
test "no minute of an upset passes for calm" (
  model: Model,
  setup: Setup,
  upsets: List<(Upset, u8)>,
) {
  var rig = Rig(unit_of(model), setup)
  for (upset, pause) in upsets {
    rig.upset(upset)
    for _ in 0..=Int(pause) {
      is_upset = Upset.all.any(it => rig.is_upset_by(it))
      is_seen = rig.run().is_disturbed()
      expect is_seen or not is_upset
    }
  }
}

test "a room takes a while to cool after a heat wave" {
  var rig = Rig(unit_of(:boreal), Setup {}), seen = 0
  rig.upset(:heat_wave)
  for _ in 0..300 {
    if shows_only(rig.run(), :warm_room) { seen += 1 }
  }

  expect 150 < seen < 170
}

test "the cabinet settles near its thermostat's setting" {
  thermostat = Thermostat.all[each(0..3)]
  var rig = Rig(unit_of(:pip), Setup { thermostat }), total = 0
  for _ in 0..2000 { _ = rig.run() }
  for _ in 0..5000 { total += rig.run().cabinet }
  expect (F64(total) / 500_000.0 - thermostat.degrees).abs() < 0.2
}

test "the true use is what an undisturbed fridge averages over most of a year" {
  unit = unit_of(Model.all[each(0..8)])
  var rig = Rig(unit, Setup {}), energy = 0
  for _ in 0..3000 { _ = rig.run() }
  for _ in 0..400_000 { energy += rig.run().power }
  expect (F64(energy) / 4_000_000.0 / fridge.true_watts(unit, Setup {}) - 1.0).abs() < 0.005
}

test "every model finishes under the usual criteria, close to its true use" {
  unit = unit_of(Model.all[each(0..8)], seed: each(1, 2, 3))
  setup = Setup { room: Room.all[each(0..3)], thermostat: Thermostat.all[each(0..3)] }
  var rig = Rig(unit, setup), trial = Trial(Criteria {}, unit.model.defrost_hours)
  while trial.is_running() { trial.record(rig.run()) }
  figure = trial.figure() else panic("it has run")
  expect trial.state == :finished
  expect (figure.kwh / yearly_kwh(fridge.true_watts(unit, setup)) - 1.0).abs() < 0.05
}
