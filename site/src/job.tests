import ./models { Model }

fn job_of(model: Model, seed: Int = 1) -> Job {
  Job(Unit { number: 1, model, leak: model.leak, seed }, 0, Setup {}, Criteria {})
}

fn run_for(edit job: Job, minutes: Int) {
  for _ in 0..minutes { job.run() }
}

test "a door that starts the compressor early doesn't close a block" {
  var opened = job_of(:fjord)
  run_for(edit opened, 2116)
  var left_alone = copy opened
  run_for(edit left_alone, 6)
  last = left_alone.trial.assessment.blocks[2].stretch
  expect (last.from, last.to) == (1890, 2121)
  expect left_alone.trial.figure()?.kwh.to_fixed(1) == "203.5"

  before = copy opened.trial
  opened.upset(:open_door)
  run_for(edit opened, 6)
  expect opened.trial.assessment.cycles.last().map(it => (it.to, it.kind)) == (2116, :disturbed)
  expect opened.trial.assessment.blocks == before.assessment.blocks
  expect opened.trial.figure() == before.figure()
}

test "a heat wave that starts the compressor early doesn't finish a test" {
  var heated = job_of(:glacier, seed: 5)
  run_for(edit heated, 2274)
  var left_alone = copy heated
  left_alone.run()
  expect left_alone.trial.is_running() and left_alone.trial.readings[2274].load() == :idle

  heated.upset(:heat_wave)
  heated.run()
  expect heated.trial.readings[2274].load() == :compressor
  expect heated.trial.is_running()
}

// Where each interval that goes into the figure ends.
fn ends_in(job: Job) -> List<Int> {
  found = job.trial.assessment
  found.blocks.map(it => Int(it.stretch.to))
    + found.counted_defrosts().map(it => Int(it.stretch.to))
}

test "whenever an upset comes, no interval ends sooner than it would have without it" {
  upset = each(Upset.open_door, Upset.warm_food, Upset.heat_wave, Upset.power_cut)
  var left_alone = job_of(each(Model.fjord, Model.boreal))
  while left_alone.trial.is_running() {
    var disturbed = copy left_alone
    disturbed.upset(upset)
    disturbed.run()
    before = ends_in(left_alone)
    left_alone.run()
    expect ends_in(disturbed) == before or ends_in(disturbed) == ends_in(left_alone)
  }
}

test "a job's readings and its true use are those of its own fridge, in its own setup" {
  unit = Unit { number: 1, model: :boreal, leak: 2.2, seed: 5 }
  setup = Setup { room: :tropical, thermostat: :mild }
  var job = Job(unit, 0, setup, Criteria {}), twin = Rig(unit, setup)
  run_for(edit job, 600)
  expect job.trial.readings == List.filled_by(600, _ => twin.run())
  expect job.true_kwh == yearly_kwh(fridge.true_watts(unit, setup))
}

test "there's an error for the early stop as soon as a test has run that long" {
  var job = job_of(:pip)
  run_for(edit job, 719)
  expect job.error_at(early_stop) is none
  job.run()
  expect job.error() is not none and job.error_at(early_stop) == job.error()
}

// This asks the simulator how much frost there really was, which the console can't know.
test "whatever two upsets come, a defrost that counts had at most one open door's extra frost" {
  set_time_limit(120s)
  upsets = [Upset.open_door, Upset.warm_food, Upset.heat_wave, Upset.power_cut]
  (first, second) = (upsets[each(0..4)], upsets[each(0..4)])
  var job = job_of(:boreal)

  // They begin an hour apart, with the test or else as the heater first comes on.
  var first_at: Int? = each(some(0), none)
  var last_heated = 0, extra_frost = List<(Int, F64)>()
  while job.trial.is_running() {
    now = job.trial.minutes()
    if first_at is none and job.rig.fridge.phase is :heating(_) { first_at = now }
    if first_at == now { job.upset(first) }
    if first_at == now - 60 { job.upset(second) }

    // Frost is measured here in the minutes that it takes to form behind a closed door.
    extra = job.rig.fridge.frost * job.unit().model.defrost_hours * 60.0 - F64(now - last_heated)
    job.run()
    if job.trial.readings[now].is_heated() {
      if last_heated < now { extra_frost.push((now, extra)) }
      last_heated = now + 1
    }
  }

  // An open door lets in 19 minutes' extra frost each minute.
  expect job.trial.state == :finished
  for defrost in job.trial.assessment.counted_defrosts() {
    (_, extra) = extra_frost.first_where(it => it.0 > defrost.stretch.from) else panic("no heater")
    expect extra < 15.0 * 19.0 + 1.0
  }
}
