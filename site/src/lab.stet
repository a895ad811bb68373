// Six chambers, and the line of fridges that are waiting for them.
import random
import ./assessment { assess }
import ./criteria { Criteria }
import ./job { Job }
import ./models { Model, Setup, Unit }
import ./rig { Upset }

pub const chamber_count = 6
const changeover_minutes = 120

// `job` is a position in the lab's jobs. A fridge stays in its chamber until the next is wheeled
// in.
pub data Chamber { job: Size? = none, setup: Setup = Setup {}, minutes_to_load: Int }

pub type Lab {
  pub readonly minutes: Int = 0,
  pub readonly criteria: Criteria = Criteria {},
  pub readonly chambers: List<Chamber>,
  // Every fridge that the lab has to test, in the order that they're taken.
  pub readonly units: List<Unit>,
  // One for each fridge that has been taken from the line, whether its test is running or over.
  pub readonly jobs: List<Job> = [],
}

// The chambers are first loaded `stagger` minutes apart.
pub fn Lab.new(seed: Int, fridge_count: Size, stagger: Int = 0) -> Lab {
  Lab {
    chambers: List.filled_by(chamber_count, index => Chamber { minutes_to_load: index * stagger }),
    units: deliver(seed, fridge_count),
  }
}

// The models come in shuffled batches of one each, so that the chambers have a mix.
fn deliver(seed: Int, count: Size) -> List<Unit> {
  var rng = random.new(seed), batch = List<Model>(), units = List<Unit>()
  for number in 1..=count {
    if batch.is_empty() { batch = rng.sample(Model.all, Model.all.size) }
    model = batch.pop() else panic("a batch has just been made")
    leak = model.leak * (0.92 + 0.16 * rng.float())
    units.push(Unit { number, model, leak, seed: rng.below(1_000_000_000) })
  }

  units
}

pub fn Lab.waiting(self) -> [Unit] { @units[@jobs.size..] }

pub fn Lab.is_done(self) -> Bool {
  @waiting().is_empty() and not @jobs.any(job => job.trial.is_running())
}

pub fn Lab.advance(edit self, minutes: Int) {
  for _ in 0..minutes {
    if @is_done() { return }
    @minutes += 1
    for chamber in 0..@chambers.size { @run_chamber(chamber) }
  }
}

fn Lab.run_chamber(edit self, chamber: Size) {
  if @chambers[chamber].job is some(job) and @jobs[job].trial.is_running() {
    @jobs[job].run()
  } else if @chambers[chamber].minutes_to_load > 1 {
    @chambers[chamber].minutes_to_load -= 1
  } else {
    @load(chamber)
  }
}

fn Lab.load(edit self, index: Size) {
  unit = @units.get(@jobs.size) else return
  edit chamber = @chambers[index]
  chamber.job = @jobs.size
  chamber.minutes_to_load = changeover_minutes
  @jobs.push(Job(unit, index, chamber.setup, @criteria))
}

pub fn Lab.upset(edit self, job: Size, upset: Upset) { @jobs[job].upset(upset) }
pub fn Lab.end_early(edit self, job: Size) { @jobs[job].end_early() }

pub fn Lab.set_criteria(edit self, criteria: Criteria) {
  @criteria = criteria
  for edit job in @jobs { job.review(criteria) }
}

// How many running tests these criteria would finish at once.
pub fn Lab.count_finished_by(self, criteria: Criteria) -> Int {
  @jobs.count(
    job => job.trial.is_running() and assess(job.trial.readings, criteria).is_complete(criteria)
  )
}

// Readings that were taken under other conditions are no use, so the test starts over with a warm
// fridge. The chamber keeps the new setup for the fridges that follow.
pub fn Lab.restart(edit self, job: Size, setup: Setup) {
  if not @jobs[job].trial.is_running() { return }
  chamber = @jobs[job].chamber
  @chambers[chamber].setup = setup
  @jobs[job] = Job(@jobs[job].unit(), chamber, setup, @criteria)
}
