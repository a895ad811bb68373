// Six chambers, and the line of fridges that are waiting for them.
import random
import ./assessment { assess }
import ./criteria { Criteria }
import ./job { Job }
import ./log_file { Contents }
import ./logged { Conditions, Logged }
import ./models { Model, Setup, Unit }
import ./rig { Upset }

pub const chamber_count = 6
const changeover_minutes = 120

// `job` is a position in the lab's jobs. A fridge stays in its chamber until the next is wheeled
// in.
pub data Chamber { job: Size? = none, setup: Setup = Setup {}, minutes_to_load: Int }

// Which test is meant. It's a position in the lab's jobs, or in its logs.
pub type Pick = job(Size) | log(Size)

pub type Lab {
  pub readonly minutes: Int = 0,
  pub readonly criteria: Criteria = Criteria {},
  pub readonly chambers: List<Chamber>,
  // Every fridge that the lab has to test, in the order that they're taken.
  pub readonly units: List<Unit>,
  // One for each fridge that has been taken from the line, whether its test is running or over.
  pub readonly jobs: List<Job> = [],
  // One for each time that a log was opened.
  pub readonly logs: List<Logged> = [],
}
  // No fridge is lost, tested twice or taken out of turn. Those that have no job are waiting.
  claim @jobs.size <= @units.size
  claim every index, job in @jobs { identical(job.unit(), @units[index]) }
  // Every running test is under the lab's criteria.
  claim every job in @jobs {
    if job.trial.state == :running { job.trial.criteria == @criteria }
  }
  // A running test has its chamber to itself, and that chamber's setup.
  claim @chambers.size == 6
  claim every index, job in @jobs {
    job.chamber < 6
      and if job.trial.state == :running {
        @chambers[job.chamber].job == index and @chambers[job.chamber].setup == job.rig.setup
      }
  }
  claim every number, chamber in @chambers {
    if chamber.job is some(index) { index < @jobs.size and @jobs[index].chamber == number }
  }
  // No method changes the line's fridges, or anything about a test that's over.
  claim every method { keeps_the_record(old self, self) }
  // A test ends under the lab's criteria, so "within tolerance" can't mean a looser one of its own.
  claim every method {
    every index, job in @jobs {
      was_over(old @jobs, index) or job.trial.criteria == @criteria
    }
  }

spec fn was_over(were: [Job], index: Int) -> Bool {
  0 <= index < were.size and were[index].trial.state != :running
}

spec fn keeps_the_record(was: Lab, now: Lab) -> Bool {
  identical(now.units, was.units)
    and was.logs.size <= now.logs.size
    and identical(now.logs[..was.logs.size], was.logs)
    and was.jobs.size <= now.jobs.size
    and every index, job in was.jobs {
      if job.trial.state != :running { identical(now.jobs[index], job) }
    }
}

// The chambers are first loaded `stagger` minutes apart.
pub fn Lab.new(seed: Int, fridge_count: Size, stagger: Int = 0) -> Lab {
  Lab {
    chambers: List.filled_by(chamber_count, index => Chamber { minutes_to_load: index * stagger }),
    units: deliver(seed, fridge_count),
  }
}

// An empty lab for a fresh delivery of as many fridges.
pub fn Lab.for_new_line(self, seed: Int) -> Lab {
  claim result.jobs.is_empty() and result.logs.is_empty() and result.units.size == @units.size

  // It has everything that the engineer has set.
  claim result.criteria == @criteria
  claim every number, chamber in @chambers { result.chambers[number].setup == chamber.setup }

  Lab {
    criteria: @criteria,
    chambers: @chambers.map(chamber => Chamber { setup: chamber.setup, minutes_to_load: 0 }),
    units: deliver(seed, @units.size),
  }
}

// The models come in shuffled batches of one each, so that the chambers have a mix.
fn deliver(seed: Int, count: Size) -> List<Unit> {
  var rng = random.new(seed), batch = List<Model>(), units = List<Unit>()
  for number in 1..=count {
    if batch.is_empty() { batch = rng.sample(Model.all, Model.all.size) }
    model = batch.pop() else panic("a batch has just been made")
    leak = model.leak * (0.92 + 0.16 * rng.float())
    units.push(Unit { number, model, leak, seed: rng.below(1_000_000_000) })
  }

  units
}

pub fn Lab.waiting(self) -> [Unit] {
  claim identical(@jobs.map(job => job.unit()) + result, @units)

  @units[@jobs.size..]
}

pub fn Lab.is_done(self) -> Bool {
  claim result == (@jobs.size == @units.size and every job in @jobs { job.trial.state != :running })

  @waiting().is_empty() and not @jobs.any(job => job.trial.is_running())
}

spec fn has_ended_none_early(were: [Job], jobs: [Job]) -> Bool {
  every index, job in jobs { was_over(were, index) or job.trial.state != :ended_early }
}

pub fn Lab.advance(edit self, minutes: Int) {
  // Only the engineer changes the criteria or ends a test early.
  claim @criteria == old @criteria and has_ended_none_early(old @jobs, @jobs)

  for _ in 0..minutes {
    if @is_done() { return }
    @minutes += 1
    for chamber in 0..@chambers.size { @run_chamber(chamber) }
  }
}

fn Lab.run_chamber(edit self, chamber: Size) {
  claim has_ended_none_early(old @jobs, @jobs)

  if @chambers[chamber].job is some(job) and @jobs[job].trial.is_running() {
    @jobs[job].run()
  } else if @chambers[chamber].minutes_to_load > 1 {
    @chambers[chamber].minutes_to_load -= 1
  } else {
    @load(chamber)
  }
}

fn Lab.load(edit self, index: Size) {
  proved require index < @chambers.size
  proved require if @chambers[index].job is some(job) { not @jobs[job].trial.is_running() }

  unit = @units.get(@jobs.size) else return
  edit chamber = @chambers[index]
  chamber.job = @jobs.size
  chamber.minutes_to_load = changeover_minutes
  @jobs.push(Job(unit, index, chamber.setup, @criteria))
}

spec fn differ_only_at(were: [Job], jobs: [Job], changed: Int) -> Bool {
  jobs.size == were.size
    and every index, job in were { index == changed or identical(jobs[index], job) }
}

pub fn Lab.upset(edit self, job: Size, upset: Upset) {
  claim differ_only_at(old @jobs, @jobs, job)

  @jobs[job].upset(upset)
}

pub fn Lab.end_early(edit self, job: Size) {
  claim differ_only_at(old @jobs, @jobs, job) and @jobs[job].trial.state != :running

  @jobs[job].end_early()
}

pub fn Lab.set_criteria(edit self, criteria: Criteria) {
  claim @criteria == criteria

  @criteria = criteria
  for edit job in @jobs { job.review(criteria) }
}

// How many running tests these criteria would finish at once.
pub fn Lab.count_finished_by(self, criteria: Criteria) -> Int {
  @jobs.count(
    job => job.trial.is_running() and assess(job.trial.readings, criteria).is_complete(criteria)
  )
}

// Readings that were taken under other conditions are no use, so the test starts over with a warm
// fridge. The chamber keeps the new setup for the fridges that follow.
pub fn Lab.restart(edit self, job: Size, setup: Setup) {
  claim differ_only_at(old @jobs, @jobs, job)
  claim if old @jobs[job].trial.is_running() {
    @jobs[job].rig.setup == setup and @jobs[job].trial.readings.is_empty()
  }

  if not @jobs[job].trial.is_running() { return }
  chamber = @jobs[job].chamber
  @chambers[chamber].setup = setup
  @jobs[job] = Job(@jobs[job].unit(), chamber, setup, @criteria)
}

pub fn Lab.open_log(edit self, name: Str, contents: Contents, conditions: Conditions) {
  // It adds one log, under the lab's criteria, and changes nothing else.
  claim identical(self, Lab { ..old self, logs: @logs })
  claim identical(@logs, old @logs + [Logged(name, contents, conditions, @criteria)])

  @logs.push(Logged(name, contents, conditions, @criteria))
}
