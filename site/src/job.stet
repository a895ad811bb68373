// One fridge's stay in a chamber. This is where the simulator meets the console: the rig makes the
// readings, and the trial is given nothing else.
import ./assessment { yearly_kwh }
import ./baseline { Baseline }
import ./criteria { Criteria }
import ./fridge
import ./models { Setup, Unit }
import ./rig { Rig, Upset }
import ./trial { Trial }

// The early stop that every test is compared with.
pub const early_stop = 12 * 60

pub type Job {
  pub readonly chamber: Size,
  pub readonly rig: Rig,
  pub readonly trial: Trial,
  pub readonly true_kwh: F64,
}
  // Its defrosts are costed at its own maker's interval.
  claim identical(@trial.defrost_hours, @rig.fridge.unit.model.defrost_hours)
  // A chamber never runs out of readings.
  claim @trial.state != :ran_out
  claim every method { is_same_stay(old self, self) }
  claim every method {
    if (old self).trial.state != :running { identical(self, old self) }
  }

spec fn is_same_stay(was: Job, now: Job) -> Bool {
  identical(now.rig.fridge.unit, was.rig.fridge.unit)
    and now.chamber == was.chamber
    and now.rig.setup == was.rig.setup
    and identical(now.true_kwh, was.true_kwh)
}

pub fn Job.new(unit: Unit, chamber: Size, setup: Setup, criteria: Criteria) -> Job {
  claim identical(result.unit(), unit) and result.chamber == chamber and result.rig.setup == setup
  claim result.trial.criteria == criteria and result.trial.readings.is_empty()

  Job {
    chamber,
    rig: Rig(unit, setup),
    trial: Trial(criteria, unit.model.defrost_hours),
    true_kwh: yearly_kwh(fridge.true_watts(unit, setup)),
  }
}

pub fn Job.unit(self) -> Unit { @rig.fridge.unit }
pub fn Job.title(self) -> Text { "{@unit().model.title} #{@unit().number}" }

pub fn Job.run(edit self) {
  if @trial.is_running() { @trial.record(@rig.run()) }
}

pub fn Job.upset(edit self, upset: Upset) {
  if @trial.is_running() { @rig.upset(upset) }
}

pub fn Job.review(edit self, criteria: Criteria) { @trial.review(criteria) }
pub fn Job.end_early(edit self) { @trial.end_early() }

pub fn Job.baseline(self) -> Baseline { :true_use(@true_kwh) }

// It's none if the test didn't run that long.
pub fn Job.error_at(self, minute: Size) -> F64? {
  if minute > @trial.minutes() { return none }
  @baseline().error_at(@trial, minute)
}

pub fn Job.error(self) -> F64? { @error_at(@trial.minutes()) }
