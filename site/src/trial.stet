// One energy test as the console runs it, from the first reading to the report. It's called a trial
// here because `test` is a word of the language.
import ./assessment { Assessment, Estimate, assess, is_assessment_of, yearly_kwh }
import ./blocks { are_in_agreement }
import ./criteria { Criteria }
import ./cycles
import ./reading { Reading }

part proofs/trial

// A fridge that hasn't settled in a week has to make way for the next.
pub const longest_minutes = 7 * 24 * 60

pub type State = running | finished | ended_early | timed_out | ran_out

// What a reported figure rests on, from the weakest to the strongest.
pub type Basis = meter | unsettled_blocks | no_defrost | complete

pub data Figure { kwh: F64, basis: Basis }

// The criteria from this minute on, and the figure that the blocks gave. That's none while there's
// no set of them.
data Revision { minute: Size, criteria: Criteria, figure: Figure? }

// The energy so far, and how many minutes it was measured in.
data Meter { energy: Int = 0, minutes: Int = 0 }

fn Meter.plus(self, reading: Reading) -> Meter {
  if reading.is_missing { return self }
  Meter { energy: @energy + reading.power, minutes: @minutes + 1 }
}

pub type Trial {
  pub readonly criteria: Criteria,
  pub readonly defrost_hours: F64,
  pub readonly readings: List<Reading> = [],
  pub readonly assessment: Assessment,
  pub readonly state: State = :running,
  revisions: List<Revision>,
  // The meter after each minute, which the chart needs hundreds of times a frame.
  meter: List<Meter> = [],
}
  // No test runs past a week, and none times out sooner.
  claim @readings.size <= 10_080
  claim if @readings.size == 10_080 { @state != :running } else { @state != :timed_out }
  // The assessment is never out of date, though it's only updated when a cycle ends.
  claim @assessment == assess(@readings, @criteria)
  // The intervals that the page shows are always true of the readings, under the criteria in force.
  claim is_assessment_of(@readings, @assessment, @criteria)
  // A test is finished if its blocks agree and a defrost has been costed, and never otherwise.
  claim (@state == :finished)
    == (are_in_agreement(@assessment.blocks, @criteria)
      and any defrost in @assessment.defrosts { defrost.standing == :counted })
  // It never goes on past a minute in which it could have finished.
  claim every minute in 0..@readings.size {
    not could_finish(@readings[..minute], criteria_at(@revisions, minute))
  }
  // What's kept for speed is what the readings would give.
  claim is_meter_of(@readings, @meter)
  claim are_revisions_of(@readings, @revisions, @criteria, @defrost_hours)
  // No method alters a test that's over, or the past of one that's running.
  claim every method {
    if (old self).state != :running { identical(self, old self) }
  }
  claim every method { keeps_the_past(old self, self) }

pub fn Trial.new(criteria: Criteria, defrost_hours: F64) -> Trial {
  Trial {
    criteria,
    defrost_hours,
    assessment: assess([], criteria),
    revisions: [Revision { minute: 0, criteria, figure: none }],
  }
}

pub spec fn could_finish(readings: [Reading], criteria: Criteria) -> Bool {
  readings.size <= longest_minutes and assess(readings, criteria).is_complete(criteria)
}

pub spec fn has_kept_its_criteria(trial: Trial) -> Bool {
  every minute in 0..trial.readings.size { criteria_at(trial.revisions, minute) == trial.criteria }
}

spec fn keeps_the_past(was: Trial, now: Trial) -> Bool {
  identical(now.defrost_hours, was.defrost_hours)
    and was.readings.size <= now.readings.size
    and now.readings[..was.readings.size] == was.readings
    and every minute in 0..now.readings.size {
      criteria_at(now.revisions, minute) == criteria_at(was.revisions, minute)
    }
}

// What a test that has these readings and criteria reports if it's ended.
spec fn figure_for(readings: [Reading], criteria: Criteria, defrost_hours: F64) -> Figure? {
  require readings.size <= longest_minutes

  found = assess(readings, criteria)
  if figure_from_blocks(found, criteria, defrost_hours) is some(figure) { return figure }
  Figure { kwh: try average_kwh(readings), basis: :meter }
}

// Missing minutes are left out.
spec fn average_kwh(readings: [Reading]) -> F64? {
  require readings.size <= longest_minutes

  minutes = readings.count(reading => not reading.is_missing)
  if minutes == 0 { return none }
  yearly_kwh(F64(readings.sum(reading => reading.power)) / F64(minutes) / 10.0)
}

pub fn Trial.minutes(self) -> Size { @readings.size }
pub fn Trial.is_running(self) -> Bool { @state == :running }
pub fn Trial.is_steady(self) -> Bool { blocks.agree(@assessment.blocks, @criteria) }
pub fn Trial.has_seen_the_heater(self) -> Bool { @readings.any(reading => reading.is_heated()) }
pub fn Trial.estimate(self) -> Estimate? { @assessment.estimate(@defrost_hours) }

pub fn Trial.missing_minutes(self) -> Int {
  claim result == @readings.count(reading => reading.is_missing)

  @minutes() - (@meter.last()?.minutes else 0)
}

pub fn Trial.record(edit self, reading: Reading) {
  claim if old @state != :running { identical(self, old self) }
  claim if old @state == :running { @readings == old @readings + [reading] }

  if not @is_running() { return }
  @readings.push(reading)
  @meter.push((@meter.last() else Meter {}).plus(reading))

  // Only the end of a cycle can change the assessment.
  if cycles.is_start(@readings, @readings.size - 1) {
    @assessment.add_a_start(@readings, @criteria)
    @state = judge(@assessment, @readings.size, @criteria, @defrost_hours, edit @revisions)
  } else {
    proof assessment.stands_until_a_start(old @readings, @readings, @criteria)
  }

  proof follow_a_reading(
    old @readings,
    @readings,
    old @revisions,
    @revisions,
    @criteria,
    @defrost_hours,
  )
  if @state == :running and @readings.size >= longest_minutes { @state = :timed_out }
}

// Judges the whole trace afresh by these criteria. A test that's over keeps those that it had.
pub fn Trial.review(edit self, take criteria: Criteria) {
  claim if old @state != :running { identical(self, old self) }
  claim if old @state == :running { @criteria == criteria and @readings == old @readings }

  if not @is_running() { return }
  @criteria = criteria
  @assessment = assess(@readings, @criteria)
  @state = judge(@assessment, @readings.size, @criteria, @defrost_hours, edit @revisions)
}

// Notes a running test's figure, and says whether it has finished. This can't be a method, since a
// Trial's claims don't hold again until it's done.
fn judge(
  found: Assessment,
  minute: Size,
  criteria: Criteria,
  defrost_hours: F64,
  edit revisions: List<Revision>,
) -> State {
  figure = figure_from_blocks(found, criteria, defrost_hours)
  revisions.push(Revision { minute, criteria, figure })
  if found.is_complete(criteria) { :finished } else { :running }
}

pub fn Trial.end_early(edit self) {
  claim @state == if old @state == :running { :ended_early } else { old @state }
  claim identical(self, Trial { ..old self, state: @state })

  if @is_running() { @state = :ended_early }
}

// A log has no more readings to give.
pub fn Trial.run_out(edit self) {
  claim @state == if old @state == :running { :ran_out } else { old @state }
  claim identical(self, Trial { ..old self, state: @state })

  if @is_running() { @state = :ran_out }
}

fn figure_from_blocks(found: Assessment, criteria: Criteria, defrost_hours: F64) -> Figure? {
  estimate = try found.estimate(defrost_hours)
  basis: Basis = if not blocks.agree(found.blocks, criteria) {
    :unsettled_blocks
  } else if estimate.defrost_cost is none {
    :no_defrost
  } else {
    :complete
  }

  Figure { kwh: estimate.kwh(), basis }
}

// What the console would have reported if the test had been ended after this many minutes. With no
// blocks to go on, all that it can offer is the meter's average.
pub fn Trial.figure_at(self, minute: Size) -> Figure? {
  require minute <= @readings.size
  claim identical(
    result,
    figure_for(@readings[..minute], criteria_at(@revisions, minute), @defrost_hours),
  )

  revision = @revisions.last_where(it => it.minute <= minute)
  if revision?.figure is some(figure) { return figure }
  Figure { kwh: try @meter_kwh_at(minute), basis: :meter }
}

pub fn Trial.figure(self) -> Figure? {
  claim identical(result, figure_for(@readings, @criteria, @defrost_hours))

  // If there are blocks, it's the sum that the page shows, from the intervals that the page shows.
  claim if @estimate() is some(estimate) { identical(result?.kwh, some(estimate.kwh())) }
  claim (result?.basis == :complete) == (@state == :finished)
  claim (result is none) == every reading in @readings { reading.is_missing }

  @figure_at(@minutes())
}

// The minutes whose figure is under other criteria than that of the minute before.
pub fn Trial.criteria_changes(self) -> List<Size> {
  var minutes = List<Size>(), in_force = @revisions[0].criteria
  for index, revision in @revisions {
    // Only the last revision in a minute has any effect.
    if @revisions.get(index + 1)?.minute == revision.minute { continue }
    if revision.minute > 0 and revision.criteria != in_force { minutes.push(revision.minute) }
    in_force = revision.criteria
  }

  minutes
}

// All the energy so far divided by the time that it was measured in, with the pull-down and
// everything else left in.
pub fn Trial.meter_kwh_at(self, minute: Size) -> F64? {
  require minute <= @readings.size
  claim identical(result, average_kwh(@readings[..minute]))

  so_far = try @meter[..minute].last()
  if so_far.minutes == 0 { return none }
  yearly_kwh(F64(so_far.energy) / F64(so_far.minutes) / 10.0)
}
