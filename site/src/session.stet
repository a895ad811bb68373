// The lab that's on screen, its clock, and which test the engineer is looking at.
import router
import ./criteria { Criteria }
import ./lab { Lab, Pick }
import ./log_file { Contents }
import ./logged { Conditions }
import ./models { Setup }
import ./rig { Upset }

const fridge_count = 48
const first_seed = 7

pub table Speed | label: Str | minutes_a_second: F64 {
  slow          | "5 min/s"  | 5.0
  usual         | "20 min/s" | 20.0
  fast          | "2 h/s"    | 120.0
  fastest       | "8 h/s"    | 480.0
}

// The engineer arrives partway through the work, so that the chambers are at different stages.
pub fn opening_lab() -> Lab {
  var opened = Lab(first_seed, fridge_count, stagger: 7 * 60)
  opened.advance(57 * 60)
  opened
}

pub var current = opening_lab()
pub var selected = Pick.job(longest_running(@current))
pub var speed = Speed.usual
pub var is_playing = true

// Nothing is saved. But until the engineer changes the lab, a reload only replays the same run.
var has_changes = false

// The clock waits while one of these is open, so that a test can't end behind it.
pub type Dialog = setup | criteria | help | log
pub var open_dialog: Dialog? = none

fn longest_running(opened: Lab) -> Size {
  opened.jobs.find_where(job => job.trial.is_running()) else 0
}

task run_clock {
  run while @is_playing and @open_dialog is none and not @current.is_done()

  var last_frame = await Window.next_frame(), minutes_owed = 0.0
  loop {
    now = await Window.next_frame()

    // A hidden tab gets no frames, so a long gap counts as a short one.
    minutes_owed += min(now - last_frame, 250.0) / 1000.0 * @speed.minutes_a_second
    last_frame = now
    minutes = minutes_owed.floor().to_int() else panic("the gap is limited")
    minutes_owed -= F64(minutes)
    if minutes > 0 { @current.advance(minutes) }
  }
}

task guard_changes {
  run while @has_changes

  await router.ask_before_leaving("Leave the lab? Its tests and results aren’t saved.")
}

pub fn play_or_pause() { @is_playing = not @is_playing }
pub fn set_speed(chosen: Speed) { @speed = chosen }
pub fn skip_an_hour() { @current.advance(60) }
pub fn select(pick: Pick) { @selected = pick }
pub fn open(dialog: Dialog) { @open_dialog = dialog }
pub fn close_dialog() { @open_dialog = none }

pub fn upset(chosen: Upset) {
  :job(job) = @selected else return
  @current.upset(job, chosen)
  @has_changes = true
}

pub fn end_early() {
  :job(job) = @selected else return
  @current.end_early(job)
  @has_changes = true
}

pub fn restart(setup: Setup) {
  :job(job) = @selected else return
  @current.restart(job, setup)
  @has_changes = true
  close_dialog()
}

pub fn set_criteria(criteria: Criteria) {
  @current.set_criteria(criteria)
  @has_changes = true
  close_dialog()
}

pub fn open_log(name: Str, contents: Contents, conditions: Conditions) {
  @current.open_log(name, contents, conditions)
  @has_changes = true
  @selected = :log(@current.logs.size - 1)
  close_dialog()
}

// The first minute loads the chambers, so that there's a test to select.
pub fn start_new_line() {
  @current = @current.for_new_line(Random.below(1_000_000))
  @current.advance(1)
  @has_changes = true
  @selected = :job(0)
}
