import ./trial

fn numbers_in_chambers(lab: Lab) -> List<Int> {
  lab.chambers.filter_map(chamber => lab.jobs[try chamber.job].unit().number)
}

test "the next in line is loaded two hours after a test ends" {
  var lab = Lab(1, 9)
  lab.advance(60)
  lab.end_early(2)
  lab.advance(119)
  expect numbers_in_chambers(lab) == [1, 2, 3, 4, 5, 6] and lab.waiting().size == 3
  lab.advance(1)
  expect numbers_in_chambers(lab) == [1, 2, 7, 4, 5, 6] and lab.waiting().size == 2
  expect lab.jobs[2].trial.minutes() == 59
}

test "an upset reaches only its own chamber" {
  var lab = Lab(1, 6)
  lab.advance(1)
  lab.upset(3, :open_door)
  lab.advance(1)
  expect lab.jobs.map(job => job.trial.readings[0].is_door_open)
    == [false, false, false, true, false, false]
}

test "a restart clears the trace, and its setup stays with the chamber" {
  var lab = Lab(1, 7)
  lab.advance(600)
  temperate_kwh = lab.jobs[0].true_kwh
  lab.restart(0, Setup { room: :tropical })
  expect lab.jobs[0].trial.minutes() == 0 and lab.jobs[0].true_kwh > 1.3 * temperate_kwh
  lab.end_early(0)
  lab.advance(120)
  expect lab.jobs[6].rig.setup.room == :tropical and lab.jobs[1].rig.setup.room == :temperate
}

test "the clock stops when the last test is over" {
  var lab = Lab(1, 8)
  lab.advance(100_000)
  expect lab.is_done() and lab.minutes < 15_000
  expect lab.jobs.map(job => job.trial.state) == List.filled(8, trial.State.finished)
}

type Small = Int where 0 <= it <= 11

type Step =
  | wait(hours: Small)
  | upset(Small, Upset)
  | end(Small)
  | restart(Small, Setup)
  | judge_by(Criteria)

fn take_step(edit lab: Lab, step: Step) {
  match step {
    :wait(hours) => lab.advance(hours * 60)
    :upset(job, upset) => lab.upset(job % lab.jobs.size, upset)
    :end(job) => lab.end_early(job % lab.jobs.size)
    :restart(job, setup) => lab.restart(job % lab.jobs.size, setup)
    :judge_by(criteria) => lab.set_criteria(criteria)
  }
}

test "whatever the engineer does, no fridge is lost and no report changes" (steps: List<Step>) {
  set_time_limit(120s)
  var lab = Lab(1, 9)
  lab.advance(1)
  for step in steps {
    reports = lab.jobs.map(job => (job.trial.state, job.trial.figure()))
    take_step(edit lab, step)
    for index, (state, figure) in reports {
      if state == :running { continue }
      expect (lab.jobs[index].trial.state, lab.jobs[index].trial.figure()) == (state, figure)
    }

    expect lab.jobs.map(job => job.unit()) + lab.waiting() == lab.units
    for index, job in lab.jobs {
      if not job.trial.is_running() { continue }
      expect lab.chambers[job.chamber].job == index and job.trial.criteria == lab.criteria
    }
  }
}
