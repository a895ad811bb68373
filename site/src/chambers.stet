// The row of chambers, each with its fridge, its instruments and its last few hours.
import ./fridge_picture { FridgePicture }
import ./job { Job }
import ./plot
import ./session
import ./stage
import ./words

const recent_minutes = 12 * 60

pub view Chambers() {
  <nav class="chambers" aria-label="Chambers">
    for number, chamber in session.current.chambers key number {
      index = chamber.job else continue
      <button
        class="chamber plain"
        aria-pressed={session.selected == :job(index)}
        on.click={session.select(:job(index))}
      >
        <Chamber job={session.current.jobs[index]}/>
      </button>
    }
  </nav>
}

view Chamber(job: Job) {
  live now = if job.trial.is_running() { job.trial.readings.last() } else { none }
  live progress = stage.of(job.trial)

  <span class="name"><b class="numeral">"{job.chamber + 1}"</b>{job.title()}</span>
  <span
    class="room"
    class.warm={@now?.shows(:warm_room) else false}
    class.unlit={@now?.load() == :unpowered}
  >
    <FridgePicture
      model={job.unit().model}
      load={@now?.load() else :unpowered}
      is_door_open={@now?.is_door_open else false}
    />
  </span>
  <span class="instruments">
    if @now is some(reading) {
      <b class="watts">"{(F64(reading.power) / 10.0).to_fixed(0)} W"</b>
      <span class="activity">{words.activity(reading)}</span>
      <span class="degrees">"{(F64(reading.cabinet) / 100.0).to_fixed(1)} °C"</span>
    } else if job.trial.figure() is some(figure) {
      <b>{figure.kwh.to_fixed(1)}</b>
      <span>"kWh a year"</span>
    }
    <span class="age">{words.duration(job.trial.minutes())}</span>
  </span>
  <Sparkline job={job}/>
  <span class="stage status {@progress.tone}">{@progress.label}</span>
}

view Sparkline(job: Job) {
  span = plot.latest(recent_minutes, job.trial.minutes())
  top = job.unit().model.heater

  <svg
    class="sparkline"
    viewBox="{span.from} {-top} {span.minutes()} {top}"
    preserveAspectRatio="none"
    aria-hidden="true"
  >
    <path class="compressor-area" d={plot.power_area(job.trial.readings, span, false)}/>
    <path class="heater-area" d={plot.power_area(job.trial.readings, span, true)}/>
  </svg>
}
