// The test that the engineer is looking at, whether it's running or over.
import browser
import icons { Icon }
import ./controls { Controls }
import ./intervals { Intervals }
import ./job { Job }
import ./log_file
import ./plot { Zoom }
import ./strip_chart { StripChart }
import ./verdict { Verdict }

pub view Bench(job: Job) {
  <main class="bench" id="bench" tabindex="-1">
    <Trace job={job}/>
    <Verdict job={job}/>
    <Intervals trial={job.trial}/>
  </main>
}

view Trace(job: Job) {
  var chosen = Zoom.whole
  live has_blocks = job.trial.assessment.steady is not none
  live zoom = if @chosen == :blocks and not @has_blocks { Zoom.whole } else { @chosen }
  live setup = job.rig.setup

  fn download() {
    text = log_file.write(job.trial.readings, @setup.room.setting())
    Files.download(File([text], "{job.title()} readings.csv"))
  }

  <section class="panel trace">
    <header>
      <h2>{job.title()}</h2>
      <span class="setup muted">
        "Chamber {job.chamber + 1} · room {@setup.room.degrees.to_fixed(0)} °C · "
        "thermostat {@setup.thermostat.degrees.to_fixed(0)} °C"
      </span>
      <span class="defrost-interval muted">
        "defrost interval {job.trial.defrost_hours.to_fixed(0)} h"
      </span>
      <div class="segmented end" role="group" aria-label="Zoom">
        for choice in Zoom.all {
          <button
            class="small"
            aria-pressed={@zoom == choice}
            disabled={choice == :blocks and not @has_blocks}
            on.click={@chosen = choice}
          >
            {choice.label}
          </button>
        }
      </div>
    </header>
    <div class="toolbar">
      <Controls job={job}/>
      if job.trial.minutes() > 0 {
        <button class="small ghost" on.click={download()}>
          <Icon name={icons.download}/>
          "Download readings"
        </button>
      }
    </div>
    <StripChart job={job} span={plot.span_for(job.trial, @zoom)}/>
  </section>
}
