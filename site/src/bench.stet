// The test that the engineer is looking at, whether it's running or over.
import browser
import icons { Icon }
import ./baseline { Baseline }
import ./controls { Controls }
import ./interval_table { IntervalTable }
import ./job { Job }
import ./log_file
import ./logged { Logged }
import ./plot { Zoom }
import ./reading { RoomSetting }
import ./strip_chart { StripChart }
import ./trial { Trial }
import ./verdict { Verdict }
import ./words

pub view JobBench(job: Job) {
  live room = job.rig.setup.room.setting()
  live thermostat = job.rig.setup.thermostat.degrees.to_fixed(0)

  <Bench>
    <Trace
      title={job.title()}
      setup="Chamber {job.chamber + 1} · room {@room} °C · thermostat {@thermostat} °C"
      room={@room}
      trial={job.trial}
      baseline={job.baseline()}
    >
      <Controls job={job}/>
    </Trace>
    <Verdict trial={job.trial} baseline={job.baseline()} ending={job_ending(job)}/>
    <IntervalTable trial={job.trial}/>
  </Bench>
}

fn job_ending(job: Job) -> Text {
  length = words.duration(job.trial.minutes())
  match job.trial.state {
    :finished => finished_after(length)
    :timed_out => "Taken out after a week, without meeting every check."
    else => "You ended this test after {length}, before it had met every check."
  }
}

pub view LogBench(log: Logged) {
  <Bench>
    <Trace
      title={log.name}
      setup="Log · room {log.conditions.room} °C"
      room={log.conditions.room}
      trial={log.trial}
      baseline={log.baseline()}
    >
      <span class="missing muted">
        "{log.trial.missing_minutes().with_noun("minute is", "minutes are")} missing from this test."
      </span>
    </Trace>
    <Verdict trial={log.trial} baseline={log.baseline()} ending={log_ending(log)}/>
    <IntervalTable trial={log.trial}/>
  </Bench>
}

fn log_ending(log: Logged) -> Text {
  length = words.duration(log.trial.minutes())
  rest = words.duration(log.unused_minutes)
  match log.trial.state {
    :finished if log.unused_minutes == 0 => "{finished_after(length)} All of the log was needed."
    :finished => "{finished_after(length)} The last {rest} of the log wasn’t needed."
    :timed_out => "Timed out after {length}, which is a week, without meeting every check."
    else => "The log ran out after {length}, before it had met every check."
  }
}

fn finished_after(length: Str) -> Text { "Declared finished after {length}, with every check met." }

pub fn bring_into_view() {
  Window.scroll_to("bench")
  Window.focus("bench")
}

view Bench(children: view()) {
  <main class="bench" id="bench" tabindex="-1">children()</main>
}

// Its children go above the chart, beside the download.
view Trace(
  title: Str,
  setup: Str,
  room: RoomSetting,
  trial: Trial,
  baseline: Baseline,
  children: view(),
) {
  var chosen = Zoom.whole
  live has_blocks = trial.assessment.steady is not none
  live zoom = if @chosen == :blocks and not @has_blocks { Zoom.whole } else { @chosen }

  fn download() {
    name = "{title.strip_suffix(".csv") else title} readings.csv"
    Files.download(File([log_file.write(trial.readings, room)], name))
  }

  <section class="panel trace">
    <header>
      <h2>{title}</h2>
      <span class="muted">
        <span class="setup">{setup}</span>
        " · "
        <span class="defrost-interval">"defrost interval {trial.defrost_hours.to_fixed(0)} h"</span>
      </span>
      <div class="segmented end" role="group" aria-label="Zoom">
        for choice in Zoom.all {
          <button
            class="small"
            aria-pressed={@zoom == choice}
            disabled={choice == :blocks and not @has_blocks}
            on.click={@chosen = choice}
          >
            {choice.label}
          </button>
        }
      </div>
    </header>
    <div class="toolbar">
      children()
      if trial.minutes() > 0 {
        <button class="small ghost" on.click={download()}>
          <Icon name={icons.download}/>
          "Download readings"
        </button>
      }
    </div>
    <StripChart title={title} trial={trial} baseline={baseline} span={plot.span_for(trial, @zoom)}/>
  </section>
}
