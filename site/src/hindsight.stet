// What a test would have misreported, had it been stopped at each earlier minute.
import ./job { Job }
import ./plot { Span, error_height }
import ./rule { Rule }
import ./trial { Basis }
import ./words

pub view ErrorLane(job: Job, span: Span, stop: Int) {
  end = job.trial.minutes()
  console = plot.error_line(span, end, minute => job.error_at(minute))
  meter = plot.error_line(span, end, minute => job.error_of(try job.trial.meter_kwh_at(minute)))
  truth = -error_height(0.0)
  changes = job.trial.criteria_changes().filter(minute => span.from <= minute <= span.to)

  <div class="caption">
    <b>"Error if stopped here"</b>
    <span><i class="reported"></i>"Console’s figure"</span>
    <span><i class="meter"></i>"Plain meter average"</span>
  </div>
  for index, minute in changes key minute {
    <Change span={span} minute={minute} lines_below={changes.size - 1 - index}/>
  }
  <div class="errors">
    for (error, label) in [(-10.0, "−10%"), (0.0, "true"), (10.0, "+10%"), (100.0, "+100%")]
        key label {
      <Rule percent_up={error_height(error)} label={label}/>
    }
    <svg
      viewBox="{span.from} -100 {span.minutes()} 100"
      preserveAspectRatio="none"
      role="img"
      aria-label="The error in the reported figure, by when the test stops"
    >
      <polygon points="{span.from},{truth} {console}{min(end, span.to)},{truth}"/>
      <line x1={span.from} x2={span.to} y1={truth} y2={truth}/>
      <polyline class="meter" points={meter}/>
      <polyline class="reported" points={console}/>
    </svg>
    if job.error_at(stop) is some(error) {
      <i
        class="dot"
        style.left="{span.percent_at(stop)}%"
        style.bottom="{error_height(error)}%"
      ></i>
    }
  </div>
}

// Each label has a line to itself, since changes can come a minute apart. Its mark runs down past
// the lines of the later ones, and through the lane.
view Change(span: Span, minute: Int, lines_below: Int) {
  <div class="change">
    <i
      class="change-mark"
      style.left="{span.percent_at(minute)}%"
      style.margin-bottom="{-lines_below}lh"
    ></i>
    <i style.width="{span.percent_at(minute)}%"></i>
    <b>"Criteria changed at {words.elapsed(minute)}"</b>
  </div>
}

table grounds(basis: Basis) -> Str {
  :meter            => "There were no blocks yet, so that’s just the meter’s average."
  :unsettled_blocks => "The blocks didn’t agree yet."
  :no_defrost       => "The blocks agreed, but no defrost had been costed."
  :complete         => "The blocks agreed, and a defrost had been costed."
}

fn in_words(error: F64) -> Text {
  size = error.abs().to_fixed(1)
  if size == "0.0" { return "spot on" }
  if error > 0.0 { "{size}% too high" } else { "{size}% too low" }
}

expect [12.34, -0.06, 0.04].map(in_words) == ["12.3% too high", "0.1% too low", "spot on"]

pub view Readout(job: Job, stop: Int) {
  <p class="readout">
    if job.trial.figure_at(stop) is some(figure) {
      "Stopping at "
      <b>{words.elapsed(stop)}</b>
      " reports "
      <b>"{figure.kwh.to_fixed(1)} kWh"</b>
      " a year, which is "
      <b>{in_words(job.error_of(figure.kwh))}</b> ". "
      <span class="muted">{grounds(figure.basis)}</span>
    } else {
      "Stopping before the first reading leaves nothing to report."
    }
  </p>
}
