// What a test would have misreported, had it been stopped at each earlier minute.
import ./baseline { Baseline }
import ./plot { Span, error_height }
import ./rule { Rule }
import ./trial { Basis, Trial }
import ./words

// The lane's title, the label on its zero, and its name for a screen reader.
table wording(baseline: Baseline) -> (Str, Str, Str) {
  :true_use(_)    => ("Error if stopped here", "true", "The error in the reported figure")
  :last_figure(_) => ("Compared with its own last figure", "last", "The distance from the last figure")
}

pub view ErrorLane(trial: Trial, baseline: Baseline, span: Span, stop: Int) {
  (title, zero, name) = wording(baseline)
  end = trial.minutes()
  console = plot.error_line(span, end, minute => baseline.error_at(trial, minute))
  meter = plot.error_line(span, end, minute => baseline.percent_to(try trial.meter_kwh_at(minute)))
  first = max(span.from, trial.readings.find_where(reading => not reading.is_missing) else 0)
  truth = -error_height(0.0)
  changes = trial.criteria_changes().filter(minute => span.from <= minute <= span.to)

  <div class="caption">
    <b>{title}</b>
    <span><i class="reported"></i>"Console’s figure"</span>
    <span><i class="meter"></i>"Plain meter average"</span>
  </div>
  for index, minute in changes key minute {
    <Change span={span} minute={minute} lines_below={changes.size - 1 - index}/>
  }
  <div class="errors">
    for (error, label) in [(-10.0, "−10%"), (0.0, zero), (10.0, "+10%"), (100.0, "+100%")]
        key label {
      <Rule percent_up={error_height(error)} label={label}/>
    }
    <svg
      viewBox="{span.from} -100 {span.minutes()} 100"
      preserveAspectRatio="none"
      role="img"
      aria-label="{name}, by when the test stops"
    >
      <polygon points="{first},{truth} {console}{min(end, span.to)},{truth}"/>
      <line x1={span.from} x2={span.to} y1={truth} y2={truth}/>
      <polyline class="meter" points={meter}/>
      <polyline class="reported" points={console}/>
    </svg>
    if baseline.error_at(trial, stop) is some(error) {
      <i
        class="dot"
        style.left="{span.percent_at(stop)}%"
        style.bottom="{error_height(error)}%"
      ></i>
    }
  </div>
}

// Each label has a line to itself, since changes can come a minute apart. Its mark runs down past
// the lines of the later ones, and through the lane.
view Change(span: Span, minute: Int, lines_below: Int) {
  <div class="change">
    <i
      class="change-mark"
      style.left="{span.percent_at(minute)}%"
      style.margin-bottom="{-lines_below}lh"
    ></i>
    <i style.width="{span.percent_at(minute)}%"></i>
    <b>"Criteria changed at {words.elapsed(minute)}"</b>
  </div>
}

table grounds(basis: Basis) -> Str {
  :meter            => "There were no blocks yet, so that’s just the meter’s average."
  :unsettled_blocks => "The blocks didn’t agree yet."
  :no_defrost       => "The blocks agreed, but no defrost had been costed."
  :complete         => "The blocks agreed, and a defrost had been costed."
}

fn in_words(error: F64, baseline: Baseline) -> Text {
  size = error.abs().to_fixed(1)
  match baseline {
    :true_use(_) if size == "0.0" => "spot on"
    :true_use(_) => "{size}% too {if error > 0.0 { "high" } else { "low" }}"
    :last_figure(_) if size == "0.0" => "the same as its last figure"
    :last_figure(_) => "{size}% {if error > 0.0 { "above" } else { "below" }} its last figure"
  }
}

expect [12.34, -0.06, 0.04].map(error => in_words(error, :true_use(1.0)))
  == ["12.3% too high", "0.1% too low", "spot on"]

expect [12.34, -0.06, 0.04].map(error => in_words(error, :last_figure(1.0)))
  == ["12.3% above its last figure", "0.1% below its last figure", "the same as its last figure"]

pub view Readout(trial: Trial, baseline: Baseline, stop: Int) {
  <p class="readout">
    if trial.figure_at(stop) is some(figure) {
      "Stopping at "
      <b>{words.elapsed(stop)}</b>
      " reports "
      <b>"{figure.kwh.to_fixed(1)} kWh"</b>
      " a year"
      if baseline.percent_to(figure.kwh) is some(error) {
        ", which is " <b>{in_words(error, baseline)}</b>
      }
      ". "
      <span class="muted">{grounds(figure.basis)}</span>
    } else {
      "Stopping before the first reading leaves nothing to report."
    }
  </p>
}
