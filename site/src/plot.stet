// Turns readings into SVG paths. A path's x is in minutes, and its y is the negative of the value
// that it shows, so a viewBox does all of the scaling.
import ./reading { Disturbance, Reading }
import ./trial { Trial }

// The minutes that a chart shows. They may go on past the last reading.
pub data Span { from: Int, to: Int } where 0 <= from < to

pub fn Span.minutes(self) -> Int { @to - @from }
pub fn Span.overlaps(self, from: Int, to: Int) -> Bool { @from < to and from < @to }

// The last `minutes` up to `end`, or the first `minutes` if there haven't been that many.
pub fn latest(minutes: Int, end: Int) -> Span {
  Span { from: max(0, end - minutes), to: max(minutes, end) }
}

// How far across the chart a minute is, in percent.
pub fn Span.percent_at(self, minute: Int) -> F64 { F64(minute - @from) * 100.0 / F64(@minutes()) }

// The whole hours to label, of which there are at most nine.
pub fn Span.hours(self) -> List<Int> {
  step = [1, 2, 3, 6, 12].first_where(hours => @minutes() <= hours * 60 * 8) else 24
  var hours = List<Int>()
  for count in @from.ceil_div(step * 60)..=@to / (step * 60) { hours.push(count * step) }
  hours
}

pub table Zoom | label: Str {
  whole        | "Whole test"
  recent       | "Last 12 h"
  blocks       | "Blocks"
}

pub fn span_for(trial: Trial, zoom: Zoom) -> Span {
  if zoom == :recent { return latest(12 * 60, trial.minutes()) }
  if zoom == :blocks and trial.assessment.steady is some(steady) {
    return Span { from: max(0, steady.from - 60), to: steady.to + 60 }
  }

  // The chart grows three hours at a time, so that it holds still to be read.
  Span { from: 0, to: max(12 * 60, (trial.minutes() / 180 + 1) * 180) }
}

fn Span.part_of(self, readings: [Reading]) -> [Reading] { readings[@from..min(@to, readings.size)] }

// The parts of the span that have a reading in every minute.
fn Span.unbroken_runs(self, readings: [Reading]) -> List<Span> {
  // Just the minutes that have a reading are drawn.
  claim every minute in 0..readings.size {
    (any run in result { run.from <= minute < run.to })
      == (@from <= minute < @to and not readings[minute].is_missing)
  }

  var runs = List<Span>()
  for minute in @from..min(@to, readings.size) {
    if readings[minute].is_missing { continue }
    if runs.last()?.to == minute {
      runs[runs.size - 1].to += 1
    } else {
      runs.push(Span { from: minute, to: minute + 1 })
    }
  }

  runs
}

// The height of the power lane, in watts, which leaves room for labels above the peak.
pub fn power_ceiling(readings: [Reading], span: Span) -> F64 {
  peak = span.part_of(readings).max_by(reading => reading.power)?.power else 0
  F64(max(1, (peak * 5 / 4).ceil_div(250)) * 25)
}

// The watts to mark in a power lane of this height. A log's can be ten times a simulated fridge's.
pub fn power_marks(ceiling: F64) -> List<Int> {
  step = [100, 200, 500, 1000].first_where(watts => ceiling <= F64(watts * 5)) else 2000
  marks = if ceiling < 250.0 { [0, 50, 100, 200].list() } else { List.filled_by(5, i => i * step) }
  marks.filter(watts => F64(watts) < ceiling)
}

// The area under the power trace, either for the heater's minutes or for all of the others. Changes
// of under 2 W are too small to see, and leaving them out keeps a week's path short. It
// breaks off at each missing minute.
pub fn power_area(readings: [Reading], span: Span, is_heater: Bool) -> Text {
  var path = ""
  for run in span.unbroken_runs(readings) {
    path.add("M{run.from} 0")
    var drawn = 0
    for minute in run.from..run.to {
      reading = readings[minute]
      watts = if reading.is_heated() == is_heater { (reading.power + 5) / 10 } else { 0 }
      if (watts - drawn).abs() < 2 { continue }
      path.add("H{minute}V{-watts}")
      drawn = watts
    }

    path.add("H{run.to}V0Z")
  }

  path
}

// The whole degrees between which the cabinet stays.
pub fn degree_range(readings: [Reading], span: Span) -> (Int, Int) {
  shown = span.part_of(readings).filter_map(it => if it.is_missing { none } else { it.cabinet })
  ((shown.min() else 0).floor_div(100), (shown.max() else 2500).floor_div(100) + 1)
}

// The points of a polyline for each run of readings, in hundredths of a degree. A run that has just
// one point has it twice, which draws a dot.
pub fn cabinet_lines(readings: [Reading], span: Span) -> List<Text> {
  step = span.minutes() / 720 + 1
  span.unbroken_runs(readings).map(run => {
    var points = ""
    for minute in run.from..run.to by step { points.add("{minute},{-readings[minute].cabinet} ") }
    if run.minutes() > step { points } else { points.repeat(2) }
  })
}

pub data Episode { disturbance: Disturbance, from: Int, to: Int } where from < to

// Each unbroken run of minutes that show the same disturbance, one kind after another.
pub fn episodes(readings: [Reading]) -> List<Episode> {
  // Each lane covers just the minutes of its own upset, whatever else happens in them.
  claim every kind: Disturbance {
    every minute in 0..readings.size {
      (any it in result { it.disturbance == kind and it.from <= minute < it.to })
        == readings[minute].shows(kind)
    }
  }

  Disturbance.all.flat_map(disturbance => episodes_of(disturbance, readings))
}

fn episodes_of(disturbance: Disturbance, readings: [Reading]) -> List<Episode> {
  claim every it in result { it.disturbance == disturbance }
  claim every minute in 0..readings.size {
    (any it in result { it.from <= minute < it.to }) == readings[minute].shows(disturbance)
  }

  var found = List<Episode>()
  for minute, reading in readings {
    if not reading.shows(disturbance) { continue }
    if found.last()?.to == minute {
      found[found.size - 1].to += 1
    } else {
      found.push(Episode { disturbance, from: minute, to: minute + 1 })
    }
  }

  found
}

const least_error = -40.0
const greatest_error = 400.0

// How far up its lane an error in percent is drawn, from 0 to 100. The scale is even near zero and
// logarithmic further out, since an error starts in the hundreds and ends at one or two.
pub fn error_height(error: F64) -> F64 {
  (bottom, top) = (squeeze(least_error), squeeze(greatest_error))
  (squeeze(error.clamp(least_error, greatest_error)) - bottom) / (top - bottom) * 100.0
}

fn squeeze(error: F64) -> F64 { (error / 3.0).asinh() }

// The points of a polyline through the errors at the span's minutes, up to `end`.
pub fn error_line(span: Span, end: Int, error_at: fn(Size) -> F64?) -> Text {
  last = min(span.to, end)
  step = span.minutes() / 480 + 1
  var points = ""
  for sample in span.from..last + step by step {
    minute = min(sample, last)
    error = error_at(minute) else continue
    points.add("{minute},{(-error_height(error)).to_fixed(1)} ")
  }

  points
}
