// Turns readings into SVG paths. A path's x is in minutes, and its y is the negative of the value
// that it shows, so a viewBox does all of the scaling.
import ./reading { Reading }

// The minutes that a chart shows. They may go on past the last reading.
pub data Span { from: Int, to: Int } where 0 <= from < to

pub fn Span.minutes(self) -> Int { @to - @from }

// The last `minutes` up to `end`, or the first `minutes` if there haven't been that many.
pub fn latest(minutes: Int, end: Int) -> Span {
  Span { from: max(0, end - minutes), to: max(minutes, end) }
}

// The height of a power chart, in watts, which leaves room for the heater.
pub fn power_ceiling(heater_watts: F64) -> F64 { (heater_watts * 1.12 / 50.0).ceil() * 50.0 }

// The area under the power trace, either for the heater's minutes or for all of the others. Changes
// of under 2 W are too small to see, and leaving them out keeps a week's path short.
pub fn power_area(readings: [Reading], span: Span, is_heater: Bool) -> Text {
  end = min(span.to, readings.size)
  var path = "M{span.from} 0", drawn = 0
  for minute in span.from..end {
    reading = readings[minute]
    watts = if (reading.load() == :heater) == is_heater { (reading.power + 5) / 10 } else { 0 }
    if (watts - drawn).abs() < 2 { continue }
    path.add("H{minute}V{-watts}")
    drawn = watts
  }

  path + "H{end}V0Z"
}
