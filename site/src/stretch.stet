// A stretch of a trace, with its readings added up.
import ./reading { Reading, missing }

// Within this limit, comparing two stretches can't overflow. A test times out long before it.
pub const longest_trace = 250 * 24 * 60

pub type Minute = Int where 0 <= it <= longest_trace
pub type Total = Int where -10_000 * longest_trace <= it <= 50_000 * longest_trace

// It runs from minute `from` up to minute `to`. Its energy is in deciwatt-minutes. A missing minute
// adds nothing to the totals, so every mean is over the minutes that were measured.
pub data Stretch {
  from: Minute,
  to: Minute,
  measured_minutes: Minute,
  energy: Total,
  cabinet_total: Total,
} where 0 < measured_minutes <= to - from

pub spec fn is_stretch_of(readings: [Reading], stretch: Stretch) -> Bool {
  stretch.to <= readings.size
    and stretch.measured_minutes
      == readings[stretch.from..stretch.to].count(reading => not reading.is_missing)
    and stretch.energy == readings[stretch.from..stretch.to].sum(reading => reading.power)
    and stretch.cabinet_total == readings[stretch.from..stretch.to].sum(reading => reading.cabinet)
}

pub fn measure(readings: [Reading], from: Minute, to: Minute) -> Stretch {
  require from < to <= readings.size and not readings[from].is_missing
  claim result.from == from and result.to == to and is_stretch_of(readings, result)

  inside = readings[from..to]
  Stretch {
    from,
    to,
    measured_minutes: inside.count(reading => not reading.is_missing),
    energy: inside.sum(reading => Int(reading.power)),
    cabinet_total: inside.sum(reading => Int(reading.cabinet)),
  }
}

// This stretch and the one that follows it, taken together.
pub fn Stretch.joined(self, next: Stretch) -> Stretch {
  require @to == next.from

  Stretch {
    from: @from,
    to: next.to,
    measured_minutes: @measured_minutes + next.measured_minutes,
    energy: @energy + next.energy,
    cabinet_total: @cabinet_total + next.cabinet_total,
  }
}

pub fn Stretch.missing_minutes(self) -> Int { @to - @from - @measured_minutes }
pub fn Stretch.watts(self) -> F64 { F64(@energy) / F64(@measured_minutes) / 10.0 }
pub fn Stretch.watt_hours(self) -> F64 { F64(@energy) / 600.0 }
pub fn Stretch.degrees(self) -> F64 { F64(@cabinet_total) / F64(@measured_minutes) / 100.0 }

// Whether this stretch's mean power is at most `tenths` of a percent above the other's. Both sides
// are multiplied out, so that no rounding can tip the answer.
pub fn Stretch.is_power_within(self, other: Stretch, tenths: Int) -> Bool {
  @energy * other.measured_minutes * 1000 <= other.energy * @measured_minutes * (1000 + tenths)
}

// The same for its mean temperature, and a margin in hundredths of a degree.
pub fn Stretch.is_warmth_within(self, other: Stretch, margin: Int) -> Bool {
  @cabinet_total * other.measured_minutes - other.cabinet_total * @measured_minutes
    <= margin * @measured_minutes * other.measured_minutes
}

test "a stretch adds up its own minutes, and no others" {
  readings = [100, 200, 400, 800].map(power => Reading { power, cabinet: power / 2 })
  stretch = measure(readings, 1, 3)
  expect (stretch.watts(), stretch.watt_hours(), stretch.degrees()) == (30.0, 1.0, 1.5)
}

test "its means leave out a missing minute, but not a reading of zero" {
  readings = [Reading { power: 600, cabinet: -1800 }, missing, Reading { power: 0, cabinet: 0 }]
  stretch = measure(readings, 0, 3)
  expect (stretch.watts(), stretch.watt_hours(), stretch.degrees()) == (30.0, 1.0, -9.0)
  expect stretch.missing_minutes() == 1
  expect measure(readings, 0, 2).joined(measure(readings, 2, 3)) == stretch
}
