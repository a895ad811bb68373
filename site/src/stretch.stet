// A stretch of a trace, with its readings added up.
import ./reading { Reading }

// Within this limit, comparing two stretches can't overflow. A test times out long before it.
pub const longest_trace = 250 * 24 * 60

pub type Minute = Int where 0 <= it <= longest_trace
pub type Total = Int where -10_000 * longest_trace <= it <= 50_000 * longest_trace

// It runs from minute `from` up to minute `to`. Its energy is in deciwatt-minutes.
pub data Stretch { from: Minute, to: Minute, energy: Total, cabinet_total: Total } where from < to

pub spec fn is_stretch_of(readings: [Reading], stretch: Stretch) -> Bool {
  stretch.to <= readings.size
    and stretch.energy == readings[stretch.from..stretch.to].sum(reading => reading.power)
    and stretch.cabinet_total == readings[stretch.from..stretch.to].sum(reading => reading.cabinet)
}

pub fn measure(readings: [Reading], from: Minute, to: Minute) -> Stretch {
  require from < to <= readings.size
  claim result.from == from and result.to == to and is_stretch_of(readings, result)

  inside = readings[from..to]
  Stretch {
    from,
    to,
    energy: inside.sum(reading => Int(reading.power)),
    cabinet_total: inside.sum(reading => Int(reading.cabinet)),
  }
}

// This stretch and the one that follows it, taken together.
pub fn Stretch.joined(self, next: Stretch) -> Stretch {
  require @to == next.from

  Stretch {
    from: @from,
    to: next.to,
    energy: @energy + next.energy,
    cabinet_total: @cabinet_total + next.cabinet_total,
  }
}

pub fn Stretch.minutes(self) -> Int { @to - @from }
pub fn Stretch.watts(self) -> F64 { F64(@energy) / F64(@minutes()) / 10.0 }
pub fn Stretch.watt_hours(self) -> F64 { F64(@energy) / 600.0 }
pub fn Stretch.degrees(self) -> F64 { F64(@cabinet_total) / F64(@minutes()) / 100.0 }

// Whether this stretch's mean power is at most `tenths` of a percent above the other's. Both sides
// are multiplied out, so that no rounding can tip the answer.
pub fn Stretch.is_power_within(self, other: Stretch, tenths: Int) -> Bool {
  @energy * other.minutes() * 1000 <= other.energy * @minutes() * (1000 + tenths)
}

// The same for its mean temperature, and a margin in hundredths of a degree.
pub fn Stretch.is_warmth_within(self, other: Stretch, margin: Int) -> Bool {
  @cabinet_total * other.minutes() - other.cabinet_total * @minutes()
    <= margin * @minutes() * other.minutes()
}

test "a stretch adds up its own minutes, and no others" {
  readings = [100, 200, 400, 800].map(power => Reading { power, cabinet: power / 2 })
  stretch = measure(readings, 1, 3)
  expect (stretch.watts(), stretch.watt_hours(), stretch.degrees()) == (30.0, 1.0, 1.5)
}
