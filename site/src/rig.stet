// A chamber with a fridge in it: the room, the instruments, and what the engineer can do to upset
// them.
import ./fridge { Fridge, Surroundings }
import ./models { Setup, Unit }
import ./reading { Reading }

// A heat wave has to take the room out of range in its first minute, or it could start the
// compressor early in a minute that passes for calm.
pub const heat_wave_degrees = 8.0
const room_lag_minutes = 15.0

pub table Upset | minutes: Int {
  open_door     | 15
  warm_food     | 3
  heat_wave     | 120
  power_cut     | 45
}

pub type Rig {
  pub readonly fridge: Fridge,
  pub readonly setup: Setup,
  room: F64,
  minutes_left: Map<Upset, Int> = Map(),
}
  claim every method {
    identical(@fridge.unit, old @fridge.unit) and @setup == old @setup
  }

pub fn Rig.new(unit: Unit, setup: Setup) -> Rig {
  Rig { fridge: Fridge(unit, setup.room.degrees), setup, room: setup.room.degrees }
}

pub fn Rig.is_upset_by(self, upset: Upset) -> Bool { @minutes_left.has(upset) }
pub fn Rig.is_door_open(self) -> Bool { @is_upset_by(:open_door) or @is_upset_by(:warm_food) }

// An upset that's already under way carries on as it was.
pub fn Rig.upset(edit self, upset: Upset) {
  if @is_upset_by(upset) { return }
  @minutes_left[upset] = upset.minutes
  if upset == :warm_food { @fridge.add_warm_food() }
}

// Runs for a minute, and returns what the instruments recorded.
pub fn Rig.run(edit self) -> Reading {
  target = @setup.room.degrees + if @is_upset_by(:heat_wave) { heat_wave_degrees } else { 0.0 }
  @room += (target - @room) / room_lag_minutes
  around = Surroundings {
    room: @room,
    thermostat: @setup.thermostat.degrees,
    is_door_open: @is_door_open(),
    has_mains: not @is_upset_by(:power_cut),
  }

  watts = @fridge.run(around)
  for _, edit left in @minutes_left { left -= 1 }
  @minutes_left.retain((_, left) => left > 0)

  Reading {
    power: (watts * 10.0).round().to_int_clamped(0, 50_000),
    cabinet: centidegrees(@fridge.cabinet()),
    room_error: centidegrees(@room - @setup.room.degrees),
    is_door_open: around.is_door_open,
  }
}

// A thermometer stops at the ends of its scale.
fn centidegrees(degrees: F64) -> reading.Centidegrees {
  (degrees * 100.0).round().to_int_clamped(-10_000, 10_000)
}
