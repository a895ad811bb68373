// A simulated fridge, a minute at a time. Its air cools quickly, but its shelves and walls give up
// their heat for hours, which is why it takes so long to settle.
import random
import ./models { Setup, Unit }

const standby_watts = 1.8

// The compressor runs from this far above the thermostat's setting to this far below it.
const swing = 1.0
const warm_food_degrees = 30.0
const drip_minutes = 4
const wander_minutes = 240.0

// The share of the heater's energy that ends up in the cabinet, and not down the drain.
const heater_spill = 0.4

pub type Phase =
  | resting
  | cooling(minutes_run: Int)
  | heating(minutes_left: Int)
  | dripping(minutes_left: Int)

pub data Surroundings {
  room: F64,
  thermostat: F64,
  is_door_open: Bool = false,
  has_mains: Bool = true,
}

pub type Fridge {
  pub readonly unit: Unit,
  pub readonly phase: Phase = :resting,
  // It's 1 after an average interval between defrosts.
  pub readonly frost: F64 = 0.0,
  air: F64,
  shelves: F64,
  wander: F64 = 0.0,
  minutes_to_defrost: F64 = 0.0,
  // Without this, the fridge has exactly average luck.
  luck: random.Rng?,
}
  claim every method { identical(@unit, old @unit) }

// It arrives as warm as the room.
pub fn Fridge.new(unit: Unit, room: F64, has_luck: Bool = true) -> Fridge {
  luck: random.Rng? = if has_luck { random.new(unit.seed) } else { none }
  var fridge = Fridge { unit, air: room, shelves: room, luck }
  fridge.plan_defrost()
  fridge
}

// What a thermometer on the middle shelf reads.
pub fn Fridge.cabinet(self) -> F64 { 0.4 * @air + 0.6 * @shelves }

pub fn Fridge.add_warm_food(edit self) { @shelves += 0.3 * (warm_food_degrees - @shelves) }

// Runs for a minute, and returns the mean power that it drew, in watts.
pub fn Fridge.run(edit self, around: Surroundings) -> F64 {
  @exchange_heat(around)
  if not around.has_mains {
    @phase = :resting
    return 0.0
  }

  @minutes_to_defrost -= 1.0
  @frost += (if around.is_door_open { 20.0 } else { 1.0 }) / (@unit.model.defrost_hours * 60.0)
  if @phase == :resting and @air >= around.thermostat + swing { @wake() }

  standby_watts + match @phase {
    :resting => 0.0
    :cooling(minutes_run) => @cool(around, minutes_run)
    :heating(minutes_left) => @heat(minutes_left)
    :dripping(minutes_left) => @drip(minutes_left)
  }
}

fn Fridge.exchange_heat(edit self, around: Surroundings) {
  model = @unit.model
  @wander += @chance() * model.unrest * (6.0 / wander_minutes).sqrt() - @wander / wander_minutes
  leak = @unit.leak * (1.0 + @wander) * if around.is_door_open { 9.0 } else { 1.0 }
  gap = @shelves - @air
  @air += (leak * (around.room - @air) + 2.2 * model.leak * gap) / model.air
  @shelves -= gap / model.lag
}

// A defrost that's due takes the place of the compressor's next start.
fn Fridge.wake(edit self) {
  if @minutes_to_defrost > 0.0 {
    @phase = :cooling(0)
  } else {
    @phase = :heating((16.0 + 5.0 * @frost).round().to_int_clamped(1, 45))
    @plan_defrost()
  }
}

fn Fridge.cool(edit self, around: Surroundings, minutes_run: Int) -> F64 {
  model = @unit.model
  (warmth, heat_wave) = (@air - 4.0, around.room - 25.0)
  full_drop = model.cooling * (1.0 + 0.025 * warmth - 0.008 * heat_wave) / model.air

  // The compressor stops partway through its last minute.
  share = ((@air - (around.thermostat - swing)) / full_drop).clamp(0.0, 1.0)
  @air -= share * full_drop
  @phase = if share < 1.0 { :resting } else { :cooling(minutes_run + 1) }

  surge = 0.14 / F64(minutes_run + 1)
  share * model.draw * (1.0 + 0.007 * (warmth + heat_wave) + surge + 0.008 * @chance())
}

fn Fridge.heat(edit self, minutes_left: Int) -> F64 {
  @air += heater_spill * @unit.model.heater / @unit.model.air
  @frost -= @frost / F64(minutes_left)
  @phase = if minutes_left > 1 { :heating(minutes_left - 1) } else { :dripping(drip_minutes) }
  @unit.model.heater * (1.0 + 0.008 * @chance())
}

fn Fridge.drip(edit self, minutes_left: Int) -> F64 {
  @phase = if minutes_left > 1 { :dripping(minutes_left - 1) } else { :resting }
  0.0
}

fn Fridge.plan_defrost(edit self) {
  @minutes_to_defrost = @unit.model.defrost_hours * 60.0 * (1.0 + 0.45 * @chance())
}

// A number from -1 to 1.
fn Fridge.chance(edit self) -> F64 {
  if edit @luck is some(rng) { 2.0 * rng.float() - 1.0 } else { 0.0 }
}

// The mean power that this unit draws in the long run, which a real lab never gets to know. It
// comes from an undisturbed twin with average luck, which is given two defrosts to settle and is
// then metered from one defrost to a later one.
pub fn true_watts(unit: Unit, setup: Setup) -> F64 {
  around = Surroundings { room: setup.room.degrees, thermostat: setup.thermostat.degrees }
  var twin = Fridge(unit, around.room, has_luck: false)
  var defrosts = 0, energy = 0.0, minutes = 0.0
  while defrosts < 8 {
    watts = twin.run(around)
    if defrosts >= 2 {
      energy += watts
      minutes += 1.0
    }

    if twin.phase == :dripping(1) { defrosts += 1 }
  }

  energy / minutes
}
