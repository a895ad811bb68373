// The rule for whether a defrost shows what a defrost really costs. The code that applies it is in
// this module's parts.
import ./blocks { Block, block_before, is_block_of }
import ./criteria { Criteria }
import ./cycles {
  Cycle, are_cycles_of, count_before, has_recovered, is_calm_between, is_cycle_of,
  is_heated_between, is_start, is_undisturbed_between, minutes_to_last_start,
}
import ./frost { follows_a_gap, follows_an_upsets_frost, frost_before }
import ./reading { Reading }
import ./standing { Standing }
import ./stretch { Stretch, is_stretch_of, measure }

part defrosts/search, defrosts/update, defrosts/under_way, proofs/defrosts

// Its stretch is the cycle in which the heater ran, and the cycles that the recovery took. Its
// lead-in is the block that ends where it begins, which is compared with the steady power.
pub data Defrost { stretch: Stretch, lead_in: Block?, standing: Standing }

// The energy that it took beyond what steady running would have, in watt-hours.
pub fn Defrost.cost(self, steady: Stretch) -> F64 {
  @stretch.watt_hours() - steady.watts() * F64(@stretch.measured_minutes) / 60.0
}

// The stretch is whole cycles. The heater ran in the first, and the fridge hadn't recovered by the
// start of any of the others.
spec fn begins_with_a_defrost(readings: [Reading], stretch: Stretch, criteria: Criteria) -> Bool {
  (from, to) = (stretch.from, stretch.to)
  is_start(readings, from)
    and is_start(readings, to)
    and is_stretch_of(readings, stretch)
    and is_heated_between(readings, from, to)
    and every minute in from + 1..to {
      if is_start(readings, minute) {
        is_heated_between(readings, from, minute)
          and not is_calm_between(readings, max(0, minute - criteria.recovery_hours * 60), minute)
      }
    }
}

// By the end of the stretch, the heater has been off for the recovery time.
spec fn ends_recovered(readings: [Reading], stretch: Stretch, criteria: Criteria) -> Bool {
  is_calm_between(readings, max(0, stretch.to - criteria.recovery_hours * 60), stretch.to)
}

// The stretch goes on until the fridge has recovered, or else as far as the cycles go.
spec fn is_followed_through(readings: [Reading], stretch: Stretch, criteria: Criteria) -> Bool {
  ends_recovered(readings, stretch, criteria)
    or every minute in stretch.to + 1..readings.size { not is_start(readings, minute) }
}

// The stretch has no second defrost and no disturbance, even in the minute that closes it.
spec fn is_left_alone(readings: [Reading], stretch: Stretch) -> Bool {
  (from, to) = (stretch.from, stretch.to)
  is_undisturbed_between(readings, from, to + 1) and every minute in from + 1..to {
    if is_start(readings, minute) { not is_heated_between(readings, minute, to) }
  }
}

spec fn is_whole_defrost(readings: [Reading], stretch: Stretch, criteria: Criteria) -> Bool {
  is_left_alone(readings, stretch) and ends_recovered(readings, stretch, criteria)
}

spec fn are_within_twice_the_tolerance(a: Stretch, b: Stretch, criteria: Criteria) -> Bool {
  limit = 1000 + 2 * criteria.tolerance
  a.energy * b.measured_minutes * 1000 <= b.energy * a.measured_minutes * limit
    and b.energy * a.measured_minutes * 1000 <= a.energy * b.measured_minutes * limit
}

// It's the one block that ends at this minute, or none if there's no such block.
spec fn is_lead_in(readings: [Reading], lead_in: Block?, minute: Int, criteria: Criteria) -> Bool {
  (if lead_in is some(it) {
    is_block_of(readings, it, criteria) and it.stretch.to == minute
  })
    and every block: Block {
      if is_block_of(readings, block, criteria) and block.stretch.to == minute { lead_in == block }
    }
}

// A block ends at this minute, and its mean power is close to the steady measurement's.
spec fn was_steady_at(
  readings: [Reading],
  minute: Int,
  steady: Stretch?,
  criteria: Criteria,
) -> Bool {
  steady is some(level) and any lead_in: Block {
    is_block_of(readings, lead_in, criteria)
      and lead_in.stretch.to == minute
      and are_within_twice_the_tolerance(lead_in.stretch, level, criteria)
  }
}

// It took more energy than the steady power would have in as many minutes.
spec fn has_a_cost(stretch: Stretch, steady: Stretch?) -> Bool {
  steady is some(level)
    and stretch.energy * level.measured_minutes > level.energy * stretch.measured_minutes
}

// A defrost counts if it's whole, can't be clearing an upset's frost, followed steady running and
// cost something, and never otherwise. If it doesn't count, the reason that's given is true.
pub spec fn is_defrost_of(
  readings: [Reading],
  defrost: Defrost,
  steady: Stretch?,
  criteria: Criteria,
) -> Bool {
  begins_with_a_defrost(readings, defrost.stretch, criteria)
    and is_followed_through(readings, defrost.stretch, criteria)
    and is_lead_in(readings, defrost.lead_in, defrost.stretch.from, criteria)
    and (defrost.standing == :counted)
      == (is_whole_defrost(readings, defrost.stretch, criteria)
        and not follows_an_upsets_frost(readings, defrost.stretch.from)
        and not follows_a_gap(readings, defrost.stretch.from)
        and was_steady_at(readings, defrost.stretch.from, steady, criteria)
        and has_a_cost(defrost.stretch, steady))
    and has_a_true_reason(readings, defrost, steady, criteria)
    and has_the_first_reason(readings, defrost, criteria)
}

spec fn has_a_true_reason(
  readings: [Reading],
  defrost: Defrost,
  steady: Stretch?,
  criteria: Criteria,
) -> Bool {
  match defrost.standing {
    :recovering => not ends_recovered(readings, defrost.stretch, criteria)
    :spoiled => not is_left_alone(readings, defrost.stretch)
    :frosted => follows_an_upsets_frost(readings, defrost.stretch.from)
    :after_gap => follows_a_gap(readings, defrost.stretch.from)
    :uncompared => steady is none
    :unsettled =>
      steady is not none and not was_steady_at(readings, defrost.stretch.from, steady, criteria)
    // This reason comes after all the others.
    :costless => was_steady_at(readings, defrost.stretch.from, steady, criteria)
      and not has_a_cost(defrost.stretch, steady)
    :counted => true
  }
}

// The reasons that hold whatever the steady power is, in the order that they're given.
spec fn first_reason(readings: [Reading], stretch: Stretch, criteria: Criteria) -> Standing? {
  if not is_left_alone(readings, stretch) { return :spoiled }
  if follows_an_upsets_frost(readings, stretch.from) { return :frosted }
  if follows_a_gap(readings, stretch.from) { return :after_gap }
  if not ends_recovered(readings, stretch, criteria) { return :recovering }
  none
}

spec fn has_the_first_reason(readings: [Reading], defrost: Defrost, criteria: Criteria) -> Bool {
  match first_reason(readings, defrost.stretch, criteria) {
    some(reason) => defrost.standing == reason
    none => defrost.standing.depends_on_the_steady_power()
  }
}

// There's just one for each cycle in which the heater ran.
pub spec fn are_defrosts_of(
  readings: [Reading],
  cycles: [Cycle],
  found: [Defrost],
  steady: Stretch?,
  criteria: Criteria,
) -> Bool {
  (every defrost in found { is_defrost_of(readings, defrost, steady, criteria) })
    and (every i in 1..found.size { found[i - 1].stretch.from < found[i].stretch.from })
    and every cycle in cycles {
      if is_heated_between(readings, cycle.from, cycle.to) {
        any defrost in found { defrost.stretch.from == cycle.from }
      }
    }
}
