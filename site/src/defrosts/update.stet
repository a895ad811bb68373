// Keeps the defrosts up to date as each cycle ends, without searching the whole trace again.
part of defrosts

// Brings the defrosts up to date, now that the last reading has closed the last cycle.
pub fn add_a_cycle(
  edit found: List<Defrost>,
  was_steady: ProofOnly<Stretch?>,
  readings: [Reading],
  cycles: [Cycle],
  steady: Stretch?,
  criteria: Criteria,
) {
  spec earlier = readings[..readings.size - 1]
  proved require are_cycles_of(readings, cycles, criteria.recovery())
  proved require cycles.last()?.to == readings.size - 1
  proved require are_defrosts_of(earlier, cycles[..cycles.size - 1], found, was_steady, criteria)
  claim are_defrosts_of(readings, cycles, found, steady, criteria)

  newest = cycles[cycles.size - 1]
  added = measure(readings, newest.from, newest.to)
  had_recovered = has_recovered(readings, newest.from, criteria.recovery())
  spec were = found
  for at in 0..found.size {
    invariant every i in 0..found.size { found[i].stretch.from == were[i].stretch.from }
    invariant every i in at..found.size { found[i] == were[i] }
    invariant every i in 0..at { is_defrost_of(readings, found[i], steady, criteria) }

    proof carries_over(readings, newest, found[at], was_steady, criteria)
    (stretch, standing) = (found[at].stretch, found[at].standing)
    if had_recovered or stretch.to < newest.from {
      // Its recovery was over already, so only the steady power can have changed.
      if standing.depends_on_the_steady_power() {
        found[at].standing = standing_if_whole(stretch, found[at].lead_in, steady, criteria)
      }

      proof is_settled_by_the_level(readings, were[at], found[at], steady, criteria)
    } else if standing == :spoiled {
      // Thousands of these can be under way at once, if the heater never stays off for long.
      found[at].stretch = stretch.joined(added)
      proof stays_spoiled(readings, newest, were[at], found[at], steady, criteria)
    } else {
      proof has_its_cycle(readings, cycles, stretch, criteria)
      index = cycles.find_where(cycle => cycle.from == stretch.from)
        else panic("a defrost begins with a cycle")
      found[at] = defrost_in(readings, cycles, index, steady, criteria)
    }
  }

  prove every it in were { it.stretch.from < newest.from }

  prove are_defrosts_of(readings, cycles[..cycles.size - 1], found, steady, criteria)
  if has_heater(readings, newest.from, newest.to) {
    found.push(defrost_in(readings, cycles, cycles.size - 1, steady, criteria))
  }
}
