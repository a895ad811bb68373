import ./cycles { split }
import ./trace_helpers { Piece, hourly, spell, trace }

fn best_in(letters: Str, criteria: Criteria) -> List<Block> {
  readings = trace(letters, minutes: 30)
  best_set(readings, split(readings, criteria.recovery()), criteria)
}

fn hours(blocks: [Block]) -> List<(Int, Int)> {
  blocks.map(block => (block.stretch.from / 60, block.stretch.to / 60))
}

fn flat_block(power: Int, minutes: Size, cabinet: Int = 400) -> Block {
  stretch = Stretch {
    from: 0,
    to: minutes,
    measured_minutes: minutes,
    energy: power * minutes,
    cabinet_total: cabinet * minutes,
  }

  Block { stretch, cycle_count: 1 }
}

test "there's no set until its last cycle has ended" {
  expect best_in("..C.C.C.C.", hourly).is_empty()
  expect hours(best_in("..C.C.C.C.C", hourly)) == [(1, 3), (3, 5)]
}

test "a block meets both the hours and the count of cycles" {
  blocks = best_in("..C.C.C.C.C.C.C.C", Criteria { ..hourly, block_cycles: 3 })
  expect hours(blocks) == [(2, 5), (5, 8)]
  expect blocks.map(block => block.cycle_count) == [3, 3]
}

test "a set never reaches across a defrost or a disturbance" {
  letter = each("H", "D", "R", "X")
  expect best_in("..C.C.C.C{letter}C.C.C.C.C", hourly).is_empty()
  expect hours(best_in("..C.C.C.C{letter}C.C.C.C.C.C", hourly)) == [(6, 8), (8, 10)]
}

test "an older set that agrees is preferred to a newer one that doesn't" {
  expect hours(best_in("..C.C.C.C.C.c.c.C", hourly)) == [(2, 4), (4, 6)]
}

test "the newest set is shown while none agrees" {
  blocks = best_in("..C.C.C.c.c.C", hourly)
  expect hours(blocks) == [(2, 4), (4, 6)] and not agree(blocks, hourly)
}

test "blocks of different lengths agree at exactly the tolerance, and not beyond it" {
  expect agree([flat_block(1015, 130), flat_block(1000, 170)], hourly)
  expect not agree([flat_block(1016, 130), flat_block(1000, 170)], hourly)
  expect not agree([flat_block(1000, 130), flat_block(1016, 170)], hourly)
}

test "blocks don't agree while the cabinet is still cooling" {
  expect agree([flat_block(1000, 130, cabinet: 420), flat_block(1000, 170)], hourly)
  expect not agree([flat_block(1000, 130, cabinet: 421), flat_block(1000, 170)], hourly)
}

test "a slow slide fails, though each block is close to the next" {
  blocks = [1020, 1010, 1000].map(power => flat_block(power, 120))
  expect not agree(blocks, Criteria { ..hourly, block_count: 3 })
}

type Nudge = Int where 0 <= it <= 4000

test "the spreads that are shown are over their limits just when the blocks disagree" (
  nudges: List<(Nudge, Nudge, u8)>,
  criteria: Criteria,
) {
  blocks = nudges.map(((energy, warmth, longer)) => {
    minutes = 180 + Int(longer)
    flat = flat_block(400, minutes)
    stretch = Stretch {
      ..flat.stretch,
      energy: flat.stretch.energy + energy,
      cabinet_total: flat.stretch.cabinet_total + warmth,
    }

    Block { ..flat, stretch }
  })

  expect powers_agree(blocks, criteria) == (power_spread(blocks) <= criteria.tolerance * 10)
  expect temperatures_agree(blocks, criteria) == (temperature_spread(blocks) <= criteria.drift)
}

// This slow model is a second opinion on which set should be chosen, in case the claims are
// misworded. It works from the raw readings, and shares no code with the console.
fn model_edges(readings: [Reading], criteria: Criteria) -> List<Int> {
  var starts = List<Int>(), sets = List<List<Int>>()
  for minute in 1..readings.size {
    is_running = readings[minute - 1..minute + 1].map(it => 250 <= it.power < 2000)
    if is_running != [false, true] or readings[minute - 1].is_missing { continue }
    starts.push(minute)
    if model_set_ending_at(minute, starts, readings, criteria) is some(edges) { sets.push(edges) }
  }

  agreeing = sets.filter(edges => {
    parts = List.filled_by(edges.size - 1, i => readings[edges[i]..edges[i + 1]])
    means = parts.map(part => F64(part.sum(it => Int(it.power))) / F64(part.size))
    (means.max() else 0.0) / (means.min() else 1.0)
      <= 1.000000001 + F64(criteria.tolerance) / 1000.0
  })

  agreeing.last() else sets.last() else []
}

fn model_set_ending_at(
  end: Int,
  starts: [Int],
  readings: [Reading],
  criteria: Criteria,
) -> List<Int>? {
  var edges: List<Int> = [end]
  for _ in 0..criteria.block_count {
    to = edges[0]
    edges.insert(0, try starts.last_where(from => {
      to - from >= criteria.block_hours * 60
        and starts.count(it => from <= it < to) >= criteria.block_cycles
    }))
  }

  watched = readings[max(0, edges[0] - criteria.recovery_hours * 60)..end + 1]
  if watched.any(it => it.is_missing) { return none }
  if watched.any(it => it.is_door_open or it.power == 0 or it.power >= 2000) { none } else { edges }
}

type OneToThree = Int where 1 <= it <= 3

test "the set that's chosen is the one that a slow model chooses" (
  pieces: List<(Piece, OneToThree)>,
  block_hours: OneToThree,
  block_cycles: OneToThree,
  recovery_hours: OneToThree,
  tolerance: criteria.TenthsOfPercent,
  has_three: Bool,
) {
  block_count = if has_three { 3 } else { 2 }
  chosen = Criteria { block_count, block_hours, block_cycles, recovery_hours, tolerance }
  letters = pieces.map(((piece, count)) => spell([piece]).repeat(count)).join("")
  blocks = best_in(letters, chosen)
  edges = blocks.map(it => Int(it.stretch.from))
    + blocks[max(0, blocks.size - 1)..].map(it => Int(it.stretch.to))
  expect edges == model_edges(trace(letters, minutes: 30), chosen)
}
