// Lemmas about a minute's averages, and about rows that are written several times over.
part of log_minute

proof fn averages_within(rows: [Row], cell: fn(Row) -> Int?, f: fn(Measurement) -> Int, mean: Int) {
  require every row in rows {
    if row.measurement() is some(it) { cell(row) == f(it) }
  }

  require is_average(mean, measurements(rows).sum(f), measurements(rows).size)
  claim lowest(rows, cell) is some(low)
    and highest(rows, cell) is some(high)
    and low <= mean <= high

  sum_bounds(measurements(rows), f, lowest(rows, cell) else 0, highest(rows, cell) else 0)
}

spec fn is_scaled(more: [Row], rows: [Row], times: Int, f: fn(Measurement) -> Int) -> Bool {
  measurements(more).size == times * measurements(rows).size
    and measurements(more).sum(f) == times * measurements(rows).sum(f)
}

proof fn copies_multiply_totals(row: Row, times: Size, f: fn(Measurement) -> Int) {
  claim is_scaled([row].repeat(times), [row], times, f)

  if times > 0 { copies_multiply_totals(row, times - 1, f) }
}

proof fn repeats_multiply_totals(rows: [Row], times: Size, f: fn(Measurement) -> Int) {
  claim is_scaled(repeated(rows, times), rows, times, f)

  if rows.last() is some(last) {
    earlier = rows[..rows.size - 1]
    repeats_multiply_totals(earlier, times, f)
    copies_multiply_totals(last, times, f)
    prove measurements(rows) == measurements(earlier) + measurements([last])
    prove measurements(repeated(rows, times))
      == measurements(repeated(earlier, times)) + measurements([last].repeat(times))
  }
}

proof fn repeats_keep_the_rows(rows: [Row], times: Size) {
  require times >= 1
  claim every row in rows { repeated(rows, times).has(row) }
  claim every row in repeated(rows, times) { rows.has(row) }
}

proof fn has_the_same_ends(rows: [Row], copies: [Row], cell: fn(Row) -> Int?) {
  require (every row in rows { copies.has(row) }) and every row in copies { rows.has(row) }
  claim lowest(copies, cell) == lowest(rows, cell) and highest(copies, cell) == highest(rows, cell)
}

proof fn has_one_average(total: Int, count: Int, times: Int) {
  require count >= 0 and times >= 1
  claim every a: Int {
    every b: Int {
      if is_average(a, total, count) and is_average(b, times * total, times * count) { a == b }
    }
  }
}

proof fn repeats_keep_the_average(rows: [Row], times: Size, f: fn(Measurement) -> Int) {
  require times >= 1

  spec once = measurements(rows)
  spec again = measurements(repeated(rows, times))
  claim every a: Int {
    every b: Int {
      if is_average(a, once.sum(f), once.size) and is_average(b, again.sum(f), again.size) {
        a == b
      }
    }
  }

  repeats_multiply_totals(rows, times, f)
  has_one_average(once.sum(f), once.size, times)
}
