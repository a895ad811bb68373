// The table of a test's exact intervals, under the criteria that it was judged by.
import extra/data_table
import ./criteria { Criteria }
import ./intervals { intervals_of, why_no_rows }
import ./trial { Trial }
import ./words

fn in_words(criteria: Criteria) -> Text {
  "{criteria.block_count} blocks of at least {criteria.block_hours} h and "
    + "{criteria.block_cycles.with_noun("cycle", "cycles")}, "
    + "power within {words.tenths(criteria.tolerance)}%, "
    + "temperature within {words.hundredths(criteria.drift)} °C, "
    + "and {criteria.recovery_hours} h of recovery"
}

pub view IntervalTable(trial: Trial) {
  live columns = [
    ("name", "Interval"),
    ("from", "From"),
    ("to", "Up to"),
    ("cycles", "Cycles"),
    ("watt_hours", "Energy"),
    ("watts", "Mean power"),
    ("degrees", "Cabinet"),
    ("role", "Use"),
  ].map(((field, label)) => data_table.column(field, label, sortable: false))
  live rows = intervals_of(trial)
  live table = data_table.table(@rows, row => row.name, @columns)

  <section class="panel intervals">
    <header>
      <h2>"Exact intervals"</h2>
      <span class="muted">
        "In hours and minutes since the test began. Each edge is a start of the compressor."
      </span>
    </header>
    <p class="criteria">
      if trial.is_running() { "Running" } else { "Ended" }
      " under these criteria: {in_words(trial.criteria)}."
    </p>
    <data_table.Table
      table={@table}
      label="Exact intervals"
      class="pin-first"
      cards={false}
      empty={why_no_rows(trial)}
    >
      view cell(row, field) {
        match field {
          "name" => <b>{row.name}</b>
          "from" => "{words.elapsed(row.from)}"
          "to" => "{words.elapsed(row.to)}"
          "cycles" => "{row.cycles}"
          "watt_hours" => "{row.watt_hours.to_fixed(2)} Wh"
          "watts" => "{row.watts.to_fixed(2)} W"
          "degrees" => "{row.degrees.to_fixed(2)} °C"
          else => <span class="status" class.success={row.is_used}>{row.role}</span>
        }
      }
    </data_table.Table>
    // A log can have more defrosts than fit on a page.
    if @rows.size > data_table.Query {}.page_size { <data_table.Footer table={@table}/> }
  </section>
}
