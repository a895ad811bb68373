// The tests that are over, and how close they came to the truth.
import browser
import icons { Icon }
import extra/data_table
import ./bench
import ./job { early_stop }
import ./reports { Report, Tallies }
import ./session
import ./verdict { ErrorBadge }
import ./words

fn review(row: Report) {
  session.select(
    if row.is_log { :log(row.place - session.current.units.size) } else { :job(row.place) }
  )
  bench.bring_into_view()
}

fn download() {
  Files.download(File([reports.as_csv(session.current)], "fridge-results.csv"))
}

pub view Results() {
  live rows = reports.of(session.current)
  live columns = [
    data_table.column("place", "Place in line", hidden: true),
    data_table.column("fridge", "Fridge"),
    data_table.column("outcome", "Outcome"),
    data_table.column("minutes", "Took"),
    data_table.column("tolerance", "Tolerance"),
    data_table.column("kwh", "Reported kWh"),
    data_table.column("true_kwh", "True kWh"),
    data_table.column("error", "Error"),
    data_table.column("early_error", "Error at {words.duration(early_stop)}"),
  ]
  live table = data_table.table(@rows, row => "{row.place}", @columns, default_sort: "-place")

  <section class="panel results">
    <header>
      <h2>"Results"</h2>
      <span class="muted">"Pick one to see its trace and its intervals."</span>
      <button class="small end" disabled={@rows.is_empty()} on.click={download()}>
        <Icon name={icons.download}/>
        "Download CSV"
      </button>
    </header>
    <Summary rows={@rows}/>
    <data_table.Table table={@table} label="Results" empty="No test is over yet.">
      view cell(row, field) { <Cell row={row} field={field}/> }
    </data_table.Table>
    if not @rows.is_empty() { <data_table.Footer table={@table}/> }
  </section>
}

view Cell(row: Report, field: Str) {
  match field {
    "fridge" => {
      <button class="link" class.file-name={row.is_log} on.click={review(row)}>{row.fridge}</button>
      if row.is_log { " " <span class="badge">"Log"</span> }
    }
    "outcome" => <span class="status {row.outcome.tone}">{row.outcome.label}</span>
    "minutes" => "{words.duration(row.minutes)}"
    "tolerance" => "{words.tenths(row.tolerance)}%"
    "kwh" => "{one_place(row.kwh, "")}"
    "true_kwh" => "{one_place(row.true_kwh, "")}"
    "error" => if row.error is some(error) { <ErrorBadge percent={error}/> } else { "–" }
    else => if row.early_error is some(error) { "{words.signed(error, 1)}%" } else { "–" }
  }
}

fn one_place(number: F64?, unit: Str) -> Text { number.map(it => it.to_fixed(1) + unit) else "–" }

view Summary(rows: [Report]) {
  Tallies { finished, unfinished } = reports.tallies(rows)

  <dl class="stats">
    <div>
      <dt>"Average error when finished"</dt>
      <dd>{one_place(finished.error, "%")}</dd>
      <dd>{finished.count.with_noun("test", "tests")}</dd>
    </div>
    <div>
      <dt>"Average time to finish"</dt>
      <dd>{one_place(finished.hours, " h")}</dd>
      <dd>"in a chamber"</dd>
    </div>
    <div>
      <dt>"Had those stopped at {words.duration(early_stop)}"</dt>
      <dd>{one_place(finished.early_error, "%")}</dd>
      <dd>"average error"</dd>
    </div>
    <div>
      <dt>"Average error when unfinished"</dt>
      <dd>{one_place(unfinished.error, "%")}</dd>
      <dd>{unfinished.count.with_noun("test", "tests")}</dd>
    </div>
  </dl>
}
