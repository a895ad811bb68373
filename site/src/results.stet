// The tests that are over, and how close they came to the truth.
import browser
import fields
import icons { Icon }
import extra/data_table
import ./bench
import ./job { early_stop }
import ./reports { Report, Tallies }
import ./session
import ./verdict { ErrorBadge }
import ./words

// The table can only sort by a field, so each report is given its place in the list.
data Row { place: Int, report: Report }

Row is fields.Fields

fn numbered(listed: [Report]) -> List<Row> {
  List.filled_by(listed.size, place => Row { place, report: listed[place] })
}

fn review(report: Report) {
  session.select(report.pick)
  bench.bring_into_view()
}

fn download() {
  Files.download(File([reports.as_csv(session.current)], "fridge-results.csv"))
}

pub view Results() {
  live listed = reports.of(session.current)
  live rows = numbered(@listed)
  live columns = [
    data_table.column("place", "Place in line", hidden: true),
    data_table.column("report.fridge", "Fridge"),
    data_table.column("report.outcome", "Outcome"),
    data_table.column("report.minutes", "Took"),
    data_table.column("report.tolerance", "Tolerance"),
    data_table.column("report.kwh", "Reported kWh"),
    data_table.column("report.true_kwh", "True kWh"),
    data_table.column("report.error", "Error"),
    data_table.column("report.early_error", "Error at {words.duration(early_stop)}"),
  ]
  live table = data_table.table(@rows, row => "{row.report.pick}", @columns, default_sort: "-place")

  <section class="panel results">
    <header>
      <h2>"Results"</h2>
      <span class="muted">"Pick one to see its trace and its intervals."</span>
      <button class="small end" disabled={@rows.is_empty()} on.click={download()}>
        <Icon name={icons.download}/>
        "Download CSV"
      </button>
    </header>
    <Summary listed={@listed}/>
    <data_table.Table table={@table} label="Results" empty="No test is over yet.">
      view cell(row, field) { <Cell report={row.report} field={field}/> }
    </data_table.Table>
    if not @rows.is_empty() { <data_table.Footer table={@table}/> }
  </section>
}

view Cell(report: Report, field: Str) {
  match field {
    "report.fridge" => {
      <button class="link" class.file-name={report.is_log()} on.click={review(report)}>
        {report.fridge}
      </button>
      if report.is_log() { " " <span class="badge">"Log"</span> }
    }
    "report.outcome" => <span class="status {report.outcome.tone}">{report.outcome.label}</span>
    "report.minutes" => "{words.duration(report.minutes)}"
    "report.tolerance" => "{words.tenths(report.tolerance)}%"
    "report.kwh" => "{one_place(report.kwh, "")}"
    "report.true_kwh" => "{one_place(report.true_kwh, "")}"
    "report.error" => if report.error is some(error) { <ErrorBadge percent={error}/> } else { "–" }
    else => if report.early_error is some(error) { "{words.signed(error, 1)}%" } else { "–" }
  }
}

fn one_place(number: F64?, unit: Str) -> Text { number.map(it => it.to_fixed(1) + unit) else "–" }

view Summary(listed: [Report]) {
  Tallies { finished, unfinished } = reports.tallies(listed)

  <dl class="stats">
    <div>
      <dt>"Average error when finished"</dt>
      <dd>{one_place(finished.error, "%")}</dd>
      <dd>{finished.count.with_noun("test", "tests")}</dd>
    </div>
    <div>
      <dt>"Average time to finish"</dt>
      <dd>{one_place(finished.hours, " h")}</dd>
      <dd>"in a chamber"</dd>
    </div>
    <div>
      <dt>"Had those stopped at {words.duration(early_stop)}"</dt>
      <dd>{one_place(finished.early_error, "%")}</dd>
      <dd>"average error"</dd>
    </div>
    <div>
      <dt>"Average error when unfinished"</dt>
      <dd>{one_place(unfinished.error, "%")}</dd>
      <dd>{unfinished.count.with_noun("test", "tests")}</dd>
    </div>
  </dl>
}
