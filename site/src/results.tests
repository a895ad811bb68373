import csv
import test_tabs { BrowserTab, becomes_true, css, wait }
import ./log_helpers { file_of, plain_log, plain_rows }
import ./page_helpers {
  open_log, paused_page, pick_chamber, pick_result, restart_chamber, skip_hours, text_of,
}

with test_tabs

fn column(tab: BrowserTab, number: Int) -> List<Text> {
  tab.texts(css(".results tbody td:nth-child({number})"))
}

fn percent_off(job: job.Job, minute: Int) -> F64 {
  ((job.trial.figure_at(minute)?.kwh else 0.0) - job.true_kwh) / job.true_kwh * 100.0
}

test "the table and its summary keep finished tests apart from one that was ended" {
  tab = paused_page()
  pick_chamber(tab, 2)
  tab.click("End the test now")
  jobs = session.opening_lab().jobs
  over = [jobs[7], jobs[1], jobs[0]]
  errors = over.map(it => percent_off(it, it.trial.minutes()))
  early = over[1..].map(it => percent_off(it, 720))

  expect column(tab, 1) == over.map(it => it.title())
  expect column(tab, 2) == ["Ended early", "Finished", "Finished"]
  expect column(tab, 3) == over.map(it => words.duration(it.trial.minutes()))
  expect column(tab, 4) == ["1.5%", "1.5%", "1.5%"]
  expect column(tab, 5) == over.map(it => (it.trial.figure()?.kwh else 0.0).to_fixed(1))
  expect column(tab, 6) == over.map(it => it.true_kwh.to_fixed(1))
  expect column(tab, 7) == errors.map(it => "{words.signed(it, 1)}%")
  expect column(tab, 8) == ["–", "+{early[0].to_fixed(1)}%", "+{early[1].to_fixed(1)}%"]

  minutes = jobs[0].trial.minutes() + jobs[1].trial.minutes()
  expect tab.texts(css(".stats dd")) == [
    "{((errors[1].abs() + errors[2].abs()) / 2.0).to_fixed(1)}%",
    "2 tests",
    "{(F64(minutes) / 120.0).to_fixed(1)} h",
    "in a chamber",
    "{((early[0] + early[1]) / 2.0).to_fixed(1)}%",
    "average error",
    "{errors[0].to_fixed(1)}%",
    "1 test",
  ]
}

test "a test that times out is shown as unfinished, and each result keeps its own tolerance" {
  set_time_limit(120s)
  tab = paused_page()
  tab.click("Criteria")
  tab.type("Power tolerance", "1")
  tab.type("Blocks that must agree", "5")
  tab.type("Shortest block", "8")
  tab.click("Apply")
  when_finished = tab.texts(css(".stats dd"))[..6].list()

  // A frame is two hours, and the chambers were loaded seven apart.
  tab.set_frame_rate(4)
  tab.click("8 h/s")
  tab.click("Run")
  expect becomes_true(20s, () => column(tab, 2).size > 2)
  tab.click("Pause")

  expect column(tab, 2) == ["Timed out", "Finished", "Finished"]
  expect column(tab, 3)[0] == "168 h" and column(tab, 4) == ["0.1%", "1.5%", "1.5%"]
  stats = tab.texts(css(".stats dd"))
  expect stats[..6] == when_finished and stats[7] == "1 test"
  expect column(tab, 7)[0] == "+{stats[6]}"
  expect text_of(tab, "dt.total") == "Reported, unfinished"
  expect text_of(tab, ".ending") == "Taken out after a week, without meeting every check."
}

test "a test that's ended before its first reading has no figure" {
  tab = paused_page()
  restart_chamber(tab)
  tab.click("End the test now")
  expect (column(tab, 3)[0], column(tab, 5)[0], column(tab, 7)[0]) == ("0 min", "–", "–")
  expect tab.texts(css(".stats dd"))[6..] == ["–", "1 test"]
}

test "picking a result brings back its trace and its intervals" {
  tab = paused_page()
  title = column(tab, 1)[1]
  pick_result(tab, title)
  expect text_of(tab, ".trace h2") == title and text_of(tab, "dd.total") == column(tab, 5)[1]
  expect tab.count(css(".block.used")) == 3 and tab.is_visible("The steady measurement")
}

test "logs are listed above fridges, the newest first, and each can be picked" {
  tab = paused_page()
  open_log(tab, plain_log(), name: "a.csv")
  open_log(tab, file_of(plain_rows()[..960]), name: "b.txt")
  pick_chamber(tab, 3)
  tab.click("End the test now")
  names = tab.texts(css(".results tbody button"))
  expect names == ["b.txt", "a.csv", "Fjord Eco #3", "Glacier Twin #2", "Pip 120 #1"]
  expect tab.texts(css(".stats dd"))[6..] == ["9.8%", "1 test"]
  tab.click("Download CSV")
  expect csv.rows(tab.downloads()[0].text(), ',')[1..].map(row => row[0]) == names.reversed()

  for (name, kwh, download) in [
    ("a.csv", "333.9", "a readings.csv"),
    ("b.txt", "303.7", "b.txt readings.csv"),
  ] {
    pick_result(tab, name)
    expect text_of(tab, "dd.total") == kwh
    tab.click("Download readings")
    expect tab.downloads().last()?.name == download
  }
}

test "results that tie keep the order of the line, and a third click undoes a sort" {
  tab = paused_page()
  open_log(tab, plain_log(), name: "a.csv")
  tab.click(css(".results th button", text: "Tolerance"))
  expect tab.texts(css(".results tbody button")) == ["Pip 120 #1", "Glacier Twin #2", "a.csv"]
  tab.click(css(".results th button", text: "Reported kWh"))
  expect tab.texts(css(".results tbody button")) == ["Pip 120 #1", "a.csv", "Glacier Twin #2"]
  for _ in 0..2 { tab.click(css(".results th button", text: "Reported kWh")) }
  expect tab.texts(css(".results tbody button")) == ["a.csv", "Glacier Twin #2", "Pip 120 #1"]
}

test "a phone can sort the results by their place in line" {
  tab = paused_page()
  tab.resize(390, 800)
  tab.type("Sort by", "Place in line, ascending")
  expect column(tab, 1) == ["Pip 120 #1", "Glacier Twin #2"]
}

test "a result is kept apart from the other fridges that have had its chamber" {
  tab = paused_page()
  pick_chamber(tab, 2)
  tab.click("End the test now")
  skip_hours(tab, 2)
  pick_chamber(tab, 2)
  restart_chamber(tab, room: "32 °C, tropical")

  pick_result(tab, "Sorbet 360 #8")
  expect text_of(tab, ".trace h2") == "Sorbet 360 #8"
  expect text_of(tab, ".trace header .setup") == "Chamber 2 · room 25 °C · thermostat 4 °C"
  tab.press("d")
  pick_chamber(tab, 2)
  expect tab.is_visible("Open the door") and tab.count(css(".controls [aria-pressed=true]")) == 0
}

test "the choice of rows per page stays when they all fit on one" {
  set_time_limit(180s)
  tab = paused_page()
  tab.set_frame_rate(4)
  tab.click("8 h/s")
  tab.click("Run")
  expect becomes_true(50s, () => tab.count(css(".results tbody tr")) == 25)
  wait(5s)
  tab.click("Pause")

  tab.type("Rows per page", "50")
  expect column(tab, 1).size > 25 and tab.is_visible("Rows per page")
  tab.type("Rows per page", "25")
  expect column(tab, 1).size == 25
}

test "the spreadsheet has each result with its intervals" {
  tab = paused_page()
  tab.click("Download CSV")
  rows = csv.rows(tab.downloads()[0].body.utf8_lossy(), ',')
  job = session.opening_lab().jobs[0]
  [a, b, c] = job.trial.assessment.blocks.map(it => it.stretch) else panic("it has three blocks")
  defrost = job.trial.assessment.counted_defrosts()[0].stretch
  lead_in = job.trial.assessment.counted_defrosts()[0].lead_in?.stretch else panic("it has one")
  expect rows.size == 3
  expect rows[1] == [
    job.title(),
    "25",
    "4",
    "Finished",
    "{job.trial.minutes()}",
    "1.5",
    column(tab, 5)[1],
    column(tab, 6)[1],
    "{a.from} to {a.to}; {a.to} to {b.to}; {b.to} to {c.to}",
    "{defrost.from} to {defrost.to}",
    "{lead_in.from} to {defrost.from}",
    "3",
    "3",
    "2",
    "0.20",
    "3",
    "36",
    "0",
  ]
}
