import test_tabs { BrowserTab, css }
import ./log_helpers { file_of }
import ./page_helpers {
  choose_criteria, mean_watts, open_log, paused_page, pick_chamber, pick_result, skip_hours,
  text_of,
}
import ./session

with test_tabs

fn bold_parts(tab: BrowserTab) -> List<Text> { tab.texts(css(".readout b")) }

test "an early stop reports the meter's average, and both lines are drawn through its error" {
  tab = paused_page()
  job = session.opening_lab().jobs[2]
  tab.type("What if it had stopped at", "480")
  kwh = mean_watts(job.trial.readings[..480]) * 8.76
  error = (kwh - job.true_kwh) / job.true_kwh * 100.0
  expect bold_parts(tab) == ["8:00", "{kwh.to_fixed(1)} kWh", "{error.to_fixed(1)}% too high"]
  expect text_of(tab, ".readout .muted").starts_with("There were no blocks yet")

  points = tab.attribute(css(each("polyline.reported", "polyline.meter")), "points") else ""
  expect points.contains(" 480,-{error_height(error).to_fixed(1)} ")
}

test "a stop in the future is the present, where the two lines have parted" {
  tab = paused_page()
  job = session.opening_lab().jobs[2]
  tab.type("What if it had stopped at", "2690")
  expect bold_parts(tab)[..2] == ["43:00", "{text_of(tab, "dd.total")} kWh"]
  expect bold_parts(tab)[2].ends_with("too low")

  steady = job.trial.assessment.steady else panic("it has blocks")
  for (line, from, to) in [("reported", steady.from, steady.to), ("meter", 0, 2580)] {
    error = (mean_watts(job.trial.readings[from..to]) * 8.76 / job.true_kwh - 1.0) * 100.0
    points = tab.attribute(css("polyline.{line}"), "points") else ""
    expect points.ends_with(" 2580,-{error_height(error).to_fixed(1)} ")
  }
}

test "the readout says what the figure rested on at each stage of a finished test" {
  tab = paused_page()
  job = session.opening_lab().jobs[1]
  pick_result(tab, job.title())
  bases = List.filled_by(job.trial.minutes() + 1, minute => job.trial.figure_at(minute)?.basis)
  for (basis, wording) in [
    (Basis.unsettled_blocks, "The blocks didn’t agree yet."),
    (Basis.no_defrost, "The blocks agreed, but no defrost had been costed."),
    (Basis.complete, "The blocks agreed, and a defrost had been costed."),
  ] {
    minute = bases.find(basis) else panic("it passed through every stage")
    tab.type("What if it had stopped at", "{minute}")
    expect text_of(tab, ".readout .muted") == wording
  }
}

test "pointing at the chart asks about the minute under the pointer" {
  tab = paused_page()
  tab.resize(1400, 900)
  expect bold_parts(tab)[0] == "12:00"
  tab.click("Last 12 h")
  expect bold_parts(tab)[0] == "31:00" and tab.value("What if it had stopped at") == "1860"
  tab.click("Whole test")
  expect bold_parts(tab)[0] == "12:00" and tab.value("What if it had stopped at") == "720"
  tab.click("Last 12 h")
  lanes = tab.bounding_box(css(".lanes"))
  tab.point_at(css(".lanes"), lanes.width / 4.0, 50.0)
  expect bold_parts(tab)[0] == "34:00"
}

test "a test that's younger than the usual stop is asked about as it stands" {
  tab = paused_page()
  pick_chamber(tab, 2)
  expect bold_parts(tab)[0] == "6:34"
  tab.type("What if it had stopped at", "0")
  expect tab.is_visible("Stopping before the first reading leaves nothing to report.")
}

test "a change of criteria is marked at its minute, on the tests that were running" {
  tab = paused_page()
  tab.resize(1400, 900)
  pick_chamber(tab, 4)
  choose_criteria(tab, "Fussy")
  skip_hours(tab, 2)
  expect tab.texts(css(".change")) == ["Criteria changed at 36:00"]

  // The chart shows 39 hours.
  lane = tab.bounding_box(css(".errors"))
  mark = tab.bounding_box(css(".change-mark"))
  expect ((mark.x - lane.x) / lane.width * 39.0 * 60.0 - 2160.0).abs() < 1.0
  expect mark.overlaps(lane) and mark.overlaps(tab.bounding_box(css(".change b")))

  pick_result(tab, "Pip 120 #1")
  expect tab.count(css(".change, .change-mark")) == 0
}

test "each change has its own mark, until the chart has moved past it" {
  tab = paused_page()
  pick_chamber(tab, 2)
  for preset in ["Fussy", "Fussy", "Usual"] {
    choose_criteria(tab, preset)
    skip_hours(tab, 5)
  }

  expect tab.texts(css(".change")) == ["Criteria changed at 6:34", "Criteria changed at 16:34"]
  tab.click("Last 12 h")
  expect tab.texts(css(".change")) == ["Criteria changed at 16:34"]
  expect tab.count(css(".change-mark")) == 1
}

test "a log with one late reading of no power has nothing to compare" {
  tab = paused_page()
  open_log(tab, file_of(["900,0,4,25,0"]))
  expect tab.is_visible("Stopping before the first reading leaves nothing to report.")
  tab.type("What if it had stopped at", "901")
  expect text_of(tab, ".readout").starts_with("Stopping at 15:01 reports 0.0 kWh a year. ")
  expect tab.texts(css(".upset b")) == ["Power cut", "No data"]
}
