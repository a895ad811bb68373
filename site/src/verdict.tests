import test_tabs { BrowserTab, css }
import ./page_helpers {
  click_hourly, defrost_check, interval_in, mean_watts, paused_page, pick_chamber, restarted_cool,
  skip_hours, text_of, watt_hours,
}
import ./session

with test_tabs

test "a finished figure can be worked out again from the intervals that are shown" {
  tab = paused_page()
  pick_chamber(tab, 5)
  expect text_of(tab, ".verdict header .badge") == "Costing a defrost"
  expect tab.count(css(".checks .met")) == 3
  skip_hours(tab, 5)
  expect text_of(tab, ".verdict header .badge") == "Finished"
  expect tab.count(css(".checks .met")) == 4

  var lab = session.opening_lab()
  lab.advance(5 * 60)
  (readings, truth) = (lab.jobs[4].trial.readings, lab.jobs[4].true_kwh)
  details = tab.texts(css(".checks small"))
  (steady_from, steady_to) = interval_in(details[0])
  (from, to) = interval_in(details[3])
  watts = mean_watts(readings[steady_from..steady_to])
  cost = watt_hours(readings[from..to]) - watts * F64(to - from) / 60.0

  // A year has 8,760 hours, and a Duchess defrosts every 32.
  (steady, defrosts) = (watts * 8.76, cost * 8.76 / 32.0)
  error = (steady + defrosts - truth) / truth * 100.0
  expect tab.texts(css(".sum dd"))
    == [steady, defrosts, steady + defrosts, truth].map(kwh => kwh.to_fixed(1))
      + ["{words.signed(error, 1)}%"]
  expect tab.texts(css(".sum small"))[..2]
    == ["{watts.to_fixed(2)} W all year", "{cost.to_fixed(1)} Wh every 32 h"]
}

test "before there are blocks, the figure is the meter's average" {
  tab = paused_page()
  pick_chamber(tab, 2)
  kwh = mean_watts(session.opening_lab().jobs[7].trial.readings) * 8.76
  expect text_of(tab, "dd.total") == kwh.to_fixed(1) and tab.count(css(".checks .met")) == 0
  expect text_of(tab, "dt.total") == "If stopped now" and tab.count(css(".error.danger")) == 1
}

test "use isn't called steady while the blocks disagree" {
  tab = paused_page()
  pick_chamber(tab, 1)
  expect tab.texts(css(".sum dt"))[0].starts_with("Unsettled use")
  pick_chamber(tab, 3)
  expect tab.texts(css(".sum dt"))[0].starts_with("Steady use")
  expect tab.texts(css(".sum dd"))[1] == "left out"
}

fn badge_and_defrost_check(tab: BrowserTab) -> (Text, Text) {
  (text_of(tab, ".verdict header .badge"), defrost_check(tab))
}

test "a defrost that's left alone is being costed until the test finishes" {
  tab = paused_page()
  pick_chamber(tab, 5)
  skip_hours(tab, 2)
  expect badge_and_defrost_check(tab)
    == ("Costing a defrost", "The latest one’s recovery isn’t over")
  skip_hours(tab, 2)
  expect text_of(tab, ".ending").contains("32 h 28 min") and text_of(tab, "dd.total") == "483.1"
}

test "a defrost isn't being costed once the door has been opened on it" {
  tab = paused_page()
  pick_chamber(tab, 5)
  tab.click("Open the door")
  for _ in 0..2 {
    skip_hours(tab, 1)
    expect badge_and_defrost_check(tab) == ("Steady, needs a defrost", "The last one was disturbed")
  }
}

test "a defrost that clears an upset's frost is never being costed" {
  set_time_limit(120s)
  tab = restarted_cool(2)
  click_hourly(tab, ["Open the door", "Open the door"])
  skip_hours(tab, 28)

  // By 30:00 its heater has run, and at 31:00 it's recovering.
  for _ in 0..2 {
    expect badge_and_defrost_check(tab)
      == ("Steady, needs a defrost", "The last one clears frost left by an upset")
    skip_hours(tab, 1)
  }
}
