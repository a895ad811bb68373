// The rule on frost, first on traces that are written by hand, and then as the page reports it.
import test_tabs { BrowserTab, css }
import ./assessment { assess }
import ./log_helpers { plain_log_without }
import ./page_helpers {
  click_hourly, csv_row, defrost_check, interval_row, open_log, paused_page, restarted_cool,
  result_row, skip_hours, text_of,
}
import ./trace_helpers { hourly, standings, trace }

// A trace with a defrost that would count, and another one after it. The first heater runs from
// minute 360 up to 390, and the second defrost's cycle begins at minute 870.
fn two_defrosts() -> List<Reading> { trace("..C.C.C.C.C.HC.C.C.C.C.C.C.C.C.HC.C", minutes: 30) }

fn standings_with_door(open: [(Int, Int)], missing: [(Int, Int)] = []) -> List<Standing> {
  var readings = two_defrosts()
  for (from, to) in open {
    for minute in from..to { readings[minute].is_door_open = true }
  }

  for (from, to) in missing { readings[from..to].fill(reading.missing) }

  assess(readings, hourly).defrosts.map(defrost => defrost.standing)
}

test "the door may be open for 15 minutes in all before a defrost, and no more" {
  expect standings_with_door([(0, 10), (30, 35)]) == [:counted, :counted]
  expect standings_with_door([(0, 10), (30, 36)]) == [:frosted, :counted]
  expect standings_with_door([(0, 15), (500, 515)]) == [:counted, :counted]
  expect standings_with_door([(0, 15), (500, 516)]) == [:counted, :frosted]
}

test "the door is counted from just after the heater's last minute" {
  expect standings_with_door([(360, 405)]) == [:spoiled, :counted]
  expect standings_with_door([(390, 406)]) == [:spoiled, :frosted]
}

test "a power cut that shares a minute with the heater leaves frost only in its last" {
  (minute, standing) = each((388, Standing.counted), (389, Standing.frosted))
  var readings = two_defrosts()
  extremes = reading.Extremes { lowest_power: 0, highest_power: 2500 }
  readings[minute] = Reading { power: 1250, extremes, is_heaters_edge: true }
  expect assess(readings, hourly).defrosts.map(it => it.standing) == [:spoiled, standing]
}

test "a minute without power leaves frost only just after the heater's last, door or no door" {
  is_door_open = each(false, true)
  for (minute, standing) in [
    (389, Standing.frosted),
    (390, :frosted),
    (391, :counted),
    (370, :counted),
  ] {
    var readings = two_defrosts()
    readings[minute] = Reading { power: 0, is_door_open }
    expect assess(readings, hourly).defrosts.map(it => it.standing) == [:spoiled, standing]
  }
}

test "a test that begins without power has no frost from it" {
  expect standings("X.C.C.C.C.C.C.HC.C") == [:counted]
}

test "frost is the reason given unless the defrost was disturbed" {
  expect standings("D.C.C.C.HRC.C") == [:spoiled]

  // Without the door, these are recovering, uncompared and unsettled.
  expect standings(each("D.C.C.HC", "D.C.C.HC.C", "D.C.HC.C.C.C.C.C")) == [:frosted]
}

test "a missing minute counts as an open door, and is blamed only if the door alone would pass" {
  expect standings_with_door([], missing: [(0, 15)])[0] == :counted
  expect standings_with_door([], missing: [(0, 16)])[0] == :after_gap
  expect standings_with_door([(0, 10)], missing: [(10, 15)])[0] == :counted
  expect standings_with_door([(0, 15)], missing: [(15, 16)])[0] == :after_gap
  expect standings_with_door([(0, 16)], missing: [(16, 40)])[0] == :frosted
}

test "a missing minute just after the heater's last counts as no power" {
  expect standings_with_door([], missing: [(390, 391)]) == [:spoiled, :after_gap]
  expect standings_with_door([], missing: [(391, 392)]) == [:spoiled, :counted]
  expect standings_with_door([(500, 516)], missing: [(390, 391)]) == [:spoiled, :frosted]
}

test "a gap is the reason given unless the defrost was disturbed or frosted" {
  expect standings("?.C.C.C.HRC.C") == [:spoiled]
  expect standings(each("?.C.C.HC", "?.C.C.HC.C", "?.C.HC.C.C.C.C.C")) == [:after_gap]
}

const for_its_frost = "Not used: clears frost left by an upset"

fn expect_finished(tab: BrowserTab, length: Str) {
  expect text_of(tab, ".ending") == "Declared finished after {length}, with every check met."
}

// The fridge in chamber 1 is a Boreal, whose true use in this setup is 151.8 kWh.
test "the frost from ten open doors isn't charged to the fridge" with test_tabs {
  set_time_limit(120s)
  tab = restarted_cool(1)
  click_hourly(tab, List.filled(10, "Open the door"))
  skip_hours(tab, 26)
  expect defrost_check(tab) == "The last one clears frost left by an upset"
  expect text_of(tab, ".window small") == "clears frost left by an upset"

  skip_hours(tab, 22)
  expect_finished(tab, "57 h 5 min")
  expect tab.texts(css(".sum dd"))[2..4] == ["157.2", "151.8"]
  expect interval_row(tab, "Defrost 1").times == "17:19 to 23:11"
    and interval_row(tab, "Defrost 1").use == for_its_frost
  expect interval_row(tab, "All blocks").times == "40:45 to 51:17"
  expect interval_row(tab, "Defrost 2").times == "51:17 to 57:04"
}

test "nor is the frost that a defrost left when its power was cut" with test_tabs {
  set_time_limit(120s)
  tab = restarted_cool(1)
  skip_hours(tab, 19)
  expect text_of(tab, ".chamber[aria-pressed=true] .activity") == "Defrosting"
  tab.click("Cut the power")
  skip_hours(tab, 46)
  expect_finished(tab, "64 h 26 min")
  expect text_of(tab, "dd.total") == "153.6"
    and interval_row(tab, "Defrost 1").use == "Not used: disturbed"
  expect interval_row(tab, "Defrost 2").times == "35:26 to 41:13"
    and interval_row(tab, "Defrost 2").use == for_its_frost
  expect interval_row(tab, "Defrost 3").times == "58:40 to 64:25"
}

test "one open door is let pass" with test_tabs {
  set_time_limit(120s)
  tab = restarted_cool(1)
  click_hourly(tab, ["Open the door"])
  skip_hours(tab, 35)
  expect_finished(tab, "35 h 52 min")
  expect text_of(tab, "dd.total") == "153.1"
}

test "warm food's open door is added to it" with test_tabs {
  set_time_limit(120s)
  tab = restarted_cool(1)
  click_hourly(tab, ["Open the door", "Add warm food"])
  skip_hours(tab, 57)
  expect_finished(tab, "58 h 53 min")
  expect interval_row(tab, "Defrost 1").times == "17:29 to 23:12"
    and interval_row(tab, "Defrost 1").use == for_its_frost
}

test "a warm room leaves no frost, and nor does a power cut between defrosts" with test_tabs {
  set_time_limit(120s)
  tab = restarted_cool(1)
  click_hourly(tab, ["Overheat the room", "Cut the power"])
  skip_hours(tab, 50)
  expect_finished(tab, "51 h 20 min")
  expect text_of(tab, "dd.total") == "151.6"
  for name in ["Defrost 1", "Defrost 2"] {
    expect interval_row(tab, name).use.ends_with("blocks’ rate")
  }

  expect interval_row(tab, "Before defrost 1").times == "15:18 to 18:49"
  expect interval_row(tab, "Before defrost 2").times == "31:35 to 35:07"
  expect csv_row(tab, "Boreal 300 #7")[10] == "918 to 1129; 1895 to 2107"
}

test "a defrost that follows a gap says so" with test_tabs {
  tab = paused_page()
  open_log(tab, plain_log_without(1020, 1020))
  expect interval_row(tab, "Defrost 1").use == "Not used: disturbed, with 1 minute missing"
  expect interval_row(tab, "Defrost 2").use == "Not used: follows a gap in the log"
  expect defrost_check(tab) == "The last one follows a gap in the log"
  expect tab.texts(css(".window small")) == ["spoiled", "follows a gap in the log"]
  expect result_row(tab).verdict == "Log ran out after 48 h with 303.7"
  expect result_row(tab).tolerance == "1.5%"
}
