// What the page reports when an upset has left frost for a later defrost to clear. The fridge in
// chamber 1 is a Boreal, whose true use in this setup is 151.8 kWh.
import test_tabs { BrowserTab, css }
import ./log_helpers { plain_log_without }
import ./page_helpers {
  click_hourly, csv_row, defrost_check, interval_row, open_log, paused_page, restarted_cool,
  result_row, skip_hours, text_of,
}

with test_tabs

const for_its_frost = "Not used: clears frost left by an upset"

fn expect_finished(tab: BrowserTab, length: Str) {
  expect text_of(tab, ".ending") == "Declared finished after {length}, with every check met."
}

test "the frost from ten open doors isn't charged to the fridge" {
  set_time_limit(120s)
  tab = restarted_cool(1)
  click_hourly(tab, List.filled(10, "Open the door"))
  skip_hours(tab, 26)
  expect defrost_check(tab) == "The last one clears frost left by an upset"
  expect text_of(tab, ".window small") == "clears frost left by an upset"

  skip_hours(tab, 22)
  expect_finished(tab, "57 h 5 min")
  expect tab.texts(css(".sum dd"))[2..4] == ["157.2", "151.8"]
  expect interval_row(tab, "Defrost 1").times == "17:19 to 23:11"
    and interval_row(tab, "Defrost 1").use == for_its_frost
  expect interval_row(tab, "All blocks").times == "40:45 to 51:17"
  expect interval_row(tab, "Defrost 2").times == "51:17 to 57:04"
}

test "nor is the frost that a defrost left when its power was cut" {
  set_time_limit(120s)
  tab = restarted_cool(1)
  skip_hours(tab, 19)
  expect text_of(tab, ".chamber[aria-pressed=true] .activity") == "Defrosting"
  tab.click("Cut the power")
  skip_hours(tab, 46)
  expect_finished(tab, "64 h 26 min")
  expect text_of(tab, "dd.total") == "153.6"
    and interval_row(tab, "Defrost 1").use == "Not used: disturbed"
  expect interval_row(tab, "Defrost 2").times == "35:26 to 41:13"
    and interval_row(tab, "Defrost 2").use == for_its_frost
  expect interval_row(tab, "Defrost 3").times == "58:40 to 64:25"
}

test "one open door is let pass" {
  set_time_limit(120s)
  tab = restarted_cool(1)
  click_hourly(tab, ["Open the door"])
  skip_hours(tab, 35)
  expect_finished(tab, "35 h 52 min")
  expect text_of(tab, "dd.total") == "153.1"
}

test "warm food's open door is added to it" {
  set_time_limit(120s)
  tab = restarted_cool(1)
  click_hourly(tab, ["Open the door", "Add warm food"])
  skip_hours(tab, 57)
  expect_finished(tab, "58 h 53 min")
  expect interval_row(tab, "Defrost 1").times == "17:29 to 23:12"
    and interval_row(tab, "Defrost 1").use == for_its_frost
}

test "a warm room leaves no frost, and nor does a power cut between defrosts" {
  set_time_limit(120s)
  tab = restarted_cool(1)
  click_hourly(tab, ["Overheat the room", "Cut the power"])
  skip_hours(tab, 50)
  expect_finished(tab, "51 h 20 min")
  expect text_of(tab, "dd.total") == "151.6"
  for name in ["Defrost 1", "Defrost 2"] {
    expect interval_row(tab, name).use.ends_with("blocks’ rate")
  }

  expect interval_row(tab, "Before defrost 1").times == "15:18 to 18:49"
  expect interval_row(tab, "Before defrost 2").times == "31:35 to 35:07"
  expect csv_row(tab, "Boreal 300 #7")[10] == "918 to 1129; 1895 to 2107"
}

test "a defrost that follows a gap says so" {
  tab = paused_page()
  open_log(tab, plain_log_without(1020, 1020))
  expect interval_row(tab, "Defrost 1").use == "Not used: disturbed, with 1 minute missing"
  expect interval_row(tab, "Defrost 2").use == "Not used: follows a gap in the log"
  expect defrost_check(tab) == "The last one follows a gap in the log"
  expect tab.texts(css(".window small")) == ["spoiled", "follows a gap in the log"]
  expect result_row(tab).verdict == "Log ran out after 48 h with 303.7"
  expect result_row(tab).tolerance == "1.5%"
}
