import test_tabs { css, wait }
import ./log_helpers { plain_log }
import ./page_helpers {
  choose_criteria, open_log, paused_page, pick_chamber, restart_chamber, skip_hours, text_of,
}
import ./session

with test_tabs

test "the fridge that's next in line takes the chamber that's freed" {
  tab = paused_page()
  expect tab.count(css(".line li")) == 40 and tab.texts(css(".line li"))[0] == "Mammoth 700 #9"
  announced = text_of(tab, ".line .count")
  tab.click("End the test now")
  skip_hours(tab, 2)
  expect announced
    == "40 waiting. Next is {text_of(tab, ".chamber:nth-child(3) .name")[1..].trim()}."
  expect tab.count(css(".line li")) == 39
}

test "each waiting fridge can be named without a pointer" {
  tab = paused_page()
  expect tab.texts(css(".line li"))
    == session.opening_lab().waiting().map(unit => "{unit.model.title} #{unit.number}")

  // The line is wider than the page, and it takes the focus so that the arrow keys can scroll it.
  tab.focus("Start a new line")
  tab.press("tab")
  expect tab.is_focused(css(".line ol"))
}

test "a new line asks first, and keeps the criteria but no results" {
  tab = paused_page()
  choose_criteria(tab, "Fussy")
  tab.click("Start a new line")
  tab.click("Cancel")
  expect text_of(tab, ".lab-time") == "Day 3, 09:00"

  tab.click("Start a new line")
  tab.click("Start over")
  expect text_of(tab, ".lab-time") == "Day 1, 00:01" and tab.count(css(".line li")) == 42
  expect tab.is_visible("No test is over yet.") and tab.is_disabled("Download CSV")
  expect tab.is_visible("Power within 0.6%")
}

test "a chamber keeps its setup for a new line" {
  tab = paused_page()
  restart_chamber(tab, room: "32 °C, tropical")
  tab.click("Start a new line")
  tab.click("Start over")
  expect text_of(tab, ".trace header .setup") == "Chamber 1 · room 25 °C · thermostat 4 °C"
  pick_chamber(tab, 3)
  expect text_of(tab, ".trace header .setup") == "Chamber 3 · room 32 °C · thermostat 4 °C"
}

test "the lab stops when every fridge has been tested, and runs again for another line" {
  set_time_limit(180s)
  tab = paused_page()
  tab.set_frame_rate(4)
  tab.click("8 h/s")
  tab.click("Run")
  wait(50s)
  expect tab.is_visible("All 48 fridges have been through the lab.")
  expect tab.is_visible("No fridges are waiting.") and tab.is_disabled("+1 h")
  expect tab.texts(css(".stats dd"))[1] == "48 tests"

  tab.click("Test another line")
  tab.click("Start over")
  wait(1s)
  expect text_of(tab, ".lab-time") != "Day 1, 00:01" and tab.count(css(".done")) == 0
}

test "a new line clears the logs" {
  tab = paused_page()
  open_log(tab, plain_log())
  tab.click("Start a new line")
  tab.click("Start over")
  expect tab.is_visible("No test is over yet.") and tab.is_visible("Open the door")
}
