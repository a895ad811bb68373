import test_tabs { css, wait }
import ./page_helpers { paused_page, pick_chamber, restart_chamber, skip_hours, text_of }

with test_tabs

test "an upset is marked on the chart, and its cycle isn't clean" {
  set_time_limit(120s)
  (button, mark) = each(
    ("Open the door", "Door open"),
    ("Add warm food", "Door open"),
    ("Overheat the room", "Room too warm"),
    ("Cut the power", "Power cut"),
  )

  tab = paused_page()
  pick_chamber(tab, 4)
  tab.click(button)
  tab.click(button)
  expect tab.texts(css(".controls [aria-pressed=true]")) == [button]
  expect tab.count(css(".cycles .disturbed")) == 0
  skip_hours(tab, 4)
  expect tab.texts(css(".upset b")) == [mark] and tab.count(css(".cycles .disturbed")) > 0
  expect tab.count(css(".controls [aria-pressed=true]")) == 0
  pick_chamber(tab, 6)
  expect tab.count(css(".episode")) == 0
}

test "opening the door during a recovery keeps the test from finishing on that defrost" {
  tab = paused_page()
  pick_chamber(tab, 5)
  tab.click("Open the door")
  skip_hours(tab, 6)
  expect text_of(tab, ".verdict header .badge") == "Steady, needs a defrost"
  expect text_of(tab, ".window small") == "spoiled"
}

test "ending a test reports the figure that was offered, and frees the chamber" {
  tab = paused_page()
  pick_chamber(tab, 2)
  offered = text_of(tab, "dd.total")
  tab.click("End the test now")
  expect text_of(tab, ".verdict header .badge") == "Ended early"
  expect text_of(tab, ".ending").starts_with("You ended this test after 6 h 34 min")
  expect text_of(tab, "dt.total") == "Reported, unfinished"
  expect text_of(tab, ".chamber:nth-child(2) .instruments b") == offered
  expect not tab.is_visible("Open the door") and not tab.is_visible("End the test now")

  skip_hours(tab, 2)
  expect text_of(tab, "dd.total") == offered and text_of(tab, ".trace h2") == "Sorbet 360 #8"
  tab.click(css(".controls button"))
  expect text_of(tab, ".trace h2").ends_with("#9") and tab.is_visible("Open the door")
  expect text_of(tab, ".verdict").contains("There are no readings to report.")
}

test "a new setup restarts the test" {
  tab = paused_page()
  restart_chamber(tab, room: "32 °C, tropical", thermostat: "2 °C, cold")
  expect text_of(tab, ".trace header .setup") == "Chamber 3 · room 32 °C · thermostat 2 °C"
  skip_hours(tab, 1)
  expect text_of(tab, ".chamber[aria-pressed=true] .age") == "1 h"
}

test "the clock waits for the dialog, and a setup that's abandoned is forgotten" {
  tab = paused_page()
  tab.click("Run")
  tab.click("Chamber setup")
  tab.type("Room", "16 °C, cool")
  wait(3s)
  expect text_of(tab, ".lab-time") == "Day 3, 09:00"
  tab.press("escape")
  wait(1s)
  expect text_of(tab, ".lab-time") != "Day 3, 09:00"
  tab.click("Chamber setup")
  expect tab.value("Room") == "temperate"
}
