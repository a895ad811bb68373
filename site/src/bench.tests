import test_tabs
import ./page_helpers {
  download_readings, paused_page, pick_chamber, pick_result, restart_chamber, skip_hours, text_of,
}

with test_tabs

test "a test that's over shows its defrost interval, and its readings download" {
  tab = paused_page()
  pick_result(tab, "Glacier Twin #2")
  expect text_of(tab, ".trace .defrost-interval") == "defrost interval 26 h"
  rows = download_readings(tab).lines()
  expect rows.size == 1 + 2486 and rows[0] == "Minute,Power (W),Cabinet (C),Room (C),Door"
  expect rows[1] == "0,156.0,24.92,25.00,0" and rows[2486] == "2485,139.1,4.50,25.00,0"
  expect tab.downloads()[0].name == "Glacier Twin #2 readings.csv"
}

test "a running test's readings download, and it goes on" {
  tab = paused_page()
  expect download_readings(tab).lines().size == 1 + 2580
  skip_hours(tab, 1)
  expect download_readings(tab).lines().size == 1 + 2640 and tab.is_visible("End the test now")
}

test "there's no download before the first reading, and then it has the chamber's own room" {
  tab = paused_page()
  pick_chamber(tab, 2)
  restart_chamber(tab, room: "32 °C, tropical")
  expect not tab.is_visible("Download readings")
  tab.click("Open the door")
  skip_hours(tab, 1)
  rows = download_readings(tab).lines()
  expect rows[15].ends_with(",32.00,1") and rows[16].ends_with(",32.00,0")
}
