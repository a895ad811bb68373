import test_tabs { css }
import ./page_helpers { download_readings, paused_page, pick_chamber, skip_hours, text_of }

with test_tabs

test "a test that's over shows its defrost interval, and its readings download" {
  tab = paused_page()
  tab.click(css(".results button", text: "Glacier Twin #2"))
  expect text_of(tab, ".trace .defrost-interval") == "defrost interval 26 h"
  rows = download_readings(tab).lines()
  expect rows.size == 1 + 2486 and rows[0] == "Minute,Power (W),Cabinet (C),Room (C),Door"
  expect rows[1] == "0,156.0,24.92,25.00,0" and rows[2486] == "2485,139.1,4.50,25.00,0"
  expect tab.downloads()[0].name == "Glacier Twin #2 readings.csv"
}

test "a running test's readings download, and it goes on" {
  tab = paused_page()
  expect download_readings(tab).lines().size == 1 + 2580
  skip_hours(tab, 1)
  expect download_readings(tab).lines().size == 1 + 2640 and tab.is_visible("End the test now")
}

test "there's no download before the first reading, and then it has the chamber's own room" {
  tab = paused_page()
  pick_chamber(tab, 2)
  tab.click("Chamber setup")
  tab.type("Room", "32 °C, tropical")
  tab.click("Restart the test")
  expect not tab.is_visible("Download readings")
  tab.click("Open the door")
  skip_hours(tab, 1)
  rows = download_readings(tab).lines()
  expect rows[15].ends_with(",32.00,1") and rows[16].ends_with(",32.00,0")
}
