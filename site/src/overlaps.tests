// What the page shows of upsets that overlap.
import test_tabs { css }
import ./log_helpers { file_of, plain_rows }
import ./page_helpers { open_log, paused_page, result_row, skip_hours, upset_bands }

with test_tabs

test "three upsets that begin together are each drawn from that minute" {
  tab = paused_page()
  for button in ["Open the door", "Cut the power", "Overheat the room"] { tab.click(button) }
  skip_hours(tab, 6)
  expect upset_bands(tab)
    == ["Door open 43:00 to 43:15", "Power cut 43:00 to 43:45", "Room too warm 43:00 to 45:40"]
  expect tab.count(css(".power .episode")) == 3
}

test "a power cut that's within an open door has its own lane" {
  var rows = plain_rows()
  for minute in 1010..=1024 {
    rows[minute] = "{minute},{if minute < 1020 { 0 } else { 2 }},4,25,1"
  }

  tab = paused_page()
  open_log(tab, file_of(rows))
  expect upset_bands(tab) == ["Door open 16:50 to 17:05", "Power cut 16:50 to 17:00"]
  expect result_row(tab).verdict == "Log ran out after 48 h with 303.7"
}

test "a chamber's room looks warm whatever else is happening in it" {
  tab = paused_page()
  tab.click("Overheat the room")
  skip_hours(tab, 1)
  tab.click(each("Open the door", "Cut the power"))
  tab.click("Run")
  test_tabs.wait(100ms)
  expect tab.count(css(".chamber[aria-pressed=true] .room.warm")) == 1
}
