import test_tabs { css, open_tab, wait }
import ./log_helpers { file_of, plain_log_without, plain_rows }
import ./page_helpers {
  choose_criteria, interval_row, paused_page, restart_chamber, result_row, skip_hours, submit_log,
  text_of,
}

with test_tabs

test "README.md's first example takes a test to its figure" {
  tab = paused_page()
  expect text_of(tab, ".trace h2") == "Fjord Eco #3"
  expect text_of(tab, ".verdict header .badge") == "Steady, needs a defrost"
  skip_hours(tab, 6)
  expect text_of(tab, ".verdict header .badge") == "Finished"
  expect text_of(tab, ".ending").starts_with("Declared finished after 48 h 52 min")
  expect tab.texts(css(".sum dd"))[..4] == ["215.8", "25.4", "241.2", "239.5"]
  expect interval_row(tab, "All blocks").times == "32:41 to 44:01"
  expect interval_row(tab, "Defrost 1").times == "44:01 to 48:51"
  expect tab.texts(css(".readout b")) == ["12:00", "401.1 kWh", "67.5% too high"]
}

test "its second opens a day's log" {
  tab = paused_page()
  tab.click("Open a log")
  submit_log(tab, file_of(plain_rows()[..1440]), name: "day.csv")
  expect result_row(tab).verdict == "Finished after 20 h 11 min with 333.9"
  expect text_of(tab, ".ending").ends_with("The last 3 h 49 min of the log wasn’t needed.")
}

test "the clock runs at the chosen speed, and stands still while it's paused" {
  tab = paused_page()
  wait(5s)
  expect text_of(tab, ".lab-time") == "Day 3, 09:00"
  skip_hours(tab, 1)
  expect text_of(tab, ".lab-time") == "Day 3, 10:00"

  tab.click("5 min/s")
  tab.click("Run")
  wait(2100ms)
  expect text_of(tab, ".lab-time") == "Day 3, 10:10"
}

test "the keys work the lab, except behind a dialog" {
  tab = paused_page()
  tab.press("h")
  expect text_of(tab, ".lab-time") == "Day 3, 10:00"
  for _ in 0..4 { tab.press("n") }
  expect text_of(tab, ".trace header .setup").starts_with("Chamber 1 ")
  tab.press("d")
  expect tab.texts(css(".controls [aria-pressed=true]")) == ["Open the door"]

  tab.press("c")
  tab.press("h")
  expect text_of(tab, ".lab-time") == "Day 3, 10:00" and tab.is_visible("Apply")
  tab.press("escape")
  tab.press("p")
  expect tab.is_visible("Pause")
}

test "every tooltip is on a button, where the keyboard can bring it up" {
  tab = paused_page()
  expect tab.count(css("button[data-tip]")) > 0 and tab.count(css("[data-tip]:not(button)")) == 0
}

test "the page fits a phone, a tablet and a laptop" {
  tab = paused_page()
  tab.resize(each(360, 768, 1280), 800)
  expect not tab.overflows_horizontally(css("html"))
}

test "a laptop's first screen has the whole chart, its readout and the button that ends a test" {
  tab = paused_page()
  tab.resize(1366, 800)
  if each(false, true) {
    for button in ["Open the door", "Overheat the room", "Cut the power"] { tab.click(button) }
    skip_hours(tab, 1)
  }

  for selector in [".readout", ".verdict footer"] {
    box = tab.bounding_box(css(selector))
    expect box.y + box.height <= 800.0
  }
}

test "clicking and typing at random never breaks the page" {
  set_time_limit(180s)
  tab = open_tab("/")
  tab.set_frame_rate(2)
  tab.run_random_steps(120)
}

type Change = upset | end | restart | criteria | new_line

test "a reload asks first, once the engineer has changed the lab" {
  tab = paused_page()
  match Change.all[each(0..5)] {
    :upset => tab.click("Cut the power")
    :end => tab.click("End the test now")
    :restart => restart_chamber(tab)
    :criteria => choose_criteria(tab, "Fussy")
    :new_line => for label in ["Start a new line", "Start over"] { tab.click(label) }
  }

  tab.reload()
  expect tab.browser_messages() == ["Leave site?"]
}

test "a reload doesn't ask if it would only replay the same morning" {
  tab = paused_page()
  skip_hours(tab, 2)
  tab.click("Criteria")
  tab.click("Cancel")
  tab.reload()
  expect tab.browser_messages().is_empty()
}

test "a name of 80 characters fits the dialog, the bench and Results" {
  set_time_limit(120s)
  width = each(390, 1400)
  tab = paused_page()
  tab.resize(width, 800)
  name = "{"W".repeat(76)}.csv"
  tab.click("Open a log")
  submit_log(tab, "", name: name)
  expect not tab.overflows_horizontally(css("dialog[open]"))
  submit_log(tab, plain_log_without(30, 45), name: name)
  for selector in ["html", ".trace", ".results"] {
    expect not tab.overflows_horizontally(css(selector))
  }

  for selector in [".trace h2", ".results .file-name", ".results td:first-child .badge"] {
    box = tab.bounding_box(css(selector))
    expect box.x + box.width <= F64(width) and box.height < 120.0
  }

  expect tab.bounding_box(css(".lab-time")).width > 60.0
}
