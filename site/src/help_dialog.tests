import test_tabs { BrowserTab, css }
import ./page_helpers { choose_criteria, paused_page, text_of }

with test_tabs

fn open_help(tab: BrowserTab) -> Text {
  tab.click("How it works")
  text_of(tab, ".help ol")
}

test "the help describes the criteria that are in force" {
  tab = paused_page()
  choose_criteria(tab, "Fussy")
  expect open_help(tab).contains("at least 4 h and 3 cycles. Once 3 in a row are within 0.6%")
  tab.click("Close")
  expect tab.count(css(".help")) == 0
}

test "the help says which frost is an upset's" {
  help = open_help(paused_page())
  expect help.contains("clears frost left by an upset") and help.contains("more than 15 minutes")
}

test "the help says that a defrost has to cost something" {
  expect open_help(paused_page()).contains("it took more than steady running would have")
}

test "the help says what one row of a log can do" {
  help = open_help(paused_page())
  expect help.contains("A minute is the heater’s if all of its powers are 200 W or more.")
  expect help.contains("a power cut in the heater’s last minute or the one after it")
}
