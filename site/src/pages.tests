// What the page tests share.
import test_tabs { BrowserTab, css, open_tab }

// The page with its clock stopped, so that it shows just what `session.opening_lab()` holds.
pub fn paused_page() -> BrowserTab {
  tab = open_tab("/")
  tab.click("Pause")
  tab
}

pub fn text_of(tab: BrowserTab, selector: Str) -> Text {
  [text] = tab.texts(css(selector)) else panic("{selector} should match one element")
  text
}

pub fn skip_hours(tab: BrowserTab, hours: Int) {
  for _ in 0..hours { tab.click("+1 h") }
}
