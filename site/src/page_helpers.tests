// What the page tests share.
import csv
import test_tabs { BrowserTab, css, open_tab }
import ./reading { Disturbance, Reading }
import ./words

// The page with its clock stopped, so that it shows just what `session.opening_lab()` holds.
pub fn paused_page() -> BrowserTab {
  tab = open_tab("/")
  tab.click("Pause")
  tab
}

pub fn text_of(tab: BrowserTab, selector: Str) -> Text {
  [text] = tab.texts(css(selector)) else panic("{selector} should match one element")
  text
}

pub fn skip_hours(tab: BrowserTab, hours: Int) {
  for _ in 0..hours { tab.click("+1 h") }
}

// Numbers them from 1, as the page does.
pub fn pick_chamber(tab: BrowserTab, number: Int) { tab.click(css(".chamber:nth-child({number})")) }

pub fn pick_result(tab: BrowserTab, name: Str) { tab.click(css(".results button", text: name)) }

// Restarts the test that's on the bench. A setting that isn't given stays as it is.
pub fn restart_chamber(tab: BrowserTab, room: Str? = none, thermostat: Str? = none) {
  tab.click("Chamber setup")
  if room is some(choice) { tab.type("Room", choice) }
  if thermostat is some(choice) { tab.type("Thermostat", choice) }
  tab.click("Restart the test")
}

// A fresh page, on which this chamber's test starts over in the cool room with a mild thermostat.
// Its fridge then uses so little that a defrost is a large part of the figure.
pub fn restarted_cool(chamber: Int) -> BrowserTab {
  tab = paused_page()
  pick_chamber(tab, chamber)
  restart_chamber(tab, room: "16 °C, cool", thermostat: "7 °C, mild")
  tab
}

pub fn choose_criteria(tab: BrowserTab, preset: Str) {
  for label in ["Criteria", preset, "Apply"] { tab.click(label) }
}

// Waits an hour before each of these buttons.
pub fn click_hourly(tab: BrowserTab, buttons: [Str]) {
  for button in buttons {
    skip_hours(tab, 1)
    tab.click(button)
  }
}

// What the last of the four checks says.
pub fn defrost_check(tab: BrowserTab) -> Text { tab.texts(css(".checks small"))[3] }

pub fn interval_names(tab: BrowserTab) -> List<Text> { tab.texts(css(".intervals tbody b")) }

// A row of "Exact intervals". Its figures are its cycles, energy, mean power and cabinet.
pub data IntervalRow { times: Text, figures: Text, use: Text }

pub fn interval_row(tab: BrowserTab, name: Str) -> IntervalRow {
  index = interval_names(tab).find(name) else panic("there's no {name}")
  cells = tab.texts(css(".intervals tbody tr:nth-child({index + 1}) td"))
  IntervalRow { times: cells[1..3].join(" to "), figures: cells[3..7].join(" | "), use: cells[7] }
}

// A row of Results. Its verdict is its outcome, length and figure, and its truth is its true use
// and both errors.
pub data ResultRow { name: Text, verdict: Text, tolerance: Text, truth: Text }

// The newest log is the first.
pub fn result_row(tab: BrowserTab, number: Int = 1) -> ResultRow {
  cells = tab.texts(css(".results tbody tr:nth-child({number}) td"))
  ResultRow {
    name: cells[0],
    verdict: "{cells[1]} after {cells[2]} with {cells[4]}",
    tolerance: cells[3],
    truth: cells[5..].join(" | "),
  }
}

// Downloads the results, and gives this fridge's row.
pub fn csv_row(tab: BrowserTab, fridge: Str) -> List<Text> {
  tab.click("Download CSV")
  rows = csv.rows(tab.downloads()[0].text(), ',')
  rows.first_where(row => row[0] == fridge) else panic("{fridge} has no row")
}

pub fn download_readings(tab: BrowserTab) -> Text {
  tab.click("Download readings")
  (tab.downloads().last() else panic("nothing was downloaded")).text()
}

// Chooses this file in the dialog, which has to be open, and asks for it to be judged.
pub fn submit_log(tab: BrowserTab, text: Str, name: Str = "log.csv") {
  tab.add_file(name, "text/csv", text.bytes)
  tab.drop_files(css(".drop-zone"), [name])
  tab.click("Judge the log")
}

pub fn open_log(
  tab: BrowserTab,
  text: Str,
  room: Int = 25,
  hours: Int = 24,
  name: Str = "log.csv",
) {
  tab.click("Open a log")
  tab.type("Room setting, in whole °C from 0 to 50", "{room}")
  tab.type("Defrost interval, in whole hours from 1 to 200", "{hours}")
  submit_log(tab, text, name: name)
}

// One attribute of each element that the selector matches, in order. They have to be siblings.
pub fn attributes(tab: BrowserTab, selector: Str, name: Str) -> List<Text> {
  List.filled_by(tab.count(css(selector)), index => {
    tab.attribute(css("{selector}:nth-child({index + 1} of {selector})"), name) else ""
  })
}

// Each band in the upsets' lanes, with its lane's label and the times that it's drawn between.
pub fn upset_bands(tab: BrowserTab) -> List<Text> {
  Disturbance.all.flat_map(kind => {
    lane = ".upset.{kind.name}"
    attributes(tab, "{lane} .episode", "style").map(style => {
      (left, width) = (percent_in(style, "left"), percent_in(style, "width"))
      "{text_of(tab, "{lane} b")} {time_across(tab, left)} to {time_across(tab, left + width)}"
    })
  })
}

fn percent_in(style: Str, property: Str) -> F64 {
  (_, some(rest)) = style.cut_text("{property}:") else panic("{style} has no {property}")
  rest.cut('%').0.trim().to_float() else panic("{property} isn't in percent")
}

fn time_across(tab: BrowserTab, percent: F64) -> Text {
  view_box = tab.attribute(css(".power > svg"), "viewBox") else ""
  [some(from), _, some(minutes), _] =
    view_box.split(' ').list().map(it => it.to_float()) else panic("the chart has no span")
  words.elapsed((from + minutes * percent / 100.0).round().to_int() else panic("it's not a minute"))
}

// The minutes at which the compressor starts, worked out without the console's help.
pub fn starts_in(readings: [Reading]) -> List<Int> {
  var starts = List<Int>()
  for minute in 1..readings.size {
    if readings[minute - 1].power < 250 <= readings[minute].power < 2000 { starts.push(minute) }
  }

  starts
}

pub fn watt_hours(readings: [Reading]) -> F64 { F64(readings.sum(it => Int(it.power))) / 600.0 }
pub fn mean_watts(readings: [Reading]) -> F64 { watt_hours(readings) * 60.0 / F64(readings.size) }

// Reads the interval at the end of a text such as "9 whole cycles, 31:05 to 42:10".
pub fn interval_in(text: Str) -> (Int, Int) {
  [.., from, "to", to] = text.words().list() else panic("{text} has no interval")
  (minute_of(from), minute_of(to))
}

// Reads a time such as "31:05".
fn minute_of(text: Str) -> Int {
  (hours, some(minutes)) = text.trim().cut(':') else panic("{text} isn't a time")
  (hours.to_int() else panic("no hours")) * 60 + (minutes.to_int() else panic("no minutes"))
}
