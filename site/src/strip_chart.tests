import test_tabs { BoundingBox, BrowserTab, css }
import ./cycles
import ./log_helpers { file_of, plain_rows }
import ./page_helpers {
  attributes, choose_criteria, mean_watts, open_log, paused_page, pick_chamber, result_row,
  skip_hours, starts_in, upset_bands,
}
import ./session

with test_tabs

// Where an element is drawn, in minutes, going by its place on the screen.
fn minutes_under(tab: BrowserTab, selector: Str, span: Span) -> (Int, Int) {
  lane = tab.bounding_box(css(".power > svg"))
  box = tab.bounding_box(css(selector))
  scale = F64(span.minutes()) / lane.width
  (
    span.from + ((box.x - lane.x) * scale).round().to_int_clamped(-99_999, 99_999),
    span.from + ((box.x + box.width - lane.x) * scale).round().to_int_clamped(-99_999, 99_999),
  )
}

test "the ribbon has a piece from each start of the compressor to the next" {
  tab = paused_page()
  pick_chamber(tab, 1)
  starts = starts_in(session.opening_lab().jobs[6].trial.readings)
  expect attributes(tab, "rect[height='1']", "x")
    == starts[..starts.size - 1].map(start => "{start}")
  expect attributes(tab, "rect[height='1']", "width")
    == List.filled_by(starts.size - 1, index => "{starts[index + 1] - starts[index]}")
  expect tab.count(css(".cycles .defrost")) == 1

  // This fridge's blocks don't agree yet.
  expect tab.count(css(".block")) == 3 and tab.count(css(".strip .used")) == 0
}

test "each cycle is colored by what happened in it and in the three hours before it" {
  tab = paused_page()
  pick_chamber(tab, 2)
  tab.click("Open the door")
  skip_hours(tab, 7)
  var lab = session.opening_lab()
  lab.upset(7, :open_door)
  lab.advance(7 * 60)

  // The door was open from minute 394 up to minute 409.
  starts = starts_in(lab.jobs[7].trial.readings)
  for index, from in starts[..starts.size - 1] {
    kind = if starts[index + 1] < 394 or from >= 409 + 180 {
      "clean"
    } else if from < 409 {
      "disturbed"
    } else {
      "recovering"
    }

    expect tab.count(css(".cycles .{kind}[x='{from}']")) == 1
  }

  for kind in ["clean", "disturbed", "recovering"] { expect tab.count(css(".cycles .{kind}")) > 0 }
}

test "the blocks are drawn over the minutes that they cover, at each zoom" {
  tab = paused_page()
  trial = session.opening_lab().jobs[2].trial
  zoom = plot.Zoom.all[each(0..3)]
  tab.click(zoom.label)
  span = plot.span_for(trial, zoom)
  for index, block in trial.assessment.blocks {
    expect minutes_under(tab, ".block.used:nth-child({index + 1})", span)
      == (block.stretch.from, block.stretch.to)
  }

  expect tab.count(css(".cycles .used")) == trial.assessment.blocks.sum(block => block.cycle_count)

  // The compressor peaks at about 73 W while it pulls down, and at 65 W after that.
  top = 100
  expect tab.attribute(css(".power > svg"), "viewBox")
    == "{span.from} -{top} {span.minutes()} {top}"
  expect tab.attribute(css(".power .compressor-area"), "d")
    == plot.power_area(trial.readings, span, false)
}

test "there's no zooming to blocks before there are any" {
  tab = paused_page()
  expect not tab.is_disabled("Blocks")
  pick_chamber(tab, 2)
  expect tab.is_disabled("Blocks")
}

test "each block is labeled with its mean power, and has a line at that height" {
  tab = paused_page()
  trial = session.opening_lab().jobs[2].trial
  means =
    trial.assessment.blocks.map(it => mean_watts(trial.readings[it.stretch.from..it.stretch.to]))
  expect tab.texts(css(".block small")) == means.map(watts => "{watts.to_fixed(2)} W")

  // The lane is 100 W high.
  lane = tab.bounding_box(css(".power > svg"))
  line = tab.bounding_box(css(".block:first-child .mean"))
  drawn = (lane.y + lane.height - line.y - line.height) / lane.height * 100.0
  expect (drawn - means[0]).abs() < 1.0
}

test "a power cut and a defrost are drawn over the minutes that they took" {
  tab = paused_page()
  pick_chamber(tab, 5)
  tab.click("Cut the power")
  skip_hours(tab, 2)
  tab.click("Last 12 h")
  var lab = session.opening_lab()
  lab.upset(4, :power_cut)
  lab.advance(120)

  // The power was cut 29 hours into the test.
  span = Span { from: 19 * 60, to: 31 * 60 }
  defrost = lab.jobs[4].trial.assessment.defrosts[0].stretch
  expect minutes_under(tab, ".power .episode", span) == (1740, 1785)
  expect minutes_under(tab, ".upset .episode", span) == (1740, 1785)
  expect minutes_under(tab, ".window.spoiled", span) == (defrost.from, defrost.to)
  expect tab.attribute(css(".power .heater-area"), "d")
    == plot.power_area(lab.jobs[4].trial.readings, span, true)
}

test "three upsets that begin together are each drawn from that minute" {
  tab = paused_page()
  for button in ["Open the door", "Cut the power", "Overheat the room"] { tab.click(button) }
  skip_hours(tab, 6)
  expect upset_bands(tab)
    == ["Door open 43:00 to 43:15", "Power cut 43:00 to 43:45", "Room too warm 43:00 to 45:40"]
  expect tab.count(css(".power .episode")) == 3
}

test "a power cut that's within an open door has its own lane" {
  var rows = plain_rows()
  for minute in 1010..=1024 {
    rows[minute] = "{minute},{if minute < 1020 { 0 } else { 2 }},4,25,1"
  }

  tab = paused_page()
  open_log(tab, file_of(rows))
  expect upset_bands(tab) == ["Door open 16:50 to 17:05", "Power cut 16:50 to 17:00"]
  expect result_row(tab).verdict == "Log ran out after 48 h with 303.7"
}

test "the temperature is drawn between the degrees that label its lane" {
  tab = paused_page()
  expect tab.texts(css(".lane.cabinet .rule span")) == ["3 °C", "25 °C"]
  expect tab.attribute(css(".lane.cabinet svg"), "viewBox") == "0 -2500 2700 2200"
  first = session.opening_lab().jobs[2].trial.readings[0]
  expect (tab.attribute(css(".lane.cabinet polyline"), "points") else "").starts_with(
    "0,-{first.cabinet} "
  )
}

test "a block that runs off the chart keeps its label in view" {
  tab = paused_page()
  pick_chamber(tab, 1)
  tab.click("Last 12 h")

  // Block A is from 7:46 to 11:43, and the chart begins at 9:36.
  expect minutes_under(tab, ".block:first-child", Span { from: 576, to: 1296 }) == (576, 703)
}

fn expect_apart(boxes: [BoundingBox], gap: F64) {
  for index, one in boxes {
    widened = BoundingBox { ..one, x: one.x - gap, width: one.width + 2.0 * gap }
    for other in boxes[..index] { expect not widened.overlaps(other) }
  }
}

const labels = ".lanes b, .lanes small"

// Chamber 3's test is at 43:00.
fn upset_three_ways() -> BrowserTab {
  tab = paused_page()
  tab.resize(1400, 900)
  for button in ["Cut the power", "Overheat the room", "Add warm food"] { tab.click(button) }
  tab
}

test "each upset's label begins where its own band does" {
  tab = upset_three_ways()
  skip_hours(tab, 8)
  tab.click("Last 12 h")
  bands = tab.bounding_boxes(css(".power .episode"))
  expect bands.size == 3
  for index, name in ["Door open", "Power cut", "Room too warm"] {
    expect (tab.bounding_box(css(".lanes b", text: name)).x - bands[index].x).abs() < 1.0
  }

  expect_apart(tab.bounding_boxes(css(labels)), 0.0)
}

test "a long test's labels don't cover each other, and its blocks' watts are left out" {
  set_time_limit(120s)
  tab = upset_three_ways()
  skip_hours(tab, 40)
  expect_apart(tab.bounding_boxes(css(labels)), 0.0)
  expect tab.texts(css(".block b")) == ["A", "B", "C"] and tab.texts(css(".block small")).is_empty()

  tab.click("Blocks")
  expect tab.texts(css(".block small")) == ["24.77 W", "24.73 W", "24.71 W"]
}

// The door keeps one defrost from recovering until the next has begun, so their windows overlap.
// Then come a defrost that clears frost, new blocks, and upsets at the chart's right edge. Last,
// the criteria change every hour.
test "at any width and zoom, each label stays in the chart and clear of the others" {
  set_time_limit(6m)
  tab = paused_page()
  pick_chamber(tab, 5)
  for (hours, every_hours, buttons) in [
    (42, 3, ["Open the door"].list()),
    (42, 42, ["Overheat the room", "Cut the power"].list()),
    (1, 1, ["Add warm food", "Overheat the room", "Cut the power"].list()),
  ] {
    for hour in 0..hours {
      if hour % every_hours == 0 {
        for button in buttons { tab.click(button) }
      }

      skip_hours(tab, 1)
    }

    expect_clear_labels_everywhere(tab)
  }

  tab.click("Whole test")
  expect tab.texts(css(".window small")) == ["spoiled", "spoiled", "clears frost left by an upset"]
  expect tab.texts(css(".upset b")) == ["Door open", "Power cut", "Room too warm"]

  for preset in ["Fussy", "Usual", "Fussy"] {
    choose_criteria(tab, preset)
    skip_hours(tab, 1)
  }

  expect tab.count(css(".change b")) == 3
  expect_clear_labels_everywhere(tab)
}

fn expect_clear_labels_everywhere(tab: BrowserTab) {
  for zoom in plot.Zoom.all {
    if tab.is_disabled(zoom.label) { continue }
    tab.click(zoom.label)
    for width in [360, 600, 800, 1000, 1200, 1400, 1600] {
      tab.resize(width, 900)
      expect_clear_labels(tab)
    }
  }
}

fn expect_clear_labels(tab: BrowserTab) {
  lanes = tab.bounding_box(css(".lanes"))
  boxes = tab.bounding_boxes(css(labels))
  expect boxes.all(it => lanes.x - 0.5 <= it.x and it.x + it.width <= lanes.x + lanes.width + 0.5)
  expect_apart(boxes, 0.0)
  if not tab.texts(css(".block small")).is_empty() {
    expect_apart(tab.bounding_boxes(css(".block small")), 10.0)
  }
}

test "the legend has an entry for each look that a block or a cycle can have" {
  tab = paused_page()
  pick_chamber(tab, 4)
  expect tab.count(css(".block:not(.used)")) == 3
  expect tab.texts(css(".legend li:has(.disagreeing)")) == ["Blocks that disagree"]
  for look in cycles.Kind.all.map(kind => Text(kind.name)) + ["used"] {
    expect tab.count(css(".legend .{look}")) == 1
  }
}
