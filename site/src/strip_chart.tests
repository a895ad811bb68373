import test_tabs { BrowserTab, css }
import ./pages { attributes, paused_page, pick_chamber, starts_in }
import ./session

with test_tabs

// Where an element is drawn, in minutes, going by its place on the screen.
fn minutes_under(tab: BrowserTab, selector: Str, span: Span) -> (Int, Int) {
  lane = tab.bounding_box(css(".power > svg"))
  box = tab.bounding_box(css(selector))
  scale = F64(span.minutes()) / lane.width
  (
    span.from + ((box.x - lane.x) * scale).round().to_int_clamped(-99_999, 99_999),
    span.from + ((box.x + box.width - lane.x) * scale).round().to_int_clamped(-99_999, 99_999),
  )
}

test "the ribbon has a piece from each start of the compressor to the next" {
  tab = paused_page()
  pick_chamber(tab, 1)
  starts = starts_in(session.opening_lab().jobs[6].trial.readings)
  expect attributes(tab, "rect[height='1']", "x")
    == starts[..starts.size - 1].map(start => "{start}")
  expect tab.count(css(".cycles .defrost")) == 1

  // This fridge's blocks don't agree yet.
  expect tab.count(css(".block")) == 3 and tab.count(css(".strip .used")) == 0
}

test "the blocks are drawn over the minutes that they cover, at each zoom" {
  tab = paused_page()
  trial = session.opening_lab().jobs[2].trial
  zoom = plot.Zoom.all[each(0..3)]
  tab.click(zoom.label)
  span = plot.span_for(trial, zoom)
  for index, block in trial.assessment.blocks {
    expect minutes_under(tab, ".block.used:nth-child({index + 1})", span)
      == (block.stretch.from, block.stretch.to)
  }

  expect tab.count(css(".cycles .used")) == trial.assessment.blocks.sum(block => block.cycle_count)

  // The compressor peaks at about 73 W while it pulls down, and at 65 W after that.
  top = 100
  expect tab.attribute(css(".power > svg"), "viewBox")
    == "{span.from} -{top} {span.minutes()} {top}"
  expect tab.attribute(css(".power .compressor-area"), "d")
    == plot.power_area(trial.readings, span, false)
}

test "there's no zooming to blocks before there are any" {
  tab = paused_page()
  expect not tab.is_disabled("Blocks")
  pick_chamber(tab, 2)
  expect tab.is_disabled("Blocks")
}
