import test_tabs { BrowserTab, css }
import ./assessment { assess }
import ./fridge { Fridge, Surroundings }
import ./models { Unit }
import ./page_helpers { choose_criteria, paused_page, pick_chamber, text_of }
import ./reading { Reading }

with test_tabs

fn finished_chambers(tab: BrowserTab) -> Int {
  tab.texts(css(".chamber .stage")).count(stage => stage == "Finished")
}

test "each slider sets its own criterion" {
  tab = paused_page()
  tab.click("Criteria")
  tab.type("Power tolerance", "7")
  tab.type("Temperature tolerance", "35")
  tab.type("Blocks that must agree", "4")
  tab.type("Shortest block", "2")
  tab.type("Fewest cycles in a block", "5")
  tab.type("Recovery time", "6")
  expect tab.texts(css("output")) == ["0.7%", "0.35 °C", "4", "2 h", "5", "6 h"]
  tab.click("Apply")
  expect tab.texts(css(".checks b"))[..3]
    == ["4 blocks of clean cycles", "Power within 0.7%", "Temperature within 0.35 °C"]
  expect tab.texts(css(".checks small"))[0].starts_with("20 whole cycles")
}

test "criteria that aren't applied change nothing" {
  tab = paused_page()
  tab.click("Criteria")
  tab.click("Hasty")
  tab.click("Cancel")
  expect finished_chambers(tab) == 0 and tab.is_visible("Power within 1.5%")
  tab.click("Criteria")
  expect tab.texts(css("dialog [aria-pressed=true]")) == ["Usual"]
}

test "hasty criteria finish as many tests as the dialog says, and those stay finished" {
  tab = paused_page()
  tab.click("Criteria")
  expect tab.count(css(".finishes")) == 0
  tab.click("Hasty")
  promised = text_of(tab, ".finishes b")
  tab.click("Apply")
  expect promised == finished_chambers(tab).with_noun("test", "tests")

  choose_criteria(tab, "Fussy")
  expect promised == finished_chambers(tab).with_noun("test", "tests")
  expect tab.is_visible("Power within 0.6%")
  pick_chamber(tab, 1)
  expect tab.is_visible("Power within 8.0%") and tab.count(css(".checks .met")) == 4
}

test "the dialog warns of blocks that won't fit between defrosts" {
  tab = paused_page()
  tab.click("Criteria")
  expect tab.count(css("dialog .warning")) == 0
  tab.type("Shortest block", "8")
  expect text_of(tab, "dialog .warning")
    .starts_with("These need 27 h between defrosts, which is too long for 4 of the 8 models")
}

test "the dialog warns of blocks whose cycles won't fit between defrosts" {
  tab = paused_page()
  tab.click("Criteria")
  tab.type("Blocks that must agree", "5")
  tab.type("Shortest block", "1")
  tab.type("Fewest cycles in a block", "6")

  // That's 3 h and 30 cycles, which take a Thrift 41 minutes each and a Mammoth 78. Only a Pip has
  // time for them.
  expect tab.count(css("dialog .warning")) == 1
  expect text_of(tab, "dialog .warning")
    .starts_with("These need 23 to 42 h between defrosts, which is too long for 7 of the 8 models")
}

// Whether a fridge with exactly average luck gives a full set of blocks in the two days after its
// first defrost. Before that it's still settling, and has nothing to recover from.
fn gives_a_set(model: Model, criteria: Criteria) -> Bool {
  around = Surroundings { room: 25.0, thermostat: 4.0 }
  var twin = Fridge(Unit { number: 1, model, leak: model.leak, seed: 1 }, 25.0, has_luck: false)
  while twin.phase is not :heating(_) { _ = twin.run(around) }
  readings = List.filled_by(2 * 24 * 60, _ => {
    Reading { power: (twin.run(around) * 10.0).to_int_clamped(0, 50_000) }
  })

  not assess(readings, criteria).blocks.is_empty()
}

// The warning doesn't round each block up to whole cycles, which can leave it one block out.
test "a model that's warned of gives no set, and any other is at most a block short" (
  model: Model,
  criteria: Criteria,
) {
  if too_frequent_for(criteria).has(model) {
    expect not gives_a_set(model, criteria)
  } else if criteria.block_count > 2 {
    expect gives_a_set(model, Criteria { ..criteria, block_count: criteria.block_count - 1 })
  }
}
