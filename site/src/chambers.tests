import test_tabs { becomes_true, css, wait }
import ./page_helpers { paused_page, pick_chamber, skip_hours, text_of }
import ./plot
import ./session

with test_tabs

test "each chamber shows its own fridge and its latest reading" {
  tab = paused_page()
  lab = session.opening_lab()
  for index, chamber in lab.chambers {
    job = lab.jobs[chamber.job else panic("every chamber is loaded")]
    card = ".chamber:nth-child({index + 1})"
    expect text_of(tab, "{card} .name").ends_with("{job.unit().model.title} #{job.unit().number}")
    span = plot.latest(720, job.trial.minutes())
    for (area, is_heater) in [("compressor-area", false), ("heater-area", true)] {
      expect tab.attribute(css("{card} .{area}"), "d")
        == plot.power_area(job.trial.readings, span, is_heater)
    }

    reading = job.trial.readings[job.trial.minutes() - 1]
    expect text_of(tab, "{card} .watts") == "{(reading.power + 5) / 10} W"
    expect text_of(tab, "{card} .degrees") == "{(F64(reading.cabinet) / 100.0).to_fixed(1)} °C"
  }
}

test "the chamber's picture shows the open door" {
  tab = paused_page()
  tab.click("Open the door")
  tab.click("Run")
  wait(300ms)
  expect text_of(tab, ".chamber[aria-pressed=true] .activity") == "Door open"
  expect tab.count(css(".fridge .door")) == 1
}

test "a chamber's room looks warm whatever else is happening in it" {
  tab = paused_page()
  tab.click("Overheat the room")
  skip_hours(tab, 1)
  tab.click(each("Open the door", "Cut the power"))
  tab.click("Run")
  wait(100ms)
  expect tab.count(css(".chamber[aria-pressed=true] .room.warm")) == 1
}

test "a chamber's card names the door before a power cut, and that before a warm room" {
  tab = paused_page()
  pick_chamber(tab, 3)
  for label in ["Overheat the room", "+1 h", "Cut the power", "Open the door", "5 min/s", "Run"] {
    tab.click(label)
  }

  card = ".chamber:nth-child(3)"
  for (age, activity) in [
    ("44 h 6 min", "Door open"),
    ("44 h 30 min", "Power cut"),
    ("45 h", "Room too warm"),
  ] {
    expect becomes_true(10s, () => text_of(tab, "{card} .age") == age)
    expect text_of(tab, "{card} .activity") == activity
  }
}
