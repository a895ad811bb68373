// Which defrosts count, and the reason that each of the others gets. Frost has its own tests.
import test_tabs { css }
import ./assessment { assess }
import ./log_helpers { file_of, plain_rows, rows_without_defrosts, set_power }
import ./page_helpers {
  defrost_check, interval_names, interval_row, open_log, paused_page, pick_chamber, restart_chamber,
  result_row, skip_hours, text_of,
}
import ./trace_helpers { hourly, standings, trace, trial_of }

test "a defrost doesn't count until the fridge has recovered" {
  expect standings("..C.C.C.C.C.HCC.") == [:recovering]
}

test "anything else during the recovery spoils a defrost" {
  expect standings("..C.C.C.C.C.HC{each("D", "R", "X", "H", "?.")}C.C.C")[0] == :spoiled
}

test "a defrost is spoiled if a disturbance cuts its last cycle short" {
  expect standings("..C.C.C.C.C.HCC.{each("d", "r")}") == [:spoiled]
}

test "a defrost doesn't count if the fridge hadn't settled before it" {
  expect standings("..CC.CC.C.HC.C.C.C.C.C") == [:unsettled]
  expect standings("..c.c.C.HC.C.C.C.C.C") == [:unsettled]
  expect standings("..C.C.HC.C.C.C.C.C") == [:unsettled]
  expect standings("..C.C.C.HC.C.C.C.C.C") == [:counted]
}

test "the block before a defrost may be twice the tolerance from steady, either way" {
  // One level is 51 W and the other is 46 W, which are 10.87% apart.
  letters = each("..c.c.c.HC.C.C.C.C.C", "..C.C.C.Hc.c.c.c.c.c")
  for (tolerance, standing) in [(54, Standing.unsettled), (55, Standing.counted)] {
    found = assess(trace(letters, minutes: 30), Criteria { ..hourly, tolerance })
    expect found.defrosts[0].standing == standing
  }
}

test "a defrost's cost is the last reason given" {
  rest = ".".repeat(8)
  expect standings("..C.C.C.C.C.H{rest}C") == [:costless]
  expect standings("..C.C.C.C.C.HR{rest}C") == [:spoiled]
  expect standings("D.C.C.C.C.C.H{rest}C") == [:frosted]
  expect standings("?.C.C.C.C.C.H{rest}C") == [:after_gap]
  expect standings("..C.C.C.H{rest}C") == [:uncompared]
  expect standings("..C.C.H{rest}C.C.C.C.C") == [:unsettled]
}

test "its cost is judged again whenever the steady power changes" {
  // It averages 46.4 W, which is between the two levels of 51 W and 46 W.
  loose = Criteria { ..hourly, tolerance: 60, block_count: 3 }
  letters = "..C.C.C.C.C.C.CC.H......C"
  expect trial_of(letters, criteria: loose).assessment.defrosts[0].standing == :costless
  later = trial_of("{letters}.{"c.".repeat(6)}c", criteria: loose)
  expect later.state == :finished and later.assessment.defrosts[0].standing == :counted
}

const for_its_cost = "Not used: took no more than steady running"

// The fridge stops cooling for eleven hours after its first defrost.
fn stalled_rows() -> List<Text> {
  var rows = plain_rows()
  set_power(edit rows, 1020, 1690, "2")
  rows
}

test "a defrost doesn't count if the fridge stopped cooling after it" with test_tabs {
  tab = paused_page()
  open_log(tab, file_of(stalled_rows()))
  expect result_row(tab).verdict == "Finished after 44 h 11 min with 341.2"
  expect interval_row(tab, "Defrost 1").times == "16:10 to 28:10"
  expect interval_row(tab, "Defrost 1").use == for_its_cost
  expect tab.texts(css(".window small")) == ["took no more than steady running", "counted"]
}

test "the check gives that reason" with test_tabs {
  tab = paused_page()
  open_log(tab, file_of(stalled_rows()[..1800]))
  expect result_row(tab).verdict == "Log ran out after 30 h with 303.7"
  expect defrost_check(tab) == "The last one took no more than steady running"
}

test "a defrost that costs exactly nothing doesn't count, and one that costs any more does"
    with test_tabs {
  (watts, expected, role) = each(
    ("200", "Finished after 44 h 11 min with 341.2", for_its_cost),
    ("200.1", "Finished after 20 h 11 min with 303.7", "0.0 Wh above the blocks’ rate"),
  )

  var rows = plain_rows()
  set_power(edit rows, 1000, 1001, watts)
  set_power(edit rows, 1001, 1020, "2")
  set_power(edit rows, 1030, 1039, "78")
  tab = paused_page()
  open_log(tab, file_of(rows))
  expect result_row(tab).verdict == expected and interval_row(tab, "Defrost 1").use == role
}

const too_early = "The last one came before the first cycle"
const no_rows = "There are no blocks yet. A defrost gets a row only if it’s in a whole cycle."

test "a log that begins with a defrost says so, and doesn't count it or give it a row"
    with test_tabs {
  var rows = plain_rows()[..960].list()
  set_power(edit rows, 0, 10, "250")
  tab = paused_page()
  open_log(tab, file_of(rows))
  expect result_row(tab).verdict == "Log ran out after 16 h with 303.7"
    and defrost_check(tab) == too_early
  expect interval_names(tab) == ["Block A", "Block B", "Block C", "All blocks"]
}

test "so does a fridge that defrosts before its pull-down is over" with test_tabs {
  set_time_limit(120s)
  tab = paused_page()
  pick_chamber(tab, 4)
  restart_chamber(tab, room: "32 °C, tropical", thermostat: "2 °C, cold")
  for _ in 0..8 {
    skip_hours(tab, 2)
    tab.click("Add warm food")
  }

  skip_hours(tab, 10)
  expect text_of(tab, ".trace h2") == "Thrift 210 #4" and defrost_check(tab) == too_early
  expect tab.is_visible(no_rows)
}

test "a defrost in a first cycle that isn't over yet isn't denied either" with test_tabs {
  var rows = rows_without_defrosts(60)
  set_power(edit rows, 40, 50, "250")
  tab = paused_page()
  open_log(tab, file_of(rows))
  expect defrost_check(tab) == "The latest one’s recovery isn’t over" and tab.is_visible(no_rows)
}
