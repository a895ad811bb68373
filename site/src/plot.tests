import ./trace_helpers { trace }

test "the power area steps at each change, and the heater has an area of its own" {
  readings = trace(".CHXc", minutes: 10)
  span = Span { from: 5, to: 60 }
  expect power_area(readings, span, false) == "M5 0H5V-2H10V-100H20V0H40V-90H50V0Z"
  expect power_area(readings, span, true) == "M5 0H20V-250H30V0H50V0Z"
}

test "a span keeps its width while a test is young" {
  expect latest(720, 100) == Span { from: 0, to: 720 }
  expect latest(720, 1000) == Span { from: 280, to: 1000 }
}

test "the hours on the axis are round, and inside the span" {
  expect Span { from: 130, to: 850 }.hours() == [4, 6, 8, 10, 12, 14]
  expect Span { from: 0, to: 3000 }.hours() == [0, 12, 24, 36, 48]
  expect Span { from: 0, to: 10_260 }.hours().size == 8
}

test "the temperature's range and line cover only the span" {
  readings = [2500, 410, -20, 399, 900].map(cabinet => Reading { power: 20, cabinet })
  expect degree_range(readings, Span { from: 1, to: 4 }) == (-1, 5)
  expect cabinet_lines(readings, Span { from: 1, to: 4 }) == ["1,-410 2,20 3,-399 "]
}

test "the traces break at missing minutes, which have no temperature" {
  (readings, span) = (trace("?C.??C?"), Span { from: 0, to: 60 })
  expect power_area(readings, span, false) == "M1 0H1V-100H2V-2H3V0ZM5 0H5V-100H6V0Z"
  expect cabinet_lines(readings, span) == ["1,-400 2,-400 ", "5,-400 5,-400 "]
  expect degree_range(readings, span) == (4, 5)
  expect episodes(readings).map(it => (it.disturbance.name, it.from, it.to))
    == [("no_data", 0, 1), ("no_data", 3, 5), ("no_data", 6, 7)]
}

test "the power lane's marks spread out as it gets higher" {
  expect power_marks(100.0) == [0, 50] and power_marks(225.0) == [0, 50, 100, 200]
  expect power_marks(250.0) == [0, 100, 200] and power_marks(450.0) == [0, 100, 200, 300, 400]
  expect power_marks(750.0) == [0, 200, 400, 600] and power_marks(6250.0) == [0, 2000, 4000, 6000]
}

test "each disturbance is an episode of its own" {
  expect episodes(trace("DD.DXX")).map(it => (it.disturbance.name, it.from, it.to))
    == [("door", 0, 2), ("door", 3, 4), ("power_cut", 4, 6)]
}

test "a larger error is drawn higher, and none leaves the lane" {
  heights = [-100.0, -40.0, -3.0, 0.0, 3.0, 400.0, 900.0].map(error_height)
  expect heights.map(height => height.to_fixed(1))
    == ["0.0", "0.0", "27.1", "37.0", "47.0", "100.0", "100.0"]
}

test "the error line skips minutes that have no figure, and ends at the last minute" {
  line = error_line(Span { from: 0, to: 1440 }, 10, minute => if minute > 0 { 0.0 } else { none })
  expect line == "4,-37.0 8,-37.0 10,-37.0 "
}
