import ./traces { trace }

test "the power area steps at each change, and the heater has an area of its own" {
  readings = trace(".CHXc", minutes: 10)
  span = Span { from: 5, to: 60 }
  expect power_area(readings, span, false) == "M5 0H5V-2H10V-100H20V0H40V-90H50V0Z"
  expect power_area(readings, span, true) == "M5 0H20V-250H30V0H50V0Z"
}

test "a span keeps its width while a test is young" {
  expect latest(720, 100) == Span { from: 0, to: 720 }
  expect latest(720, 1000) == Span { from: 280, to: 1000 }
}
