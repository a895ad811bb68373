// What a test's figures are compared with. Only a simulated fridge has a true use.
import ./trial { Trial }

pub type Baseline = true_use(kwh: F64) | last_figure(kwh: F64)

// How far a figure is above it, in percent. A log's last figure can be zero, and then there's no
// such percentage.
pub fn Baseline.percent_to(self, kwh: F64) -> F64? {
  (:true_use(base) | :last_figure(base)) = self
  if base > 0.0 { (kwh / base - 1.0) * 100.0 } else { none }
}

// The error in what the test would have reported after this many of its minutes.
pub fn Baseline.error_at(self, trial: Trial, minute: Size) -> F64? {
  @percent_to((try trial.figure_at(minute)).kwh)
}

expect Baseline.last_figure(200.0).percent_to(150.0) == -25.0
expect Baseline.last_figure(0.0).percent_to(0.0) is none
