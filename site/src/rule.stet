// A line across a chart's lane, with its value in the margin.
pub view Rule(percent_up: F64, label: Str) {
  <div class="rule" style.bottom="{percent_up}%" aria-hidden="true"><span>{label}</span></div>
}
