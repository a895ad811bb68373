// What the console says about a test: its checks, its figure, and how wrong that figure is.
import icons { Icon }
import ./baseline { Baseline }
import ./checklist
import ./session
import ./stage
import ./trial { Figure, State, Trial }
import ./words

// The `ending` says how a test that's over came to be.
pub view Verdict(trial: Trial, baseline: Baseline, ending: Str) {
  live progress = stage.of(trial)

  <section class="panel verdict" tabindex="-1">
    <header>
      <h2>"Has it settled?"</h2>
      <span class="badge end {@progress.tone}" role="status">{@progress.label}</span>
    </header>
    <ul class="checks">
      for check in checklist.of(trial) {
        <li class.met={check.is_met}>
          <Icon name={if check.is_met { icons.circle_check } else { icons.circle_dashed }}/>
          <b>{check.title}</b>
          <span class="sr-only">
            if check.is_met { "Met." } else { "Not met." }
          </span>
          <small>{check.detail}</small>
        </li>
      }
    </ul>
    if trial.figure() is some(figure) {
      <Sum trial={trial} baseline={baseline} figure={figure}/>
    } else {
      <p class="muted">"There are no readings to report."</p>
    }
    <footer>
      if trial.is_running() {
        <button on.click={session.end_early()}>
          <Icon name={icons.circle_stop}/>"End the test now"
        </button>
      } else {
        <p class="ending alert {@progress.tone}">{ending}</p>
      }
    </footer>
  </section>
}

table total_name(state: State) -> Str {
  :running                               => "If stopped now"
  :finished                              => "Reported"
  :ended_early or :timed_out or :ran_out => "Reported, unfinished"
}

view Sum(trial: Trial, baseline: Baseline, figure: Figure) {
  <h3>"Energy use " <span class="muted">"in kWh a year"</span></h3>
  <dl class="sum">
    if trial.estimate() is some(estimate) {
      <dt>
        if trial.is_steady() { "Steady use" } else { "Unsettled use" }
        <small>"{estimate.steady_watts.to_fixed(2)} W all year"</small>
      </dt>
      <dd>{estimate.steady_kwh().to_fixed(1)}</dd>
      if estimate.defrost_cost is some(cost) {
        <dt>
          "Defrosts"
          <small>"{cost.to_fixed(1)} Wh every {estimate.defrost_hours.to_fixed(0)} h"</small>
        </dt>
        <dd>{estimate.defrost_kwh().to_fixed(1)}</dd>
      } else {
        <dt>"Defrosts"</dt>
        <dd class="muted">"left out"</dd>
      }
    } else {
      <dt>"Meter average" <small>"pull-down and all"</small></dt>
      <dd>{figure.kwh.to_fixed(1)}</dd>
    }
    <dt class="total">{total_name(trial.state)}</dt>
    <dd class="total">{figure.kwh.to_fixed(1)}</dd>
    if baseline is :true_use(kwh) and baseline.percent_to(figure.kwh) is some(error) {
      <dt>"True use" <small>"known only to the simulator"</small></dt>
      <dd>{kwh.to_fixed(1)}</dd>
      <dt>"Error"</dt>
      <dd><ErrorBadge percent={error}/></dd>
    }
  </dl>
}

pub view ErrorBadge(percent: F64) {
  <span class="error badge" class.success={percent.abs() < 3.0} class.danger={percent.abs() >= 3.0}>
    "{words.signed(percent, 1)}%"
  </span>
}
