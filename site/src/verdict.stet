// What the console says about a test: its checks, its figure, and how wrong that figure is.
import icons { Icon }
import ./checklist
import ./job { Job }
import ./session
import ./stage
import ./trial { Figure, State }
import ./words

pub view Verdict(job: Job) {
  live progress = stage.of(job.trial)

  <section class="panel verdict" tabindex="-1">
    <header>
      <h2>"Has it settled?"</h2>
      <span class="badge end {@progress.tone}" role="status">{@progress.label}</span>
    </header>
    <ul class="checks">
      for check in checklist.of(job.trial) {
        <li class.met={check.is_met}>
          <Icon name={if check.is_met { icons.circle_check } else { icons.circle_dashed }}/>
          <b>{check.title}</b>
          <span class="sr-only">
            if check.is_met { "Met." } else { "Not met." }
          </span>
          <small>{check.detail}</small>
        </li>
      }
    </ul>
    if job.trial.figure() is some(figure) {
      <Sum job={job} figure={figure}/>
    } else {
      <p class="muted">"There are no readings to report."</p>
    }
    <footer>
      if job.trial.is_running() {
        <button on.click={session.end_early()}>
          <Icon name={icons.circle_stop}/>"End the test now"
        </button>
      } else {
        <p class="ending alert {@progress.tone}">{ending(job)}</p>
      }
    </footer>
  </section>
}

fn ending(job: Job) -> Text {
  length = words.duration(job.trial.minutes())
  match job.trial.state {
    :finished => "Declared finished after {length}, with every check met."
    :timed_out => "Taken out after a week, without meeting every check."
    else => "You ended this test after {length}, before it had met every check."
  }
}

table total_name(state: State) -> Str {
  :running                               => "If stopped now"
  :finished                              => "Reported"
  :ended_early or :timed_out or :ran_out => "Reported, unfinished"
}

view Sum(job: Job, figure: Figure) {
  error = job.error_of(figure.kwh)

  <h3>"Energy use " <span class="muted">"in kWh a year"</span></h3>
  <dl class="sum">
    if job.trial.estimate() is some(estimate) {
      <dt>
        if job.trial.is_steady() { "Steady use" } else { "Unsettled use" }
        <small>"{estimate.steady_watts.to_fixed(2)} W all year"</small>
      </dt>
      <dd>{estimate.steady_kwh().to_fixed(1)}</dd>
      if estimate.defrost_cost is some(cost) {
        <dt>
          "Defrosts"
          <small>"{cost.to_fixed(1)} Wh every {estimate.defrost_hours.to_fixed(0)} h"</small>
        </dt>
        <dd>{estimate.defrost_kwh().to_fixed(1)}</dd>
      } else {
        <dt>"Defrosts"</dt>
        <dd class="muted">"left out"</dd>
      }
    } else {
      <dt>"Meter average" <small>"pull-down and all"</small></dt>
      <dd>{figure.kwh.to_fixed(1)}</dd>
    }
    <dt class="total">{total_name(job.trial.state)}</dt>
    <dd class="total">{figure.kwh.to_fixed(1)}</dd>
    <dt>"True use" <small>"known only to the simulator"</small></dt>
    <dd>{job.true_kwh.to_fixed(1)}</dd>
    <dt>"Error"</dt>
    <dd><ErrorBadge percent={error}/></dd>
  </dl>
}

pub view ErrorBadge(percent: F64) {
  <span class="error badge" class.success={percent.abs() < 3.0} class.danger={percent.abs() >= 3.0}>
    "{words.signed(percent, 1)}%"
  </span>
}
