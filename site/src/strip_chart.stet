// A test's trace, with what the console made of it drawn on top. Its lanes share one time axis.
// Shapes are stretched SVG and words are HTML, so that the words keep their size on any screen.
import ./baseline { Baseline }
import ./cycles { Cycle }
import ./hindsight
import ./job { early_stop }
import ./plot { Episode, Span }
import ./reading { Disturbance }
import ./rule { Rule }
import ./standing_words
import ./trial { Trial }
import ./words

pub view StripChart(title: Str, trial: Trial, baseline: Baseline, span: Span) {
  var asked_minute = early_stop
  live stop = @asked_minute.clamp(span.from, min(span.to, trial.minutes()))
  live episodes = plot.episodes(trial.readings)

  fn point(event: PointerEvent) {
    offset = (event.x / event.width * F64(span.minutes())).round()
    @asked_minute = span.from + offset.to_int_clamped(0, span.minutes())
  }

  <Legend/>
  <div class="strip">
    <div class="lanes" on.pointerdown={point(event)} on.pointermove={point(event)}>
      <div class="upper">
        <UpsetLanes episodes={@episodes} span={span}/>
        <PowerLane title={title} trial={trial} episodes={@episodes} span={span}/>
      </div>
      <CycleLane trial={trial} span={span}/>
      <CabinetLane trial={trial} span={span}/>
      <hindsight.ErrorLane trial={trial} baseline={baseline} span={span} stop={@stop}/>
      <div class="cursor" style.left="{span.percent_at(@stop)}%"></div>
    </div>
    <input
      type="range"
      aria-label="What if it had stopped at"
      aria-valuetext={words.duration(@stop)}
      min={span.from}
      max={span.to}
      value={@stop}
      on.input={@asked_minute = value}
    />
    <div class="hours" aria-hidden="true">
      for hour in span.hours() {
        <span style.left="{span.percent_at(hour * 60)}%">"{hour} h"</span>
      }
    </div>
  </div>
  <hindsight.Readout trial={trial} baseline={baseline} stop={@stop}/>
}

// Each kind of upset has a lane to itself, so that no label can meet another, or another's band.
// The label is over the newest band, and those before it share its lane and its look.
view UpsetLanes(episodes: [Episode], span: Span) {
  for kind in Disturbance.all {
    shown = episodes.filter(it => it.disturbance == kind and span.overlaps(it.from, it.to))
    newest = shown.last() else continue
    <div class="lane upset {kind.name}">
      <i class="indent" style.width="{max(0.0, span.percent_at(newest.from))}%"></i>
      <b>{words.disturbance_name(kind)}</b>
      <div class="bands">
        for episode in shown key episode.from {
          <Band span={span} from={episode.from} to={episode.to} class="episode"/>
        }
      </div>
    </div>
  }
}

view PowerLane(title: Str, trial: Trial, episodes: [Episode], span: Span) {
  readings = trial.readings
  top = plot.power_ceiling(readings, span)

  <div class="lane power">
    for watts in plot.power_marks(top) {
      <Rule percent_up={F64(watts) * 100.0 / top} label="{watts} W"/>
    }
    <svg
      viewBox="{span.from} {-top} {span.minutes()} {top}"
      preserveAspectRatio="none"
      role="img"
      aria-label="The power drawn by {title}"
    >
      <path class="compressor-area" d={plot.power_area(readings, span, false)}/>
      <path class="heater-area" d={plot.power_area(readings, span, true)}/>
    </svg>
    <div class="bands">
      <Findings trial={trial} span={span} top={top}/>
      for episode in episodes key (episode.disturbance, episode.from) {
        <Band
          span={span}
          from={episode.from}
          to={episode.to}
          class="episode {episode.disturbance.name}"
        />
      }
    </div>
  </div>
}

view Findings(trial: Trial, span: Span, top: F64) {
  for index, block in trial.assessment.blocks key index {
    it = block.stretch
    <Band
      span={span}
      from={it.from}
      to={it.to}
      class={if trial.is_steady() { "block used" } else { "block" }}
    >
      <b>{words.block_letter(index)}</b>
      <small>"{it.watts().to_fixed(2)} W"</small>
      <i class="mean" style.bottom="{it.watts() * 100.0 / top}%"></i>
    </Band>
  }

  for index, defrost in trial.assessment.defrosts key defrost.stretch.from {
    // Upsets can draw a recovery out past the next defrost, whose band and label then take over.
    it = defrost.stretch
    to = min(it.to, trial.assessment.defrosts.get(index + 1)?.stretch.from else it.to)
    (label, look) = standing_words.on_band(defrost.standing)
    <Band span={span} from={it.from} to={to} class="window {look}">
      <b>"Defrost"</b>
      <small>{label}</small>
    </Band>
  }
}

// A band stops at the edge of the chart, or its label could be cut in two and misread.
view Band(span: Span, from: Int, to: Int, children: view(), ...div) {
  if not span.overlaps(from, to) { return }
  (left, right) = (max(0.0, span.percent_at(from)), min(100.0, span.percent_at(to)))

  <div class="band" style.left="{left}%" style.width="{right - left}%" ...>children()</div>
}

fn is_used(trial: Trial, cycle: Cycle) -> Bool {
  steady = trial.assessment.steady else return false
  trial.is_steady() and steady.from <= cycle.from and cycle.to <= steady.to
}

view CycleLane(trial: Trial, span: Span) {
  <div class="lane cycles">
    <span class="margin" aria-hidden="true">"Cycles"</span>
    <svg
      viewBox="{span.from} 0 {span.minutes()} 1"
      preserveAspectRatio="none"
      role="img"
      aria-label={trial.assessment.cycles.size.with_noun("whole cycle", "whole cycles")}
    >
      for cycle in trial.assessment.cycles key cycle.from {
        <rect
          class={if is_used(trial, cycle) { "used" } else { cycle.kind.name }}
          x={cycle.from}
          width={cycle.to - cycle.from}
          height="1"
        />
      }
    </svg>
  </div>
}

view CabinetLane(trial: Trial, span: Span) {
  (low, high) = plot.degree_range(trial.readings, span)

  <div class="lane cabinet">
    <Rule percent_up={0.0} label="{low} °C"/>
    <Rule percent_up={100.0} label="{high} °C"/>
    <svg
      viewBox="{span.from} {-high * 100} {span.minutes()} {(high - low) * 100}"
      preserveAspectRatio="none"
      role="img"
      aria-label="The cabinet's temperature"
    >
      for index, points in plot.cabinet_lines(trial.readings, span) key index {
        <polyline points={points}/>
      }
    </svg>
  </div>
}

view Legend() {
  <ul class="legend" aria-label="Key">
    <li><i class="used"></i>"Cycle in an agreeing block"</li>
    <li><i class="disagreeing"></i>"Blocks that disagree"</li>
    <li><i class="clean"></i>"Clean"</li>
    <li><i class="defrost"></i>"Defrost"</li>
    <li><i class="recovering"></i>"Recovering"</li>
    <li><i class="disturbed"></i>"Disturbed"</li>
    <li><i class="line"></i>"Cabinet temperature"</li>
  </ul>
}
