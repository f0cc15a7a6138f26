// The charts of a run. Their lines are in an SVG that stretches to fit, and their labels are HTML,
// so that text keeps its size on any screen.
import ./controller { Tuning }
import ./cut_off
import ./plot { Scale, across, hundredths, hundredths_open }
import ./rig { sag_step }
import ./run { Run }
import ./units { Temperature, fully_open, last_step, steps_per_second }
import ./verdict { band_high, band_low, scald_limit, target }

// Another run to compare with, which is drawn as a dashed line.
pub data Ghost { label: Text, readings: List<Temperature> }

// `ceiling` is the chart's top in degrees, which is raised if the run goes higher.
pub view TemperatureChart(run: Run, now: Int, ceiling: Int, ghost: Ghost? = none) {
  live values = run.readings.map(hundredths)
  live ghost_values = ghost?.readings.map(hundredths) else []
  live highest = (@values + @ghost_values).max() else 0
  live scale = Scale { low: 1300, high: max(ceiling * 100, @highest + 100) }
  live ticks = [20, 30, 50, 60].filter(tick => tick * 100 < @scale.high)

  <div class="chart temperature">
    <p class="title">
      <strong>"Temperature"<span class="wide-only">" at the sensor"</span></strong>
      if ghost is some(other) { <span class="key compared">{other.label}</span> }
    </p>
    <div class="plot">
      <svg
        viewBox={@scale.view_box()}
        preserveAspectRatio="none"
        role="img"
        aria-label="Temperature over the minute"
      >
        for tick in @ticks { <Rule value={tick * 100}/> }
        <rect
          class="target"
          x="0"
          y={-hundredths(band_high)}
          width={last_step}
          height={hundredths(band_high) - hundredths(band_low)}
        />
        <Rule class="scald-limit" value={hundredths(scald_limit)}/>
        if ghost is not none { <path class="compared" d={plot.line(@ghost_values)}/> }
        <path class="reading" d={plot.line(@values)}/>
      </svg>
      for tick in @ticks {
        <span class="tick" style.top="{@scale.down(tick * 100)}%">"{tick}°"</span>
      }
      <span class="tick on-target" style.top="{@scale.down(hundredths(target))}%">"38°"</span>
      <span class="scald-limit" style.top="{@scale.down(hundredths(scald_limit))}%">
        "scalds above 43°"
      </span>
      if plot.settled_mark(run) is some(step) {
        <span
          class="settled"
          style.left="{across(step)}%"
          style.top="{@scale.down(hundredths(band_low))}%"
        >
          "settled"
        </span>
      }
      if run.rig.boiler_sags {
        <span class="sag" style.left="{across(sag_step)}%">"boiler sags"</span>
      }
      <Cursor now={now} down={@scale.down(hundredths(run.reading(now)))}/>
    </div>
  </div>
}

// The valve's opening, with `children` drawn behind it. The shaded stretch before the cursor is the
// part whose water is still in the pipe. `tuning` gives the cap and the cut-off, and a run by hand
// has neither. The cut-off has its key whenever it's switched on, even if it never acts.
pub view ValveChart(
  run: Run,
  now: Int,
  scale: Scale,
  tuning: Tuning = Tuning {},
  children: view(),
) {
  live sent = max(now - run.rig.delay, 0)
  live ticks = plot.percent_ticks(scale)
  live widest = run.rig.valve.widest

  <div class="chart valve">
    <p class="title" class.crowded={tuning.has_cut_off}>
      <strong>"Valve"<span class="wide-only">" opening"</span></strong>
      if tuning.cap is not none { <span class="key limit cap">"cap"</span> }
      if @widest < fully_open { <span class="key limit widest">"limit"</span> }
      if tuning.has_cut_off { <span class="key cut-off">"cut off"</span> }
      <span class="key in-pipe">"still in the pipe"</span>
    </p>
    <div class="plot">
      <svg
        viewBox={scale.view_box()}
        preserveAspectRatio="none"
        role="img"
        aria-label="The valve's opening over the minute"
      >
        for tick in @ticks { <Rule value={tick * 100}/> }
        <rect
          class="in-pipe"
          x={@sent}
          y={-scale.high}
          width={max(now, 0) - @sent}
          height={scale.high - scale.low}
        />
        if tuning.has_cut_off { <CutOffs run={run} tuning={tuning} scale={scale}/> }
        children()
        if @widest < fully_open {
          <Rule class="limit widest" value={hundredths_open(@widest)}/>
        }
        if tuning.cap is some(level) { <Rule class="limit cap" value={hundredths_open(level)}/> }
        <path class="opening" d={plot.line(run.openings.map(opening => hundredths_open(opening)))}/>
      </svg>
      for tick in @ticks {
        <span class="tick" style.top="{scale.down(tick * 100)}%">"{tick}%"</span>
      }
      <Cursor now={now} down={scale.down(hundredths_open(run.opening(now)))}/>
    </div>
  </div>
}

// Each step is shaded for half a step on either side, so that a lone one has a width too.
view CutOffs(run: Run, tuning: Tuning, scale: Scale) {
  live stretches = cut_off.stretches(tuning, run)

  <g class="cut-offs">
    for stretch in @stretches {
      <rect
        class="cut-off"
        x={F64(stretch.first) - 0.5}
        y={-scale.high}
        width={stretch.last - stretch.first + 1}
        height={scale.high - scale.low}
      />
    }
  </g>
}

view Rule(value: Int, ...line) {
  <line class="rule" x1="0" x2={last_step} y1={-value} y2={-value} .../>
}

view Cursor(now: Int, down: F64) {
  <span class="cursor" style.left="{across(max(now, 0))}%">
    <span class="dot" style.top="{down}%"></span>
  </span>
}

pub view TimeAxis() {
  <div class="time-axis" aria-hidden="true">
    for second in 0..=(last_step / steps_per_second) by 10 {
      <span style.left="{across(second * steps_per_second)}%">"{second} s"</span>
    }
  </div>
}
