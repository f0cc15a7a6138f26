// A small bar chart of how much one tuning overshoots at every length of pipe.
import ./bars
import ./knobs { Knob, Settings }
import ./safety_key { SafetyKey }
import ./units { degree }
import ./verdict { target }
import ./words

// An overshoot of this much fills the chart's height.
const tallest = 20 * degree

pub view BarsView(edit settings: Settings) {
  live chosen = @settings.rig.delay

  // The bars don't depend on the pipe that's chosen, so dragging its slider doesn't redo them.
  live conditions = bars.conditions(@settings)
  live all = bars.at_every_length(@conditions)

  <div class="sweep" role="group" aria-label="Overshoot at each pipe length">
    <p class="eyebrow">"Overshoot at each pipe length"</p>
    <div class="bars">
      for bar in @all {
        // The slider does the same job for the keyboard, so Tab skips these.
        <button
          class="plain"
          tabindex="-1"
          aria-pressed={bar.delay == @chosen}
          aria-label="{words.seconds(bar.delay)}: {words.off_target(bar.peak)}, {bar.safety.label}"
          on.click={@settings.set(:delay, bar.delay)}
        >
          <span
            class="bar swatch {bar.safety.name}"
            style.height="{100 * (bar.peak - target) / tallest}%"
          >
            if bar.delay == @chosen { <b>{words.off_target(bar.peak)}</b> }
          </span>
        </button>
      }
    </div>
    <p class="axis">
      <span>{words.seconds(Knob.delay.low)}</span>
      <span>{words.seconds(Knob.delay.high)}</span>
    </p>
    <SafetyKey/>
  </div>
}
