// A small bar chart of how much one tuning overshoots at every length of pipe.
import ./controller { Tuning, steer }
import ./knobs { Knob }
import ./rig { Delay, Rig }
import ./units { Temperature, degree }
import ./verdict { judge, overshoot, target }
import ./words

// An overshoot of this much fills the chart's height.
const tallest = 20 * degree

data Bar { key delay: Delay, peak: Temperature, settles: Bool }

fn bars(tuning: Tuning) -> List<Bar> {
  var all = List<Bar>()
  for delay in Knob.delay.low..=Knob.delay.high by Knob.delay.step {
    run = steer(Rig { delay }, tuning).run
    all.push(Bar {
      delay,
      peak: target + overshoot(run.readings),
      settles: judge(run) is :settled(_),
    })
  }

  all
}

pub view Sweep(tuning: Tuning, chosen: Delay, on.choose: Delay) {
  live all = bars(tuning)

  <div class="sweep" role="group" aria-label="Overshoot at each pipe length">
    <p class="eyebrow">"Overshoot at each pipe length"</p>
    <div class="bars">
      for bar in @all {
        // The slider does the same job for the keyboard, so Tab skips these.
        <button
          class="plain"
          tabindex="-1"
          aria-pressed={bar.delay == chosen}
          aria-label="{words.seconds(bar.delay)}: {words.off_target(bar.peak)}"
          on.click={on.choose(bar.delay)}
        >
          <span
            class="bar"
            class.settles={bar.settles}
            style.height="{100 * (bar.peak - target) / tallest}%"
          >
            if bar.delay == chosen { <b>{words.off_target(bar.peak)}</b> }
          </span>
        </button>
      }
    </div>
    <p class="axis">
      <span>{words.seconds(Knob.delay.low)}</span>
      <span><span class="key settles">"settles"</span><span class="key">"doesn't"</span></span>
      <span>{words.seconds(Knob.delay.high)}</span>
    </p>
  </div>
}
