// Ways to move through a run that's already been worked out.
import browser
import icons { Icon }
import ./finger
import ./frames
import ./slider { Slider }
import ./units { Step, last_step, steps_per_second }
import ./words

// A replay runs this many times faster than life.
pub const speed = 3
const steps_per_ms = F64(speed * steps_per_second) / 1000.0

// `children` are the charts. Pointing at them moves `now`, and so do the button and the slider
// below them.
pub view Replay(edit now: Step, children: view()) {
  var is_playing = false
  live watcher = finger.watcher(is_touch_only: true, on.pick: go_to(step_at(value)))

  task play {
    run while @is_playing

    var position = F64(@now)
    await frames.run_until(
      () => @now == last_step,
      elapsed_ms => {
        position += elapsed_ms * steps_per_ms
        @now = position.to_int_clamped(0, last_step)
      },
    )

    @is_playing = false
  }

  fn go_to(step: Step) {
    @is_playing = false
    @now = step
  }

  // A mouse or a pen picks the moment at once. A finger may be scrolling, so it's the watcher's.
  fn point(event: PointerEvent) {
    if not event.touch { go_to(step_at(event.x / event.width)) }
  }

  fn toggle() {
    if not @is_playing { @now = 0 }
    @is_playing = not @is_playing
  }

  <div class="charts">
    children()
    <div
      class="scrubber"
      on.mount={@watcher.watch(element)}
      on.pointerdown={point(event)}
      on.pointermove={if not @is_playing { point(event) }}
    ></div>
  </div>
  <div class="transport">
    <button
      class="icon small"
      aria-label={if @is_playing { "Stop" } else { "Replay from the start" }}
      data-tip="Replay at {speed} times life speed"
      on.click={toggle()}
    >
      <Icon name={if @is_playing { icons.square } else { icons.play }}/>
    </button>
    <Slider
      aria-label="Time"
      aria-valuetext={words.seconds(@now)}
      min="0"
      max={last_step}
      position={@now}
      on.slide={go_to(value)}
    />
  </div>
}

// The step that's this share of the way across the charts.
fn step_at(share: F64) -> Step {
  (share * F64(last_step)).round().to_int_clamped(0, last_step)
}
