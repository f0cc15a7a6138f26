// Ways to move through a run that's already been worked out.
import icons { Icon }
import ./units { Step, last_step, steps_per_second }
import ./words

// A replay runs this many times faster than life.
pub const speed = 3
const steps_per_ms = F64(speed * steps_per_second) / 1000.0
const longest_frame_ms = 250.0

// A finger has to go this many pixels sideways before it counts as a drag.
const shortest_drag = 8.0

// `children` are the charts. Pointing at them moves `now`, and so do the button and the slider
// below them.
pub view Replay(edit now: Step, children: view()) {
  var is_playing = false

  // Where a finger landed, for as long as it might only be scrolling the page.
  var landing: (F64, F64)? = none

  task play {
    run while @is_playing

    var last_frame = await Window.next_frame(), position = F64(@now)
    while @now < last_step {
      frame = await Window.next_frame()
      position += min(frame - last_frame, longest_frame_ms) * steps_per_ms
      last_frame = frame
      @now = position.to_int_clamped(0, last_step)
    }

    @is_playing = false
  }

  fn go_to(step: Step) {
    @is_playing = false
    @now = step
  }

  fn follow_finger(event: PointerEvent) {
    if @landing is some((x, y)) {
      if (event.x - x).abs() < max((event.y - y).abs(), shortest_drag) { return }
      @landing = none
    }

    go_to(step_under(event))
  }

  fn toggle() {
    if not @is_playing { @now = 0 }
    @is_playing = not @is_playing
  }

  <div class="charts">
    children()
    <div
      class="scrubber"
      on.pointerdown={
        if event.touch { @landing = (event.x, event.y) } else { go_to(step_under(event)) }
      }
      on.pointermove={
        if event.touch { follow_finger(event) } else if not @is_playing { go_to(step_under(event)) }
      }
      on.pointerup={if event.touch { go_to(step_under(event)) }}
    ></div>
  </div>
  <div class="transport">
    <button
      class="icon small"
      aria-label={if @is_playing { "Stop" } else { "Replay from the start" }}
      data-tip="Replay at {speed} times life speed"
      on.click={toggle()}
    >
      <Icon name={if @is_playing { icons.square } else { icons.play }}/>
    </button>
    <input
      type="range"
      aria-label="Time"
      aria-valuetext={words.seconds(@now)}
      min="0"
      max={last_step}
      value={@now}
      on.input={go_to(value)}
    />
  </div>
}

fn step_under(event: PointerEvent) -> Step {
  (event.x / event.width * F64(last_step)).round().to_int_clamped(0, last_step)
}
