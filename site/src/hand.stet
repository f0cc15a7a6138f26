// The first figure, in which the reader works the valve herself, in real time.
import icons { Icon }
import ./attempts { Attempts }
import ./charts { TemperatureChart, TimeAxis, ValveChart }
import ./frames
import ./outcome { Outcome }
import ./picture { RigPicture }
import ./plot { Scale }
import ./rig { Delay, Rig }
import ./run { Run }
import ./summary { invitation, summarize }
import ./units { percent, steps_per_second }
import ./words

const step_ms = 1000.0 / F64(steps_per_second)

pub table PipeLength | delay: Delay | in_words: Str {
  short              | 5            | "half a second"
  usual              | 30           | "three seconds"
  long               | 70           | "seven seconds"
}

pub var chosen_pipe = PipeLength.usual
var run = Run(Rig { delay: @chosen_pipe.delay })

// Where the reader is holding the valve, in percent.
var handle = 0
var is_flowing = false

live has_begun = @is_flowing or @run.size() > 0

// Before the first step this is -1, where a run is cold and its valve is shut.
live now = @run.size() - 1

task flow {
  run while @is_flowing

  var owed_ms = 0.0
  await frames.run_until(
    () => @run.is_over(),
    elapsed_ms => {
      owed_ms += elapsed_ms
      while owed_ms >= step_ms and not @run.is_over() {
        take_step()
        owed_ms -= step_ms
      }
    },
  )

  @is_flowing = false
}

fn take_step() {
  @run.advance(@handle * percent)
  if @run.is_over() { attempts.record(@run) }
}

fn turn_valve(opening: Int) {
  @handle = opening
  @is_flowing = not @run.is_over()
}

// Plays out the rest of the minute at once, with the valve left where it is.
fn let_go() {
  while not @run.is_over() { take_step() }
  @is_flowing = false
}

fn start_over(choice: PipeLength) {
  @chosen_pipe = choice
  @run = Run(Rig { delay: choice.delay })
  @handle = 0
  @is_flowing = false
}

pub view HandFigure() {
  <figure id="hand" class="bench" aria-label="Work the valve by hand">
    <div class="controls">
      <Outcome summary={if @has_begun { summarize(@run) } else { invitation }}/>
      <label class="knob handle" class.waiting={not @has_begun}>
        <span>"Hot water valve"</span>
        <span class="setting">"{@handle}% open"</span>
        <input
          type="range"
          aria-label="Hot water valve"
          min="0"
          max="100"
          disabled={@run.is_over()}
          value={@handle}
          on.input={turn_valve(value)}
        />
      </label>
      <Buttons/>
      <PipeChoices/>
      <Attempts/>
    </div>
    <div class="display">
      <RigPicture run={@run} now={@now}/>
      <TemperatureChart run={@run} now={@now} ceiling={56}/>
      <ValveChart run={@run} now={@now} scale={Scale { low: -800, high: 10_800 }}></ValveChart>
      <TimeAxis/>
    </div>
  </figure>
}

view Buttons() {
  live is_under_way = @has_begun and not @run.is_over()

  <div class="buttons">
    <button class="small" disabled={not @is_under_way} on.click={@is_flowing = not @is_flowing}>
      if @is_under_way and not @is_flowing {
        <Icon name={icons.play}/>
        "Resume"
      } else {
        <Icon name={icons.pause}/>
        "Pause"
      }
    </button>
    <button class="small" disabled={not @is_under_way} on.click={let_go()}>
      <Icon name={icons.fast_forward}/>
      "Let go and skip ahead"
    </button>
    <button
      class="small"
      class.primary={@run.is_over()}
      disabled={not @has_begun}
      on.click={start_over(@chosen_pipe)}
    >
      <Icon name={icons.rotate_ccw}/>
      "Start over"
    </button>
  </div>
}

view PipeChoices() {
  <div class="choices" role="group" aria-label="Start over with another pipe">
    <span class="eyebrow">"Start over with another pipe"</span>
    for choice in PipeLength.all {
      <button
        class="small"
        aria-pressed={choice == @chosen_pipe}
        on.click={if choice != @chosen_pipe { start_over(choice) }}
      >
        {words.seconds(choice.delay)}
      </button>
    }
  </div>
}
