// A figure in which a controller works the valve, and the reader adjusts the controller.
import ./attempts
import ./bands { Side, Term }
import ./bars_view { BarsView }
import ./charts { Ghost, TemperatureChart, TimeAxis, ValveChart }
import ./controller { Terms, steer }
import ./formula { Formula }
import ./knobs { Knob, Settings }
import ./lessons { DashedRun, Lesson }
import ./map_view { MapView }
import ./margin_view { MarginView }
import ./outcome { Outcome }
import ./picture { RigPicture }
import ./replay { Replay }
import ./slider { Slider }
import ./summary { summarize }
import ./units { Step, steps_per_second }
import ./working { Working }

pub view Figure(lesson: Lesson) {
  var settings = lesson.experiments[0].settings
  var now: Step = 5 * steps_per_second
  live steered = steer(@settings.rig, @settings.tuning)
  live valve_scale = bands.scale(@steered.terms)
  live ghost = ghost_of(lesson.dashed_run, @settings)

  <figure id={lesson.id} class="bench" aria-label={lesson.title}>
    <div class="controls">
      <Outcome summary={summarize(@steered.run)}/>
      <div class="knobs">
        for knob in lesson.knobs {
          if knob.is_switch() {
            <Switch knob={knob} settings={edit @settings}/>
          } else {
            <KnobSlider knob={knob} settings={edit @settings}/>
          }
          // Each of the margin's cells stands under one of that slider's notches.
          if lesson.parts.has(:margin) and knob == :strength {
            <MarginView settings={edit @settings}/>
          }
        }
      </div>
      <Experiments lesson={lesson} settings={edit @settings}/>
      if lesson.parts.has(:bars) { <BarsView settings={edit @settings}/> }
      if lesson.parts.has(:formula) { <Formula settings={@settings} shown={lesson.terms}/> }
    </div>
    <div class="display">
      if lesson.parts.has(:picture) { <RigPicture run={@steered.run} now={@now}/> }
      if lesson.parts.has(:map) { <MapView settings={edit @settings}/> }
      <Replay now={edit @now}>
        <TemperatureChart run={@steered.run} now={@now} ceiling={lesson.ceiling} ghost={@ghost}/>
        <ValveChart run={@steered.run} now={@now} scale={@valve_scale} tuning={@settings.tuning}>
          for term in lesson.terms { <Band term={term} history={@steered.terms}/> }
        </ValveChart>
        <TimeAxis/>
      </Replay>
      <Working steered={@steered} tuning={@settings.tuning} shown={lesson.terms} now={@now}/>
    </div>
  </figure>
}

fn ghost_of(dashed_run: DashedRun, settings: Settings) -> Ghost? {
  match dashed_run {
    :nothing => none
    :baseline(label, resets) => {
      other = settings.with_defaults(resets)
      if other == settings { return none }
      Ghost { label, readings: steer(other.rig, other.tuning).run.readings }
    }
    :by_hand(label) => Ghost { label, readings: (try attempts.latest_on(settings.rig)).readings }
  }
}

view KnobSlider(knob: Knob, edit settings: Settings) {
  <label class="knob {knob.name}">
    <span>{knob.label}</span>
    <span class="setting">{@settings.describe(knob)}</span>
    <Slider
      aria-label={knob.label}
      aria-valuetext={@settings.describe(knob)}
      min={knob.low}
      max={knob.high}
      step={knob.step}
      position={@settings.get(knob)}
      on.slide={@settings.set(knob, value)}
    />
  </label>
}

view Switch(knob: Knob, edit settings: Settings) {
  <label class="switch">
    <input
      type="checkbox"
      role="switch"
      checked={@settings.get(knob) == knob.high}
      on.change={@settings.set(knob, if checked { knob.high } else { knob.low })}
    />
    {knob.label}
  </label>
}

// An experiment's note shows only while the settings are its own, so that it's true of the charts.
view Experiments(lesson: Lesson, edit settings: Settings) {
  <div class="choices" role="group" aria-label="Experiments">
    <span class="eyebrow">"Try these"</span>
    for experiment in lesson.experiments key experiment.label {
      <button
        class="small"
        aria-pressed={experiment.settings == @settings}
        on.click={@settings = experiment.settings}
      >
        {experiment.label}
      </button>
    }
  </div>
  <p class="note">{lesson.experiments.first_where(it => it.settings == @settings)?.note else ""}</p>
}

view Band(term: Term, history: List<Terms>) {
  for side in Side.all {
    <path class="band {term.name}" data-side={side.name} d={bands.outline(history, term, side)}/>
  }
}
