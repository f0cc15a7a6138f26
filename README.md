# Steering with a Delay

An interactive essay on why turning a controller up can make things worse. You first hold a shower
at 38°C by hand, through a pipe that takes three seconds. Then you build a PID controller one
colored band at a time, lengthen the pipe, limit the valve, and cure the windup with a cap. It ends
with every knob at once, and a map of which gains settle.

Drag the first valve to start its minute. Every other figure shows a whole run at once: move a
slider or pick an experiment, and point at the charts or press play to see any moment. Nothing is
saved or sent.

It's written in Stet, whose pages are experimental. It has only been tried in Chromium.

    stet run --watch                  # serves it at http://127.0.0.1:8080 (needs Node 22.15)
    stet prove --thorough
    stet test --thorough --scripts    # some of the tests need Chromium
    stet release                      # writes the site to site/dist

## The rules that it keeps

These are proved, for every run, whether a hand or a controller works the valve.

- **A valve change reaches the sensor after exactly the stated number of steps.** Take two runs on
  one rig whose openings first differ at some step, by however little. Their readings are the same
  until exactly that many steps later, when the wider one reads warmer. (`run.stet`)
- **The valve never moves beyond its limits.** It's never less than shut or past its widest, and
  never moves faster than its stroke allows. Within those limits it gets as near as it can to what
  it's asked. (`run.stet`, `valve.stet`)
- **A run is called settled only if it stays in the band for the rest of the displayed time.** The
  step that's given is the first from which it stays between 37°C and 39°C, and every run that's
  there for its last ten seconds is called settled. (`verdict.stet`)

So are these.

- A controller's run lasts the whole minute, and can't panic. Only the sum of its three terms moves
  the valve, and the accumulated term never passes its cap. (`controller.stet`)
- Each band is worked out to be as thick as its term, and the bands add up to what the valve is
  asked for, short of numbers that overflow 64 bits. (`bands.stet`)
- The overshoot is the hottest reading's distance above 38°C. A reading that's rounded for show is
  inside the band just when the exact one is. (`verdict.stet`)
- Setting a knob gives it that value, and moves no other. (`knobs.stet`)

## What's only tested

- That the terms and the temperatures are the right sizes. Runs with generated settings are
  compared, step by step, with a textbook loop in floating point.
- All that the page draws and says, including that it gives the proved rules the right run, and
  doesn't call a run by hand settled before its minute is up. Page tests read back the verdicts,
  lines, bands, pipe, bars and map. Their figures were worked out by hand or by a separate model.
- The outcome of each suggested experiment, and that each challenge can be met.
- Pausing, hidden tabs, interrupted drags, and fitting a phone.

## Choices where the brief was silent

- A step is a tenth of a second, and a run is a minute. The valve mixes 15°C and 65°C water, and the
  sensor has a six second time constant. The arithmetic is in whole numbers (`units.stet`).
- "Settled" is stricter than the brief asks: the stay has to last ten seconds. Otherwise a swinging
  run would count whenever the minute happened to end as it crossed the band.
- The valve has two limits, how far it opens and how fast. The first alone gives only a little
  overshoot, since it also limits how hot the water can get.
- The rate term looks at the sensor and not at the target, so it gives no kick at the first step.
- The valve's chart shows −65% to 150%, and cuts off bands beyond that. The numbers under it aren't cut.

## The code

All of it is in site/src, with each file's tests and styles beside it.

| | |
|-|-|
| The rules | `units`, `valve`, `rig`, `run`, `controller`, `verdict` |
| What's worked out for show | `bands`, `plot`, `pipework`, `survey`, `summary`, `words` |
| The essay | `app`, `essay`, `lessons`, `knobs` |
| The figures | `hand`, `attempts`, `figure`, `picture`, `charts`, `replay`, `working`, `formula`, `outcome`, `sweep`, `tuning_map` |

It uses Stet's look and icons, and the browser's own sliders. Of Stet's other parts, it leaves
widgets/range_slider since each slider has one thumb, widgets/tabs since the experiments are presets
of which none may be chosen, widgets/tooltips since a reading has to stay in view on a touch screen,
and extra/zoomable since a drag on the map picks a tuning. It has no tables.
