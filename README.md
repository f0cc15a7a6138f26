# Steering with a Delay

An interactive essay on why turning a controller up can make things worse. You first hold a shower
at 38°C by hand, through a pipe that takes three seconds. Then you build a PID controller one
colored band at a time, lengthen the pipe, turn the controller up until it scalds, limit the valve,
and cure the windup with a cap. It ends with every knob at once, a map of which gains are safe, and
a scald cut-off that comes too late.

Drag the first valve to start its minute. Every other figure shows a whole run at once: move a
slider or pick an experiment, and point at the charts or press play to see any moment. Nothing is
saved or sent.

It's written in Stet, whose pages are experimental. It has only been tried in Chromium.

    stet run --watch                  # serves it at http://127.0.0.1:8080 (needs Node 22.15)
    stet prove --thorough
    stet test --thorough --scripts    # some of the tests need Chromium, and test/ needs Python 3.10
    stet release                      # writes the site to site/dist

## Scalds, strength and the margin

- A run **scalds** if the sensor ever reads above 43°C. It's **safe** if it settles and never
  scalds. Nothing shows any other run as safe. A scald doesn't change whether or when a run settles.
- Settled, scalds and safe all go by the slow sensor. The water can be much hotter: "As tuned" is
  safe, and its water reaches 63°C. The valve can still be swinging in a settled run. The essay says
  so, and never says or implies that a run hurts nobody if its water passes 43°C.
- A reading prints above 43.0°C, and an overshoot above 5.0°, just when the exact one is above.
- The **strength**, from ×0.2 to ×3.0 by tenths, multiplies all three gains exactly, and leaves the
  cap alone. The pipe's delay, the valve's limits and "settled" are the same at every strength.
- The **margin** is a strip with a cell for each strength, and a line that sums it up. If her run is
  safe, that gives the unbroken stretch of safe strengths around hers. Otherwise it gives the
  nearest safe one, the lower on a tie, or says that there's none. Every strength that it calls
  safe, or sends her to, gives a safe run when she picks it.

## The scald cut-off

- Only the workshop has the switch. It starts off, and the experiments turn it off.
- With it on, the cut-off **acts** at just the steps at which the sensor reads above 43°C, however
  many times that happens. It then asks the valve to shut, in place of what the terms ask.
- The valve's limits outrank it. An instant valve is shut at that very step, and a slow one closes
  at its own speed.
- The three terms are worked out and drawn all the while, and the accumulated one keeps its cap.
- The valve's chart shades the steps at which it acts, and at those alone the line of terms says
  "cut off". The verdict, the margin and the map follow the switch, and her last run by hand stays.
- The switch changes no reading up to and including the first above 43°C. So it never hides a
  scald, and never changes which runs are safe. With it off, only the terms move the valve.

## Touch, themes and the heading

- **Scrolling a controller's figure never changes it.** A finger sets a slider, or the moment on the
  charts, only by a tap or by a drag of over 15 px that's more sideways than up or down. A finger
  that lands to stop a coasting page isn't a tap. The first figure's valve moves as soon as it's
  touched, and doesn't scroll the page. A mouse over the charts picks the moment that it's on.
- The whole of each play button plays and stops, and the time slider's thumb is under the cursor.
- **A run that scalds is never drawn like a safe one, in any theme.** In a contrast theme the words
  take the theme's colors, while the charts, cells, bars and keys keep their own. Every slider has a
  track.
- The heading gives the first figure's pipe. The chapters speak of the three second one.

## Limits

- A tap near the map's edge can pick a neighboring square. The sliders and the verdict are true of
  the square that was picked.
- A run by hand on the 0.5 s pipe is never drawn in the workshop, whose shortest pipe is 1.0 s.
- Larger text may not fit a small phone.

## The rules that it keeps

These are proved, for every run, whether a hand or a controller works the valve, at any strength.

- **A valve change reaches the sensor after exactly the stated number of steps.** Take two runs with
  the same plumbing, in which the valve's opening first differs at some step, by however little.
  Their readings are the same until exactly that many steps later, when the one that opened wider
  reads warmer. (`run.stet`)
- **The valve never moves beyond its limits.** It's never less than shut or past its widest, and
  it never opens or closes faster than its stated speed. Within those limits it gets as near as it
  can to what it's asked, and a slow valve moves at that speed to within one part in a thousand.
  (`run.stet`, `valve.stet`)
- **A run is called settled only if it stays in the band for the rest of the displayed time.** It
  has to have had its whole minute, and to read from 37°C to 39°C at every step of the last ten
  seconds. Every such run is called settled, at the first step from which it stays there.
  (`verdict.stet`)
- **A run is called safe just when it settles and never reads above 43°C.** That's the sensor's
  reading. The sensor is slow, so the water itself can be far hotter in a safe run. (`verdict.stet`)

Six parts of the page show "settled" or "safe". The answer that each is given to draw is proved.

| | |
|-|-|
| The headline | It's "Settled at" the right time just when the run settles. That's in the good tone if the run is safe, and otherwise it's in the warning tone, and adds "but scalded". Any other finished run is "Not settled". One that's still going is "Too cold", "Too hot" or "In the band", by its latest reading. Once a run has scalded, the sentence below ends with the time of its first reading above 43°C. (`summary.stet`) |
| The chart's mark | There is one just when the run settles, and it's at that step. (`plot.stet`) |
| The list of runs | It has the last four, newest first, each with its own number, pipe and headline. (`logbook.stet`) |
| The bars | There's one for each notch of the pipe's slider. It's safe, settled but scalded, or not settled, just as the run is with that pipe and the figure's other settings. Its peak is that run's overshoot. (`bars.stet`) |
| The map | A cell is shaded just when the run with its two gains, and every other setting as the reader has it, settles. Its shade is the first of 10, 20, 35 and 50 s by which that run has settled, and it's marked as safe just when the run is. Cells left from earlier settings never pass as current, and the counts of settled and safe cells are given only once all are current. (`map.stet`) |
| The margin | There's a cell for each strength from ×0.2 to ×3.0, which is true of the run with that strength and her other settings. The advice is the whole safe stretch around hers, or else the nearest safe strength, the lower on a tie, or else that there's none. Every strength that it shows as safe, or advises, gives a safe run. (`margin.stet`) |

These are proved too.

- A controller's run lasts the whole minute, and can't panic or hang. Except while the cut-off acts,
  only the sum of its three terms moves the valve. The accumulated term never passes its cap, at any
  strength, and the strength multiplies each gain before anything is rounded. (`controller.stet`)
- With the cut-off on, at every step that reads above 43°C the valve is shut, or is closing at its
  full speed. The terms are worked out from the readings in the same way whether it acts or not.
  (`controller.stet`)
- **The cut-off never hides a scald.** Its switch changes no reading up to and including the first
  above 43°C, so it doesn't change whether a run scalds, when it first does, or whether it's safe.
  After that first scald, it can make a run hotter or cooler, and change whether it settles.
  (`controller.stet`)
- The steps that the valve's chart is given to shade as "cut off" are just those at which the
  cut-off acts. (`cut_off.stet`)
- Each term's band is as thick as the term is large. The bands stack from zero with no gap or
  overlap, fit their chart's scale, and add up to the sum of the terms. That's what the valve is
  asked for, except while the cut-off acts. (`bands.stet`)
- The overshoot is the hottest reading's distance above 38°C. A reading that's rounded to tenths
  is inside the band, or above 43.0°C, just when the exact one is. (`verdict.stet`)
- Setting a knob puts its slider at that position, and moves no other. (`knobs.stet`)

## What's only tested

The proofs cover the numbers and the verdicts. They don't cover drawing them on the page.

- That each view gives the proved functions the right run or settings, and draws their answers. Page
  tests read back the headline, mark, list, bars, map and margin, with runs by hand that miss
  settling by a single step at either end. They also read back the lines, bands, axes, scald limit,
  formula and pipe. Their figures were worked out by hand or by a separate model.
- That the cut-off's stretches are shaded in the right places, that the line of terms says "cut off"
  at those steps alone, and that only the workshop has the switch, which the experiments turn off.
- That picking one of the margin's cells sets that strength and nothing else, and the words in which
  its advice is put.
- That a slider's position and label mean the delay, limit or gain that the run has, and that the
  charts span the minute that's judged.
- That the terms and the temperatures are the right sizes. Runs with generated settings are
  compared, step by step, with a textbook loop in floating point.
- A headline's icon, the rest of the sentence under it, and that a run that never scalds isn't said
  to have. Also how temperatures, overshoots, gains and percentages are printed.
- The outcome of each suggested experiment, and that each challenge can be met.
- That the heading gives the first figure's pipe, and that the small print's 63°C is right. The
  essay's words on harm are checked against the water, but only by looking for certain words.
- Real time, pausing, hidden tabs, interrupted drags, fitting a phone, and that no control covers
  another.
- That four kinds of swipe change nothing, from every controller's slider and each other kind of
  control, and that a tap, a drag, the keyboard and the mouse still set each slider. Touch is
  emulated, and no real phone has been tried. (`finger.tests`, test/coasting.py)
- That the margins' cells, the bars and their keys have the right pattern and hue in the light, dark
  and two contrast themes, and that a contrast theme keeps each mark's paint and each slider's track.
  The contrast themes are emulated too. (test/contrast.py)

That a slider's position is in range, that a run isn't advanced past its minute, and that a finished
map isn't advanced, are checked on every call. Nothing checks the style sheets' other colors.

## Choices where the brief was silent

- A step is a tenth of a second, and a run is a minute. The valve mixes 15°C and 65°C water, and the
  sensor has a six second time constant. The arithmetic is in whole numbers (`units.stet`).
- "Settled" is stricter than the brief asks: the stay has to last ten seconds. Otherwise a swinging
  run would count whenever the minute happened to end as it crossed the band.
- The valve has two limits, how far it opens and how fast. The first alone gives only a little
  overshoot, since it also limits how hot the water can get.
- While the map is being redone, the cells from earlier settings stay, in gray, so that none
  passes for safe.
- In the bars and the margin, safe is solid green, scalded is striped yellow, and not settled is
  hollow red. On the map a scalded square is yellow with a slash, and is still shaded by its time.
- The steps that are cut off are blue with an outline, and their key shows whenever the switch is on.
  At those steps the line of terms also says where the valve is, since a slow one may still be open.
- Away from ×1.0, the formula gives each gain with just the decimals that make it exact.
- The rate term looks at the sensor and not at the target, so it gives no kick at the first step.
- The valve's chart shows −65% to 150%, and more when the bands need it.

The owner has decided three more. The workshop's gain sliders are finer than the map, so near the
island's shore the ring can be on green for a run that isn't safe, and the essay says to go by the
headline. The page saves nothing, and has no undo. And the pipe's figure has no experiment that
turns the gains down, since that would give the cure away.

## The code

All of it is in site/src, with each file's tests and styles beside it. The scripts in test/ drive
Chromium themselves, since a page test can't turn on a contrast theme or leave the page coasting.

| | |
|-|-|
| The rules | `units`, `valve`, `rig`, `run`, `controller`, `verdict` |
| What's worked out for show | `bands`, `plot`, `cut_off`, `pipework`, `map`, `bars`, `margin`, `summary`, `logbook`, `words` |
| The essay | `app`, `essay`, `lessons`, `knobs` |
| The figures | `hand`, `attempts`, `figure`, `picture`, `charts`, `replay`, `working`, `formula`, `outcome`, `bars_view`, `map_view`, `margin_view`, `safety_key`, `slider`, `finger` |

It uses Stet's look, icons and tooltips, and the browser's own sliders. Of Stet's other parts, it
leaves widgets/range_slider since each slider has one thumb, widgets/tabs since the experiments are
presets of which none may be chosen, and extra/zoomable since a drag on the map picks a tuning. The
charts' readings aren't tooltips, since they have to stay in view on a touch screen. It has no
tables.
