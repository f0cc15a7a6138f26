# Steering with a Delay

This is an interactive essay on why turning a controller up can make things worse. The reader first
holds a shower at 38°C by hand, through a pipe that takes three seconds. Then she builds a PID
controller one colored band at a time, lengthens the pipe, turns the controller up until it scalds,
limits the valve, and cures the windup with a cap. It ends in a workshop that has every knob at
once, a map of which gains are safe, and a scald cut-off that comes too late.

Dragging the first valve starts its minute. Every other figure shows a whole run at once. She moves
a slider or picks an experiment, and points at the charts or presses play to see any moment. The
page has no server, saves and sends nothing, and has no undo.

## Running it

It's written in Stet, whose pages are experimental, and it has only been tried in Chromium. Serving
it needs Node 22.15. Some of the tests need Chromium, and the scripts in test/ need Python 3.10.

    stet run --watch                  # Serves it at http://127.0.0.1:8080.
    stet prove --thorough             # Proves the claims.
    stet test --thorough --scripts    # Runs every test, in about four minutes.
    stet release                      # Writes the site to site/dist.

## An example

1. Open the page, and scroll to "Go on, turn it up".
2. Choose "Turned up". The headline is "Settled at 21.0 s, but scalded", and the margin, which is
   the strip under the strength's slider, says "Turn it down to ×1.4".
3. Pick the margin's last green cell. The headline is now "Settled at 12.6 s", with "Overshoot:
   4.1°." The margin says "Safe from ×0.3 to ×1.4", and the formula's gains are 4.2, 0.56 and 3.5.

This command takes those steps, and checks each of those answers.

    stet test site/src/margin_view.tests --only "last green cell"

## The model

A step is a tenth of a second, and a run is a minute. The valve mixes 15°C and 65°C water, and it
can be limited both in how far it opens and in how fast. The sensor has a six second time constant.
The controller's rate term looks at the sensor and not at the target, so it gives no kick at the
first step. All of the arithmetic is in whole numbers (`units.stet`).

## What's proved

### The brief's three rules

These hold for every run, whether a hand or a controller works the valve, and at any strength.

1. **A valve change reaches the sensor after exactly the stated number of steps.** Take two runs
   with the same plumbing, in which the valve's opening first differs at some step, by however
   little. Their readings are the same until exactly that many steps later, when the one that opened
   wider reads warmer. (`run.stet`)
2. **The valve never moves beyond its limits.** It's never less than shut or past its widest, and it
   never opens or closes faster than its stated speed. Within those limits it gets as near as it can
   to what it's asked, and a slow valve moves at that speed to within one part in a thousand.
   (`run.stet`, `valve.stet`)
3. **A run is called settled only if it stays in the band for the rest of the displayed time.** It
   has to have had its whole minute, and to read from 37°C to 39°C at every step of the last ten
   seconds, so that a swing that happens to end in the band doesn't count. Every such run is called
   settled, at the first step from which it stays there, whether or not it scalded. (`verdict.stet`)

### Scalds and the controller

- A run **scalds** if the sensor ever reads above 43°C. It's called **safe** just when it settles
  and never scalds. (`verdict.stet`)
- The overshoot is the hottest reading's distance above 38°C. A reading that's rounded to tenths is
  inside the band, or above 43.0°C, just when the exact one is. (`verdict.stet`)
- A controller's run lasts the whole minute, and can't panic or hang. Except while the cut-off acts,
  only the sum of its three terms moves the valve. (`controller.stet`)
- The **strength**, from ×0.2 to ×3.0 by tenths, multiplies all three gains before anything is
  rounded. The accumulated term never passes its cap, which is the same at every strength.
  (`controller.stet`)
- Setting a knob puts it at that position, and moves no other. (`knobs.stet`)

### The scald cut-off

- With its switch on, the cut-off **acts** at just the steps at which the sensor reads above 43°C,
  however many times that happens. It then asks the valve to shut, in place of what the terms ask.
  An instant valve is shut at that very step, and a slow one closes at its own full speed.
  (`controller.stet`)
- The three terms are worked out from the readings in the same way whether it acts or not.
  (`controller.stet`)
- It never hides a scald. Its switch changes no reading up to and including the first above 43°C, so
  it doesn't change whether a run scalds, when it first does, or whether it's safe.
  (`controller.stet`)

### What each part of the page is given to draw

- The **headline** is "Settled at" the right time just when the run settles. That's in the good tone
  if the run is safe, and otherwise it's in the warning tone, and adds "but scalded". Any other
  finished run is "Not settled". One that's still going is "Too cold", "Too hot" or "In the band",
  by its latest reading. Once a run has scalded, the sentence below ends with the time of its first
  reading above 43°C. (`summary.stet`)
- The temperature chart has a **mark** just when the run settles, and it's at that step.
  (`plot.stet`)
- The valve's chart shades just the steps at which the cut-off acts. (`cut_off.stet`)
- Each term's **band** is as thick as the term is large. The bands stack from zero with no gap or
  overlap, fit their chart's scale, and add up to the sum of the terms. (`bands.stet`)
- The **list of runs** by hand has the last four, newest first, each with its own number, pipe and
  headline. (`logbook.stet`)
- There's one **bar** for each notch of the pipe's slider. It's safe, settled but scalded, or not
  settled, just as the run is with that pipe and the figure's other settings. Its peak is that run's
  overshoot. (`bars.stet`)
- The **margin** has a cell for each strength, which tells in the same way of the run with that
  strength and her other settings. If her own run is safe, its advice is the whole unbroken stretch
  of safe strengths around hers. Otherwise it's the nearest safe one, the lower on a tie, or else
  that there's none. Every strength that it shows as safe, or advises, gives a safe run.
  (`margin.stet`)
- A square of the **map** is shaded just when the run with its two gains, and every other setting as
  she has it, settles. Its shade is the first of 10, 20, 35 and 50 s by which that run has settled,
  and it's safe or scalded just as the run is. Squares that are left from earlier settings never
  pass as current, and the counts of settled and safe squares are given only once all are current.
  (`map.stet`)

That a knob's position is in range, that a run isn't advanced past its minute, and that a finished
map isn't advanced, are checked on every call.

## What's only tested

The proofs cover the numbers and the verdicts. They don't cover drawing them, or working the page.
So these rules rest on tests, whose figures were mostly worked out by hand or by a separate model.

### The figures

- Each view gives the proved functions the right run or settings, and draws their answers. The tests
  read back every part above, and the lines, axes, scald limit, dashed run, formula and pipe. They
  include runs by hand that miss settling by a single step at either end.
- The terms and the temperatures are the right sizes. Runs with generated settings are compared,
  step by step, with a textbook loop in floating point.
- A slider's position and label mean the delay, limit or gain that the run has, and the charts span
  the minute that's judged. The valve's chart shows −65% to 150%, and more when the bands need it.
- Picking one of the margin's cells sets that strength and nothing else.
- Only the workshop has the cut-off's switch. It starts off, and the experiments turn it off. The
  verdict, the margin and the map follow it, while her last run by hand stays drawn.
- The line of terms says "cut off" at just the steps at which the cut-off acts, and says where the
  valve is, since a slow one may still be open. The bands are still drawn there. The chart's key for
  those steps shows whenever the switch is on.
- The first figure keeps real time, can be paused, and waits while its tab is hidden. A replay waits
  too.

### The words

- A headline's icon, the rest of the sentence under it, and the wording of the margin's advice agree
  with the run. A run that never scalds isn't said to have.
- Temperatures, gains and percentages are printed correctly, and an overshoot prints above 5.0° just
  when the exact one is above. Away from ×1.0, the formula gives each gain with just the decimals
  that make it exact.
- The heading gives the first figure's pipe, while the chapters speak of the three second one.
- Each experiment turns out as its note says, and each challenge can be met. The pipe's figure has
  no experiment that turns the gains down, since that would give the cure away.
- The essay says what its verdicts miss (see below), and never says or implies that a run hurts
  nobody if its water passes 43°C. That's checked only by looking for certain words.

### Fingers and layout

- Scrolling a controller's figure never changes it. A finger sets a slider, or the moment on the
  charts, only by a tap or by a drag of over 15 px that's more sideways than up or down. On the map,
  only its tap picks a tuning. A finger that lands to stop a coasting page isn't a tap, and nor is
  one that's interrupted. (`finger.tests`, test/coasting.py)
- The keyboard and the mouse set every slider too, and a mouse over the charts picks the moment that
  it's on.
- The page fits a phone, and no control covers another. The whole of each play button plays and
  stops, and the time slider's thumb is under the charts' cursor.

### Colors and themes

- A run that scalds is never drawn like a safe one, in any theme. In the bars and the margin, safe
  is solid green, scalded is striped yellow, and not settled is hollow red. On the map a scalded
  square is yellow with a slash.
- In a contrast theme the words take the theme's colors, while the charts, cells, bars and keys keep
  their own, and every slider has a track. (test/contrast.py)

Touch and the contrast themes are emulated, and no real phone or Windows machine has been tried.

## What isn't checked

The first figure's valve moves as soon as it's touched, and doesn't scroll the page, but no test
puts a finger on it. Nor does any test read the style sheets' other colors. Two of those matter:
the map's squares from earlier settings stay in gray while it's redone, so that none passes for
safe, and the steps that are cut off are blue with an outline.

## What the verdicts miss

- Settled, scalds and safe all go by the slow sensor, and the water can be much hotter. "As tuned"
  is safe, and its water reaches 63°C. The valve can still be swinging in a settled run.
- After the first scald, the cut-off can make a run hotter or cooler, and can change whether it
  settles. With gains of 2.0, 0.30 and 8.0 on the 8 s pipe, it takes the overshoot from 8.2° to
  14.7°.
- The workshop's gain sliders are finer than the map, so near the island's shore the ring can be on
  green for a run that isn't safe. The essay says to go by the headline.

## Limits

- A tap near the map's edge can pick a neighboring square. The sliders and the verdict are true of
  the square that was picked.
- A run by hand on the 0.5 s pipe is never drawn in the workshop, whose shortest pipe is 1.0 s.
- Larger text may not fit a small phone.

## The code

All of it is in site/src, with each file's tests and styles beside it.

- The simulation and its verdicts are in `units`, `valve`, `rig`, `run`, `controller` and `verdict`.
- The essay is in `app` and `essay`. Each of the `lessons` says what one figure shows: its `knobs`,
  its parts, its dashed run and its experiments.
- `hand` draws the first figure, with its `attempts`, and `figure` draws each of the others from its
  lesson. They're made of `outcome`, `picture`, `charts`, `replay`, `working` and `formula`.
- `bands`, `plot`, `cut_off`, `pipework`, `summary`, `logbook` and `words` work out what those show.
- `bars`, `margin` and `map` each work out many runs at once, and `bars_view`, `margin_view` and
  `map_view` draw them. The first two share `safety_key`.
- `finger` tells a tap or a drag from a scroll, for `slider` and `replay`. `frames` has the loop
  that keeps real time.

The tests share helpers.tests. The spec functions, and the textbook loop in controller.tests, look
like copies of the code that they check. They're kept apart so that one slip can't change both. The
scripts in test/ drive Chromium themselves, since a page test can't turn on a contrast theme or
leave the page coasting.

The page uses Stet's look, icons and tooltips, and the browser's own sliders. Of Stet's other parts,
it leaves widgets/range_slider since each slider has one thumb, widgets/tabs since the experiments
are presets of which none may be chosen, extra/zoomable since a drag on the map picks a tuning, and
extra/gestures since that needs a finger not to scroll the page. The charts' readings aren't
tooltips, since they have to stay in view on a touch screen. It has no tables.
