# Reviews

## 2027-01-08, at 7e679f4: no bug found

I read the code, and tried the built site in Chromium. Touch was emulated, with no real phone.

- **400 settings of the workshop,** a quarter of them with the sliders at their ends, against a
  separate model: the headline, scald time, both lines, bands, cut-off's shading and words, margin,
  and 45 whole maps. Every difference came from the page's whole-number rounding, and in all but one
  run from a slow valve's speed, which is within README.md's one part in a thousand.
- **The essay:** all 26 experiments against their notes, the ticket's verdicts, stretches and
  counts, and "it scalds before it stops settling" at every pipe and strength.
- **By hand:** a real minute (60.1 s) with a drag held past its end, pausing, skipping twice,
  starting over, changing the pipe, and getting an earlier run back in the workshop.
- **The controls:** the keyboard at each end of the workshop's sliders, eight replays at once, and a
  tap on every square of the map and every cell of the margin. At 17 widths from 320 to 1280 px, the
  workshop's sliders held still and the page didn't overflow.

### For the owner to decide

1. **A scroll that starts on a slider changes her tuning, and there's no undo.** At 390 px, set the
   workshop's gains to 4.0, 0.45 and 5.0, for "Settled at 6.8 s". Swipe straight up from near the
   right end of "Present gain". The page scrolls, the gain jumps to 9.0, and it's "Not settled". A
   bare slider does the same in Chromium, so I haven't called it a bug. But on a phone the sliders
   fill the width between the charts and the verdict, so it's easy to do.
2. **"Safe" is about the sensor, and the water can be far hotter.** "As tuned" gets a tick, though
   the water at the shower head is above 43°C for 5.5 s, and peaks at 63°C (by my model) at 5.9 s.
   The picture's spray is deep red then, while the sensor reads 31.7°C. That follows the stated
   rule, but the essay speaks of someone standing under it, and implies that this run hurts nobody.
3. **The cut-off can make a scald hotter, and the essay only says that it comes too late.** With
   gains of 2.0, 0.30 and 8.0 on the 8 s pipe, the switch takes the overshoot from 8.2° to 14.7°.
   That's what the ticket's rule gives.
4. **Near the map's edges, a tap on a blank square picks a colored neighbor.** At 390 px, from "As
   tuned", a tap in the middle of the square for gains of 0.0 and 0.15 sets 0.5 and 0.15. That
   happens on 21 of the 861 squares, since Chromium moves the tap by some 5 to 7 px. The sliders and
   the verdict are true of the square that it picked, and no colored square was missed.

Already decided by the owner: the ring can be on green for a run that isn't safe. From "As tuned",
gains of 0.3 and 0.28 do that, and the headline rightly gives "Not settled" and a scald at 22.3 s.

## 2027-01-08, at fc8fe3b: two small bugs, and none in the numbers

I looked where the review above didn't, on the built site in Chromium. Touch and the contrast theme
were emulated, with no real phone or Windows machine.

- **The essay's figures,** against a separate whole-number model, with no tolerance: all 15,177
  settings of the six figures with one or two knobs, and 2,000 of the rate's. Also the workshop with
  its ten knobs at their ends, in all 1,024 ways. I compared the verdict, mark, both lines and the
  terms, and in the essay the dashed run and the picture's readings. Nothing differed.
- **Changing her mind:** 60 maps that were each interrupted up to 12 times, square by square, and
  bursts of clicks on the cut-off. Two jittery runs by hand kept their 0.5 s and 7 s delays exactly.
- **The browser:** Back with and without its cache, reloading, dark mode, a contrast theme, larger
  text, and a processor six times slower, on which the map takes 0.6 s and the minute keeps time.
- **Pointers:** a mouse on every square and bar, drags that end outside the map, the right button, a
  pen, the wheel and two fingers. At ten sizes, eight with touch and two of those a phone on its
  side, random settings moved no slider in any controller's figure.

### Bugs

1. **In a contrast theme, a run that scalds is drawn just like a safe one.** Turn on a Windows
   contrast theme, or emulate `forced-colors: active`, and look at "Go on, turn it up" as it opens.
   - The margin should tell ×0.3 to ×1.4, which are safe, from ×1.5 to ×2.4, which scald. README.md
     says that scalded is striped, and that nothing shows any other run as safe.
   - Apart from her own, all of those cells are the same empty box, and the key's samples for "safe"
     and "settled but scalded" are both blank. So the margin seems to run to ×2.4. The workshop's
     margin does the same. In the pipe's figure, the safe and scalded bars vanish unless chosen,
     though the 5.5 s pipe overshoots by 11.5°. The map's key and the sliders' tracks vanish too.
     The headline and the margin's line are still right.
2. **On a phone, the right quarter of the play button doesn't play.** At 390 px with touch, tap the
   play button under any of the eight controllers' charts, 31 px from its left edge. It's 36 px wide.
   - The replay should start, as it does for a tap in the middle.
   - The time slider takes the tap, so the moment jumps from 5.0 s to 0.0 s, and nothing plays. That
     happens from 27 px on. The slider's track can be seen running into the button.

### For the owner to decide

1. **A loop that's still swinging hard can get a tick.** From the workshop's "As tuned", set the
   gains to 3.0, 0.20 and 11.0, and the pipe to 2 s. It's "Settled at 47.1 s", and safe. But in the
   last ten seconds the valve still swings from 29% to 61%, which is water from 30°C to 45°C. That
   follows the rule, since the slow sensor stays in the band. It goes with item 2 above, but here
   the water is too hot even after the run has settled.
2. **A run by hand on the 0.5 s pipe is never drawn in the workshop.** Only a run on the same pipe
   is compared, and the workshop's shortest is 1.0 s. The page doesn't say so.
3. **With larger text, a small phone cuts off some keys.** At 360 px, with the browser's text at
   20 px, "without the accumulated term" loses its last 29 px. At 320 px the page overflows sideways.
