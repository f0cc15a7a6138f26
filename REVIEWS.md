# Reviews

## 2027-01-08, at 7e679f4: no bug found

I read the code, and tried the built site in Chromium. Touch was emulated, with no real phone.

- **400 settings of the workshop,** a quarter of them with the sliders at their ends, against a
  separate model: the headline, scald time, both lines, bands, cut-off's shading and words, margin,
  and 45 whole maps. Every difference came from the page's whole-number rounding, and in all but one
  run from a slow valve's speed, which is within README.md's one part in a thousand.
- **The essay:** all 26 experiments against their notes, the ticket's verdicts, stretches and
  counts, and "it scalds before it stops settling" at every pipe and strength.
- **By hand:** a real minute (60.1 s) with a drag held past its end, pausing, skipping twice,
  starting over, changing the pipe, and getting an earlier run back in the workshop.
- **The controls:** the keyboard at each end of the workshop's sliders, eight replays at once, and a
  tap on every square of the map and every cell of the margin. At 17 widths from 320 to 1280 px, the
  workshop's sliders held still and the page didn't overflow.

### For the owner to decide

1. **A scroll that starts on a slider changes her tuning, and there's no undo.** At 390 px, set the
   workshop's gains to 4.0, 0.45 and 5.0, for "Settled at 6.8 s". Swipe straight up from near the
   right end of "Present gain". The page scrolls, the gain jumps to 9.0, and it's "Not settled". A
   bare slider does the same in Chromium, so I haven't called it a bug. But on a phone the sliders
   fill the width between the charts and the verdict, so it's easy to do.
2. **"Safe" is about the sensor, and the water can be far hotter.** "As tuned" gets a tick, though
   the water at the shower head is above 43°C for 5.5 s, and peaks at 63°C (by my model) at 5.9 s.
   The picture's spray is deep red then, while the sensor reads 31.7°C. That follows the stated
   rule, but the essay speaks of someone standing under it, and implies that this run hurts nobody.
3. **The cut-off can make a scald hotter, and the essay only says that it comes too late.** With
   gains of 2.0, 0.30 and 8.0 on the 8 s pipe, the switch takes the overshoot from 8.2° to 14.7°.
   That's what the ticket's rule gives.
4. **Near the map's edges, a tap on a blank square picks a colored neighbor.** At 390 px, from "As
   tuned", a tap in the middle of the square for gains of 0.0 and 0.15 sets 0.5 and 0.15. That
   happens on 21 of the 861 squares, since Chromium moves the tap by some 5 to 7 px. The sliders and
   the verdict are true of the square that it picked, and no colored square was missed.

Already decided by the owner: the ring can be on green for a run that isn't safe. From "As tuned",
gains of 0.3 and 0.28 do that, and the headline rightly gives "Not settled" and a scald at 22.3 s.
