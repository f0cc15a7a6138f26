// The bars that show how one controller fares at every length of pipe.
import ./controller { steer }
import ./knobs { Knob, Settings }
import ./rig { Delay, Rig }
import ./units { Temperature }
import ./verdict { Safety, overshoot, safety, target }

pub data Bar { key delay: Delay, peak: Temperature, safety: Safety }

// A bar tells of the run that the figure would show with that pipe, and nothing else changed.
spec fn Bar.is_true_of(self, settings: Settings) -> Bool {
  run = steer(Rig { ..settings.rig, delay: @delay }, settings.tuning).run
  @safety.is_true_of(run) and @peak == target + overshoot(run.readings)
}

fn bar(settings: Settings, delay: Delay) -> Bar {
  claim result.delay == delay and result.is_true_of(settings)

  run = steer(Rig { ..settings.rig, delay }, settings.tuning).run
  Bar { delay, peak: target + overshoot(run.readings), safety: safety(run) }
}

// What the bars depend on, which is every setting but the pipe.
pub fn conditions(settings: Settings) -> Settings {
  claim every it: Bar { it.is_true_of(result) == it.is_true_of(settings) }

  Settings { ..settings, rig: Rig { ..settings.rig, delay: Knob.delay.low } }
}

// One bar for each half second from 1 s to 8 s, which are the notches of the pipe's slider.
pub fn at_every_length(settings: Settings) -> List<Bar> {
  claim never panics
  claim result.size == 15
  claim every i, it in result { it.delay == 10 + 5 * i and it.is_true_of(settings) }

  slider = Knob.delay
  count = (slider.high - slider.low) / slider.step + 1
  List.filled_by(count, i => bar(settings, slider.low + i * slider.step))
}
