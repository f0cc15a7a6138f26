// What the page says about a run.
import ./run { Run }
import ./units { Step, Temperature, degree, last_step, steps_per_second }
import ./verdict { first_scald, in_tenths, judge, overshoot, scalds, scalds_at, settles }
import ./verdict { settles_at, target }
import ./words

pub type Tone = neutral | good | caution | bad

// Only this file can make one, so no figure can word a verdict of its own.
pub type Summary { pub readonly tone: Tone, pub readonly headline: Text, pub readonly detail: Text }

// What's said before a run by hand has begun.
pub const invitation = Summary {
  tone: :neutral,
  headline: "Open the valve",
  detail: "The minute starts when you move it. Get into the green band, and stay there.",
}

// A run that settles is told so, with the very time, and no other run is. It's in green only if the
// run never scalded.
pub spec fn Summary.is_true_of(self, run: Run) -> Bool {
  if settles(run) {
    (tone, ending) = if scalds(run) { (Tone.caution, ", but scalded") } else { (Tone.good, "") }
    @tone == tone and every step: Step {
      if settles_at(run, step) { @headline == "Settled at {step / 10}.{step % 10} s{ending}" }
    }
  } else if run.size() > 60 * steps_per_second {
    @tone == :bad and @headline == "Not settled"
  } else {
    @tone == :neutral and @headline == standing(run.reading(run.size() - 1))
  }
}

spec fn standing(latest: Temperature) -> Str {
  if latest < 37 * degree {
    "Too cold"
  } else if latest > 39 * degree {
    "Too hot"
  } else {
    "In the band"
  }
}

pub fn summarize(run: Run) -> Summary {
  claim never panics
  claim result.is_true_of(run)

  // Nobody is told "Settled" of a shower whose sensor is hot or cold as its chart ends.
  claim if result.headline.starts_with("Settled") {
    run.size() == last_step + 1 and (run.reading(last_step) - 38 * degree).abs() <= degree
  }

  // Nor is anyone given a tick for a shower whose sensor ever read a scald.
  claim if result.tone == :good {
    every reading in run.readings { reading <= 43 * degree }
  }

  // Whatever the headline, the sentence under it ends with the time of the first scald.
  claim every step: Step {
    if scalds_at(run, step) {
      result.detail.ends_with(" Scalded at {step / 10}.{step % 10} s.")
    }
  }

  scald = first_scald(run)
  var summary = describe_verdict(run, scald is not none)
  if scald is some(step) { summary.detail.add(" Scalded at {words.seconds(step)}.") }
  summary
}

fn describe_verdict(run: Run, has_scalded: Bool) -> Summary {
  now = run.size() - 1
  match judge(run) {
    :settled(step) => Summary {
      tone: if has_scalded { :caution } else { :good },
      headline: "Settled at {words.seconds(step)}{if has_scalded { ", but scalded" } else { "" }}",
      detail: "It stays in the band from then on. {describe_overshoot(run.readings)}",
    }
    :too_late(step) =>
      not_settled(run, "It's in the band for only the last {words.seconds(now - step)}.")
    :unsettled => not_settled(run, "It ends {describe_miss(run.reading(now))}.")
    :under_way(some(step)) => Summary {
      tone: :neutral,
      headline: "In the band",
      detail: "That's {words.seconds(now - step)} so far. Keep it there to the end.",
    }
    :under_way(none) => Summary {
      tone: :neutral,
      headline: if run.reading(now) < target { "Too cold" } else { "Too hot" },
      detail: "The sensor reads {describe_miss(run.reading(now))}.",
    }
  }
}

fn not_settled(run: Run, reason: Str) -> Summary {
  Summary {
    tone: :bad,
    headline: "Not settled",
    detail: "{reason} {describe_overshoot(run.readings)}",
  }
}

fn describe_miss(reading: Temperature) -> Text {
  "{words.off_target(reading)} too {if reading < target { "cold" } else { "hot" }}"
}

fn describe_overshoot(readings: [Temperature]) -> Text {
  peak = target + overshoot(readings)
  if in_tenths(peak) == in_tenths(target) {
    "No overshoot."
  } else {
    "Overshoot: {words.off_target(peak)}."
  }
}
