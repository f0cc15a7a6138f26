// What the page says about a run.
import ./run { Run }
import ./units { Temperature, last_step }
import ./verdict { in_tenths, judge, overshoot, target }
import ./words

pub type Tone = neutral | good | bad

pub data Summary { tone: Tone, headline: Text, detail: Text }

pub fn summarize(run: Run) -> Summary {
  if run.is_over() { of_finished(run) } else { of_unfinished(run) }
}

fn of_finished(run: Run) -> Summary {
  peak = describe_overshoot(run.readings)
  match judge(run.readings) {
    :settled(step) => Summary {
      tone: :good,
      headline: "Settled at {words.seconds(step)}",
      detail: "It stays in the band from then on. {peak}",
    }
    :too_late(step) => Summary {
      tone: :bad,
      headline: "Not settled",
      detail: "It's in the band for only the last {words.seconds(last_step - step)}. {peak}",
    }
    :unsettled => Summary {
      tone: :bad,
      headline: "Not settled",
      detail: "It ends {describe_miss(run.reading(last_step))}. {peak}",
    }
  }
}

// A run that's still going is never called settled, since it could yet leave the band.
fn of_unfinished(run: Run) -> Summary {
  now = run.size() - 1
  match judge(run.readings) {
    :settled(step) | :too_late(step) => Summary {
      tone: :neutral,
      headline: "In the band",
      detail: "That's {words.seconds(now - step)} so far. Keep it there to the end.",
    }
    :unsettled => Summary {
      tone: :neutral,
      headline: if run.reading(now) < target { "Too cold" } else { "Too hot" },
      detail: "The sensor reads {describe_miss(run.reading(now))}.",
    }
  }
}

fn describe_miss(reading: Temperature) -> Text {
  "{words.off_target(reading)} too {if reading < target { "cold" } else { "hot" }}"
}

fn describe_overshoot(readings: [Temperature]) -> Text {
  peak = target + overshoot(readings)
  if in_tenths(peak) == in_tenths(target) {
    "No overshoot."
  } else {
    "Overshoot: {words.off_target(peak)}."
  }
}
