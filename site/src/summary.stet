// What the page says about a run.
import ./run { Run }
import ./units { Temperature }
import ./verdict { in_tenths, judge, overshoot, target }
import ./words

pub type Tone = neutral | good | bad

pub data Summary { tone: Tone, headline: Text, detail: Text }

pub fn summarize(run: Run) -> Summary {
  now = run.size() - 1
  match judge(run) {
    :settled(step) => Summary {
      tone: :good,
      headline: "Settled at {words.seconds(step)}",
      detail: "It stays in the band from then on. {describe_overshoot(run.readings)}",
    }
    :too_late(step) =>
      not_settled(run, "It's in the band for only the last {words.seconds(now - step)}.")
    :unsettled => not_settled(run, "It ends {describe_miss(run.reading(now))}.")
    :under_way(some(step)) => Summary {
      tone: :neutral,
      headline: "In the band",
      detail: "That's {words.seconds(now - step)} so far. Keep it there to the end.",
    }
    :under_way(none) => Summary {
      tone: :neutral,
      headline: if run.reading(now) < target { "Too cold" } else { "Too hot" },
      detail: "The sensor reads {describe_miss(run.reading(now))}.",
    }
  }
}

fn not_settled(run: Run, reason: Str) -> Summary {
  Summary {
    tone: :bad,
    headline: "Not settled",
    detail: "{reason} {describe_overshoot(run.readings)}",
  }
}

fn describe_miss(reading: Temperature) -> Text {
  "{words.off_target(reading)} too {if reading < target { "cold" } else { "hot" }}"
}

fn describe_overshoot(readings: [Temperature]) -> Text {
  peak = target + overshoot(readings)
  if in_tenths(peak) == in_tenths(target) {
    "No overshoot."
  } else {
    "Overshoot: {words.off_target(peak)}."
  }
}
