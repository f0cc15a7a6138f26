// What each of the essay's figures offers, and the experiments that it suggests.
import ./bands { Term }
import ./controller { Tuning }
import ./knobs { Knob, Settings }
import ./rig { Rig }
import ./units { percent, steps_per_second }
import ./valve { Valve }

pub data Experiment { label: Text, settings: Settings, note: Text }

// What a figure may show, beyond the verdict, the charts and the line of terms that they all have.
pub type Part =
  // The rig, at the moment that's chosen.
  | picture
  // The controller, written out with its gains.
  | formula
  // These three show many runs at once: at every pipe, at every strength, and at every two gains.
  | bars
  | margin
  | map

// The run that's drawn as a dashed line, to compare hers with.
pub type DashedRun =
  | nothing
  // The same controller and rig, but with these knobs put back to their defaults.
  | baseline(label: Text, resets: List<Knob>)
  // The last run that she finished by hand on the very same rig.
  | by_hand(label: Text)

pub data Lesson {
  id: Literal,
  title: Text,
  // The terms that have been introduced so far, in that order.
  terms: List<Term> = [:present, :accumulated, :rate],
  knobs: List<Knob>,
  parts: List<Part>,
  dashed_run: DashedRun,
  // The top of the temperature chart, in degrees.
  ceiling: Int = 57,
  // The figure opens on the first of these.
  experiments: List<Experiment>,
}
  // The margin is drawn under the strength's slider, so it needs that knob.
  where knobs.has(:strength) or not parts.has(:margin)

pub const present = Lesson {
  id: "present",
  title: "A controller that answers the present error",
  terms: [:present],
  knobs: [:present],
  parts: [:picture, :formula],
  dashed_run: :nothing,
  ceiling: 48,
  experiments: [
    Experiment {
      label: "Gentle",
      settings: Settings { tuning: Tuning { present: 200 } },
      note: "Calm, and cold. The water comes to rest half way to the target.",
    },
    Experiment {
      label: "Firm",
      settings: Settings { tuning: Tuning { present: 500 } },
      note: "Closer, but now it rings like a bell, and it still comes to rest short.",
    },
    Experiment {
      label: "Fierce",
      settings: Settings { tuning: Tuning { present: 800 } },
      note: "The swings never die away. It happens to be in the band as the minute ends, but it's only passing through.",
    },
  ],
}

pub const accumulated = Lesson {
  id: "accumulated",
  title: "A controller that also answers the accumulated error",
  terms: [:present, :accumulated],
  knobs: [:present, :accumulated],
  parts: [:picture, :formula],
  dashed_run: :baseline("without the accumulated term", resets: [:accumulated]),
  experiments: [
    Experiment {
      label: "Patient",
      settings: Settings { tuning: Tuning { present: 200, accumulated: 10 } },
      note: "The gap is closing at last, but a minute isn't long enough.",
    },
    Experiment {
      label: "Just so",
      settings: Settings { tuning: Tuning { present: 200, accumulated: 30 } },
      note: "Watch the handover. As the amber band fades, the violet one takes up the whole 46%.",
    },
    Experiment {
      label: "Impatient",
      settings: Settings { tuning: Tuning { present: 200, accumulated: 120 } },
      note: "It piles up far too much while it waits for news, and can only pay that back by being wrong the other way.",
    },
  ],
}

// The tuning that the chapter on the rate arrives at, and that the later ones put to the test.
const well_tuned = Tuning { present: 300, accumulated: 40, rate: 250 }

pub const rate = Lesson {
  id: "rate",
  title: "A controller that also answers the rate of change",
  knobs: [:present, :accumulated, :rate],
  parts: [:picture, :formula],
  dashed_run: :baseline("without the rate term", resets: [:rate]),
  ceiling: 48,
  experiments: [
    Experiment {
      label: "No brake",
      settings: Settings { tuning: Tuning { ..well_tuned, rate: 0 } },
      note: "Quick off the mark, but it sails through the band and has to come back.",
    },
    Experiment {
      label: "A touch",
      settings: Settings { tuning: well_tuned },
      note: "A sliver of teal below zero eases the valve off early, and the reading glides into the band.",
    },
    Experiment {
      label: "Jumpy",
      settings: Settings { tuning: Tuning { ..well_tuned, rate: 1200 } },
      note: "Each jerk of the valve comes back three seconds later, and sets off another.",
    },
  ],
}

pub const pipe = Lesson {
  id: "pipe",
  title: "The same controller on a longer pipe",
  knobs: [:delay],
  parts: [:picture, :formula, :bars],
  dashed_run: :baseline("with the 3 s pipe", resets: [:delay]),
  ceiling: 58,
  experiments: [
    Experiment {
      label: "As tuned",
      settings: Settings { tuning: well_tuned },
      note: "This is the pipe that it was tuned for.",
    },
    Experiment {
      label: "Longer",
      settings: Settings { rig: Rig { delay: 45 }, tuning: well_tuned },
      note: "Half as much pipe again, and three times as long to settle.",
    },
    Experiment {
      label: "Longest",
      settings: Settings { rig: Rig { delay: 80 }, tuning: well_tuned },
      note: "Scalding, then cold, then scalding again.",
    },
  ],
}

pub const strength = Lesson {
  id: "strength",
  title: "The same controller, turned up or down",
  knobs: [:strength, :delay],
  parts: [:picture, :formula, :margin],
  dashed_run: :baseline("at ×1.0", resets: [:strength]),
  experiments: [
    Experiment {
      label: "As tuned",
      settings: Settings { tuning: well_tuned },
      note: "Quick, and safe by the sensor. How far can you turn it up before the reading passes 43°C?",
    },
    Experiment {
      label: "Turned up",
      settings: Settings { tuning: Tuning { ..well_tuned, strength: 20 } },
      note: "Twice the effort. It scalds, and takes more than twice as long to settle.",
    },
    Experiment {
      label: "Long pipe, turned up",
      settings: Settings { rig: Rig { delay: 60 }, tuning: Tuning { ..well_tuned, strength: 15 } },
      note: "It was swinging already. Trying harder only makes the swings wider.",
    },
    Experiment {
      label: "Long pipe, turned down",
      settings: Settings { rig: Rig { delay: 60 }, tuning: Tuning { ..well_tuned, strength: 4 } },
      note: "Less than half the effort. It takes its time, and nobody is hurt.",
    },
  ],
}

const slow = Rig { valve: Valve { stroke: 20 * steps_per_second } }

pub const limits = Lesson {
  id: "limits",
  title: "The same controller with a limited valve",
  knobs: [:widest, :stroke],
  parts: [:picture, :formula],
  dashed_run: :baseline("with a perfect valve", resets: [:widest, :stroke]),
  experiments: [
    Experiment {
      label: "Perfect",
      settings: Settings { tuning: well_tuned },
      note: "The valve's line is the sum of the bands, since it does all that it's asked.",
    },
    Experiment {
      label: "Narrow",
      settings: Settings { rig: Rig { valve: Valve { widest: 55 * percent } }, tuning: well_tuned },
      note: "55% is plenty to hold 38°C. Yet with less hot water to give, it overshoots more.",
    },
    Experiment {
      label: "Slow",
      settings: Settings { rig: slow, tuning: well_tuned },
      note: "The violet band alone climbs past 100%, and keeps the valve opening after the water is warm enough.",
    },
  ],
}

pub const cap = Lesson {
  id: "cap",
  title: "A cap on the accumulated term, with a valve that takes 20 seconds to open",
  knobs: [:cap, :sag],
  parts: [:picture, :formula],
  dashed_run: :baseline("with no cap", resets: [:cap]),
  experiments: [
    Experiment {
      label: "No cap",
      settings: Settings { rig: slow, tuning: well_tuned },
      note: "The slow valve again, fully wound up.",
    },
    Experiment {
      label: "Snug",
      settings: Settings { rig: slow, tuning: Tuning { ..well_tuned, cap: 48 * percent } },
      note: "There's almost nothing to unwind, and most of the overshoot has gone.",
    },
    Experiment {
      label: "Bad day",
      settings: Settings {
        rig: Rig { ..slow, boiler_sags: true },
        tuning: Tuning { ..well_tuned, cap: 48 * percent },
      },
      note: "The hot supply drops by 10°. Now 38°C takes a 58% opening, and the snug cap won't allow it.",
    },
    Experiment {
      label: "Room to spare",
      settings: Settings {
        rig: Rig { ..slow, boiler_sags: true },
        tuning: Tuning { ..well_tuned, cap: 60 * percent },
      },
      note: "A little more overshoot at the start buys enough room to ride out the sag.",
    },
  ],
}

pub const workshop = Lesson {
  id: "workshop",
  title: "Every setting, with a map of the gains that settle",
  knobs: [:present, :accumulated, :rate, :cap, :delay, :widest, :stroke, :sag, :cut_off, :strength],
  parts: [:margin, :map],
  dashed_run: :by_hand("your last run by hand"),
  experiments: [
    Experiment {
      label: "As tuned",
      settings: Settings { tuning: well_tuned },
      note: "The ring is your tuning. Can you settle in under 7 seconds?",
    },
    Experiment {
      label: "Short pipe",
      settings: Settings { rig: Rig { delay: 10 }, tuning: well_tuned },
      note: "With fresher news, most tunings work.",
    },
    Experiment {
      label: "Nightmare",
      settings: Settings {
        rig: Rig {
          delay: 70,
          valve: Valve { widest: 70 * percent, stroke: 20 * steps_per_second },
          boiler_sags: true,
        },
        tuning: well_tuned,
      },
      note: "A long pipe, a poor valve and a bad day. It can be settled. Can you find how?",
    },
  ],
}
