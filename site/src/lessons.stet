// What each of the essay's figures offers, and the experiments that it suggests.
import ./bands { Term }
import ./controller { Tuning }
import ./knobs { Knob, Settings }

pub data Experiment { label: Text, settings: Settings, note: Text }

pub data Lesson {
  id: Literal,
  title: Text,
  // The terms that have been introduced so far, in that order.
  terms: List<Term> = [:present, :accumulated, :rate],
  knobs: List<Knob>,
  // The figure opens on the first of these.
  experiments: List<Experiment>,
  // The top of the temperature chart, in degrees.
  ceiling: Int = 57,
}

pub const present = Lesson {
  id: "present",
  title: "A controller that answers the present error",
  terms: [:present],
  knobs: [:present],
  ceiling: 46,
  experiments: [
    Experiment {
      label: "Gentle",
      settings: Settings { tuning: Tuning { present: 200 } },
      note: "Calm, and cold. The water comes to rest half way to the target.",
    },
    Experiment {
      label: "Firm",
      settings: Settings { tuning: Tuning { present: 500 } },
      note: "Closer, but now it rings like a bell, and it still comes to rest short.",
    },
    Experiment {
      label: "Fierce",
      settings: Settings { tuning: Tuning { present: 800 } },
      note: "The swings never die away. It happens to be in the band as the minute ends, but it's only passing through.",
    },
  ],
}
