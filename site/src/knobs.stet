// The sliders that a figure can offer, and what each one sets.
import ./controller { Tuning, unit_gain }
import ./rig { Rig }
import ./words

pub data Settings { rig: Rig = Rig {}, tuning: Tuning = Tuning {} }

pub table Knob | label: Str               | low: Int | high: Int | step: Int {
  present      | "Present error gain"     | 0        | 1000      | 10
  accumulated  | "Accumulated error gain" | 0        | 120       | 1
  rate         | "Rate of change gain"    | 0        | 1200      | 10
  delay        | "Time in the pipe"       | 10       | 80        | 5
}

// Where a knob's slider stands.
pub fn Settings.get(self, knob: Knob) -> Int {
  match knob {
    :present => @tuning.present
    :accumulated => @tuning.accumulated
    :rate => @tuning.rate
    :delay => @rig.delay
  }
}

pub fn Settings.set(edit self, knob: Knob, position: Int) {
  require knob.low <= position <= knob.high
  claim @get(knob) == position
  claim every other: Knob { other == knob or @get(other) == old @get(other) }

  match knob {
    :present => @tuning.present = position
    :accumulated => @tuning.accumulated = position
    :rate => @tuning.rate = position
    :delay => @rig.delay = position
  }
}

// A knob's setting, in words.
pub fn Settings.describe(self, knob: Knob) -> Text {
  position = @get(knob)
  match knob {
    :present | :rate => (F64(position) / F64(unit_gain)).to_fixed(1)
    :accumulated => (F64(position) / F64(unit_gain)).to_fixed(2)
    :delay => words.seconds(position)
  }
}
