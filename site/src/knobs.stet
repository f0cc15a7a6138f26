// The knobs that a figure can offer, and what each one sets. Each is a slider or a switch.
import ./controller { Tuning, strongest, unit_gain, weakest }
import ./rig { Rig }
import ./units { percent, steps_per_second }
import ./words

pub data Settings { rig: Rig = Rig {}, tuning: Tuning = Tuning {} }

// The last notch of the cap's slider takes the cap away.
const no_cap = 101

pub table Knob | label: Str            | low: Int | high: Int | step: Int {
  present      | "Present gain"        | 0        | 1000      | 10
  accumulated  | "Accumulated gain"    | 0        | 120       | 1
  rate         | "Rate gain"           | 0        | 1200      | 10
  delay        | "Time in the pipe"    | 10       | 80        | 5
  widest       | "Valve opens at most" | 30       | 100       | 1
  stroke       | "Time to open fully"  | 0        | 30        | 1
  cap          | "Accumulation cap"    | 0        | no_cap    | 1
  sag          | "Boiler sags at 25 s" | 0        | 1         | 1
  cut_off      | "Scald cut-off"       | 0        | 1         | 1
  strength     | "Strength"            | weakest  | strongest | 1
}

pub fn Knob.is_switch(self) -> Bool { self is :sag | :cut_off }

// A knob's position. A switch is off at 0, and on at 1.
pub fn Settings.get(self, knob: Knob) -> Int {
  match knob {
    :present => @tuning.present
    :accumulated => @tuning.accumulated
    :rate => @tuning.rate
    :delay => @rig.delay
    :widest => @rig.valve.widest / percent
    :stroke => @rig.valve.stroke / steps_per_second
    :cap => @tuning.cap.map(cap => cap / percent) else no_cap
    :sag => if @rig.boiler_sags { 1 } else { 0 }
    :cut_off => if @tuning.has_cut_off { 1 } else { 0 }
    :strength => @tuning.strength
  }
}

pub fn Settings.set(edit self, knob: Knob, position: Int) {
  require knob.low <= position <= knob.high
  claim @get(knob) == position
  claim every other: Knob { other == knob or @get(other) == old @get(other) }

  match knob {
    :present => @tuning.present = position
    :accumulated => @tuning.accumulated = position
    :rate => @tuning.rate = position
    :delay => @rig.delay = position
    :widest => @rig.valve.widest = position * percent
    :stroke => @rig.valve.stroke = position * steps_per_second
    :cap => @tuning.cap = if position == no_cap { none } else { position * percent }
    :sag => @rig.boiler_sags = position == 1
    :cut_off => @tuning.has_cut_off = position == 1
    :strength => @tuning.strength = position
  }
}

pub fn Settings.with_defaults(self, knobs: [Knob]) -> Settings {
  var settings = self
  for knob in knobs { settings.set(knob, Settings {}.get(knob)) }

  settings
}

// A knob's setting, in words.
pub fn Settings.describe(self, knob: Knob) -> Text {
  position = @get(knob)
  match knob {
    :present | :rate => (F64(position) / F64(unit_gain)).to_fixed(1)
    :accumulated => (F64(position) / F64(unit_gain)).to_fixed(2)
    :delay => words.seconds(position)
    :widest => "{position}%"
    :stroke => if position == 0 { "instant" } else { "{position} s" }
    :cap => if position == no_cap { "none" } else { "{position}%" }
    :sag | :cut_off => if position == 1 { "on" } else { "off" }
    :strength => words.times(position)
  }
}
