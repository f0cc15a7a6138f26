// How far a tuning can be turned up or down, and stay safe.
import ./controller { Strength, Tuning, steer, strongest, unit_strength, weakest }
import ./knobs { Settings }
import ./run { Run }
import ./units { degree }
import ./verdict { Safety, is_safe, safety, settles }
import ./words

// The run that a figure would show at this strength, with nothing else changed.
spec fn run_at(settings: Settings, strength: Strength) -> Run {
  steer(settings.rig, Tuning { ..settings.tuning, strength }).run
}

// What the margin's cells depend on, which is every setting but the strength.
pub fn conditions(settings: Settings) -> Settings {
  claim every strength: Strength { run_at(result, strength) == run_at(settings, strength) }

  Settings { ..settings, tuning: Tuning { ..settings.tuning, strength: unit_strength } }
}

pub data Cell { key strength: Strength, safety: Safety }

// One cell for each notch of the strength's slider, from ×0.2 to ×3.0.
pub type Margin { settings: Settings, pub readonly cells: List<Cell> }
  claim @cells.size == 29
  claim every i, cell in @cells {
    cell.strength == 2 + i and cell.safety.is_true_of(run_at(@settings, cell.strength))
  }

pub fn Margin.new(settings: Settings) -> Margin {
  claim never panics
  claim every strength: Strength {
    run_at(result.settings, strength) == run_at(settings, strength)
  }

  Margin {
    settings,
    cells: List.filled_by(strongest - weakest + 1, i => cell(settings, weakest + i)),
  }
}

fn cell(settings: Settings, strength: Strength) -> Cell {
  claim result.strength == strength and result.safety.is_true_of(run_at(settings, strength))

  run = steer(settings.rig, Tuning { ..settings.tuning, strength }).run
  Cell { strength, safety: safety(run) }
}

fn Margin.is_safe_at(self, strength: Strength) -> Bool {
  claim result == is_safe(run_at(@settings, strength))

  @cells[strength - weakest].safety == :safe
}

pub type Advice =
  | stretch(low: Strength, high: Strength)
  | turn_down(to: Strength)
  | turn_up(to: Strength)
  | nothing_safe

spec fn Advice.is_true_of(self, settings: Settings, hers: Strength) -> Bool {
  match self {
    // It's all safe, it has hers in it, and it can't be made longer at either end.
    :stretch(low, high) => low <= hers <= high and every other: Strength {
      if low - 1 <= other <= high + 1 { is_safe(run_at(settings, other)) == (low <= other <= high) }
    }
    :turn_down(to) => to < hers and is_nearest_safe(settings, hers, to)
    :turn_up(to) => to > hers and is_nearest_safe(settings, hers, to)
    :nothing_safe => every other: Strength { not is_safe(run_at(settings, other)) }
  }
}

// Any other safe strength is farther from hers, or else as far and higher.
spec fn is_nearest_safe(settings: Settings, hers: Strength, to: Strength) -> Bool {
  is_safe(run_at(settings, to)) and every other: Strength {
    if is_safe(run_at(settings, other)) {
      (other - hers).abs() > (to - hers).abs()
        or ((other - hers).abs() == (to - hers).abs() and other >= to)
    }
  }
}

pub fn Margin.advise(self, hers: Strength) -> Advice {
  claim never panics
  claim result.is_true_of(@settings, hers)

  if @is_safe_at(hers) {
    var low = hers, high = hers
    while low > weakest and @is_safe_at(low - 1) { low -= 1 }
    while high < strongest and @is_safe_at(high + 1) { high += 1 }
    return :stretch(low, high)
  }

  for distance in 1..=strongest - weakest {
    (below, above) = (hers - distance, hers + distance)
    if below >= weakest and @is_safe_at(below) { return :turn_down(below) }
    if above <= strongest and @is_safe_at(above) { return :turn_up(above) }
  }

  :nothing_safe
}

// The harm that the margin mustn't do. If she moves the slider to a strength that it shows as safe,
// or that its line names, her run settles and never reads above 43°C.
pub proof fn never_misleads(settings: Settings, picked: Strength) {
  spec margin = Margin(settings)
  spec is_recommended = match margin.advise(settings.tuning.strength) {
    :stretch(low, high) => low <= picked <= high
    :turn_down(to) | :turn_up(to) => picked == to
    :nothing_safe => false
  }

  spec run = steer(settings.rig, Tuning { ..settings.tuning, strength: picked }).run
  claim if is_recommended or margin.cells[picked - 2].safety == :safe {
    settles(run) and every reading in run.readings { reading <= 43 * degree }
  }
}

pub fn Advice.text(self) -> Text {
  match self {
    :stretch(low, high) if low == high => "Safe only at {words.times(low)}"
    :stretch(low, high) => "Safe from {words.times(low)} to {words.times(high)}"
    :turn_down(to) => "Turn it down to {words.times(to)}"
    :turn_up(to) => "Turn it up to {words.times(to)}"
    :nothing_safe => "No strength is safe here"
  }
}
