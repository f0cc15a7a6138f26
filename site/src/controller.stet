// The automatic controller, which asks the valve for the sum of three terms, unless its scald
// cut-off overrules them.
import ./rig { Rig }
import ./run { Run }
import ./units { Opening, Temperature, cold_supply, degree, fully_open, hot_supply, last_step }
import ./units { percent, steps_per_second }
import ./verdict { first_scald, is_safe, scald_limit, scalds, scalds_at, target }

// A gain is counted in hundredths, so 250 is a gain of 2.5.
pub const unit_gain = 100
const highest_gain = 12 * unit_gain
pub type Gain = Int where 0 <= it <= highest_gain

// A strength is counted in tenths, so 15 makes each gain half as large again.
pub const unit_strength = 10
pub const weakest = 2
pub const strongest = 30
pub type Strength = Int where weakest <= it <= strongest

// Each gain is the percent of opening that's asked for, for each of these.
pub data Tuning {
  // A degree that the sensor is below the target.
  present: Gain = 0,
  // A degree that it has been below the target for a second.
  accumulated: Gain = 0,
  // A degree a second at which it's falling.
  rate: Gain = 0,
  // This multiplies all three gains.
  strength: Strength = unit_strength,
  // The most that the accumulated term may ask for, either way, at any strength.
  cap: Opening? = none,
  // Whether the valve is asked to shut for as long as the sensor reads a scald.
  has_cut_off: Bool = false,
}

// Whether the cut-off acts at a step with this reading.
pub fn Tuning.cuts_off(self, reading: Temperature) -> Bool {
  claim result == (@has_cut_off and reading > 43 * degree)

  @has_cut_off and reading > scald_limit
}

// What a term asks for, in the units of an Opening. It may be negative. The highest gain, at full
// strength, would accumulate 1,082 times the valve's travel in a minute of the widest error, so no
// run meets this limit.
pub type Demand = Int where -1200 * fully_open <= it <= 1200 * fully_open

pub data Terms { present: Demand = 0, accumulated: Demand = 0, rate: Demand = 0 }

pub fn Terms.sum(self) -> Int { @present + @accumulated + @rate }

// A gain at this strength, in thousandths, so that nothing is rounded.
pub fn Tuning.in_effect(self, gain: Gain) -> Int {
  claim result == gain * @strength and 0 <= result <= highest_gain * strongest

  gain * @strength
}

// Dividing a gain in effect times a temperature by this gives an opening.
const per_opening = unit_gain * unit_strength * degree / percent

// The accumulated term is kept in finer units than an opening, so that a small error still adds up.
const stored_per_opening = per_opening * steps_per_second

const most_stored_per_step = highest_gain * strongest * (hot_supply - cold_supply)

// The cap limits what's stored, and not just what's asked for, or there would be as much to unwind.
fn Tuning.accumulate(self, stored: Int, reading: Temperature) -> Int {
  claim if @cap is none {
    result == stored + @accumulated * @strength * (38 * degree - reading)
  }

  total = stored + @in_effect(@accumulated) * (target - reading)
  cap = @cap else return total
  total.clamp(-cap * stored_per_opening, cap * stored_per_opening)
}

fn Tuning.terms(self, previous: Temperature, reading: Temperature, stored: Int) -> Terms {
  // The present term pushes toward the target, and the rate term leans against any movement.
  claim if reading <= target { result.present >= 0 } else { result.present <= 0 }
  claim if reading <= previous { result.rate >= 0 } else { result.rate <= 0 }

  // The strength multiplies each gain before anything is rounded.
  claim result.present == @present * @strength * (38 * degree - reading) * percent / (1000 * degree)
  claim result.rate == @rate * @strength * (previous - reading) * 10 * percent / (1000 * degree)

  Terms {
    present: @in_effect(@present) * (target - reading) / per_opening,
    accumulated: stored / stored_per_opening,
    rate: @in_effect(@rate) * (previous - reading) * steps_per_second / per_opening,
  }
}

// A whole run under a controller, with what its terms asked for at each step.
pub data Steered { run: Run, terms: List<Terms> }

pub fn steer(rig: Rig, tuning: Tuning) -> Steered {
  claim result.run.rig == rig and result.run.size() == result.terms.size == last_step + 1
  claim follows_orders(tuning, result.run, result.terms)
  claim answers_readings(tuning, result.run, result.terms)
  claim keeps_cap(tuning, result.terms)
  claim never panics
  claim terminates

  var run = Run(rig), history = List<Terms>(), stored = 0
  while not run.is_over() {
    // There's one entry in the history for each step.
    invariant run.rig == rig and run.size() == history.size

    // What's claimed of the whole run holds of the steps so far.
    invariant follows_orders(tuning, run, history) and keeps_cap(tuning, history)
    invariant answers_readings(tuning, run, history) and stored == total_of(tuning, run.readings)

    // The total grows too slowly to overflow, or to leave a Demand's range.
    invariant stored.abs() <= run.size() * most_stored_per_step

    reading = run.next_reading()
    stored = tuning.accumulate(stored, reading)
    terms = tuning.terms(run.reading(run.size() - 1), reading, stored)

    // The cut-off can only ask, as the terms do, so a slow valve still takes its time to shut.
    run.advance(if tuning.cuts_off(reading) { 0 } else { terms.sum() })
    history.push(terms)
  }

  Steered { run, terms: history }
}

// The valve is asked to shut while the cut-off acts. Otherwise nothing but the three terms moves
// it.
spec fn follows_orders(tuning: Tuning, run: Run, history: [Terms]) -> Bool {
  every step, terms in history {
    asked = if tuning.has_cut_off and run.reading(step) > 43 * degree { 0 } else { terms.sum() }
    run.opening(step) == run.rig.valve.follow(run.opening(step - 1), asked)
  }
}

// At every step, cut off or not, the terms come from the readings so far and from nothing else.
spec fn answers_readings(tuning: Tuning, run: Run, history: [Terms]) -> Bool {
  every step, terms in history {
    error = 38 * degree - run.reading(step)
    fall = run.reading(step - 1) - run.reading(step)
    terms.present == tuning.present * tuning.strength * error * percent / (1000 * degree)
      and terms.accumulated == total_of(tuning, run.readings[..step + 1]) / stored_per_opening
      and terms.rate == tuning.rate * tuning.strength * fall * 10 * percent / (1000 * degree)
  }
}

// What the accumulated term has stored after these readings.
spec fn total_of(tuning: Tuning, readings: [Temperature]) -> Int {
  latest = readings.last() else return 0
  total = total_of(tuning, readings[..readings.size - 1])
    + tuning.accumulated * tuning.strength * (38 * degree - latest)
  cap = tuning.cap else return total
  max(-cap * stored_per_opening, min(total, cap * stored_per_opening))
}

spec fn keeps_cap(tuning: Tuning, history: [Terms]) -> Bool {
  if tuning.cap is some(cap) {
    every terms in history { -cap <= terms.accumulated <= cap }
  }
}

// The run that she'd see with the cut-off's switch on or off, and nothing else changed.
spec fn switched(rig: Rig, tuning: Tuning, has_cut_off: Bool) -> Run {
  steer(rig, Tuning { ..tuning, has_cut_off }).run
}

// The switch changes no reading up to and including the first above 43°C.
pub proof fn same_until_scalded(rig: Rig, tuning: Tuning, step: Int) {
  spec off = switched(rig, tuning, false)
  spec on = switched(rig, tuning, true)

  require 0 <= step <= last_step
  require every earlier in 0..step { off.readings[earlier] <= 43 * degree }

  claim every earlier in 0..=step { on.readings[earlier] == off.readings[earlier] }
  claim every earlier in 0..step { on.openings[earlier] == off.openings[earlier] }
  claim total_of(Tuning { ..tuning, has_cut_off: true }, on.readings[..step + 1])
    == total_of(Tuning { ..tuning, has_cut_off: false }, off.readings[..step + 1])

  if step > 0 { same_until_scalded(rig, tuning, step - 1) }
}

// The harm that the switch mustn't do. It can't hide a scald, or put it off, or make a run pass for
// safe. Nor can it spoil a run that was safe without it.
pub proof fn never_hides_a_scald(rig: Rig, tuning: Tuning) {
  spec off = switched(rig, tuning, false)
  spec on = switched(rig, tuning, true)
  claim scalds(on) == scalds(off)
  claim every step in 0..=last_step { scalds_at(on, step) == scalds_at(off, step) }
  claim is_safe(on) == is_safe(off)

  same_until_scalded(rig, tuning, first_scald(off) else last_step)
}

// While the cut-off acts, the valve never opens any further. It's shut at once if it can be, and
// otherwise it closes at its stated speed, to within one part in a thousand.
pub proof fn shuts_as_fast_as_it_can(rig: Rig, tuning: Tuning, step: Int) {
  spec run = switched(rig, tuning, true)

  require 0 <= step <= last_step and run.readings[step] > 43 * degree

  spec closed_by = run.opening(step - 1) - run.opening(step)
  claim run.opening(step) == 0 or closed_by * rig.valve.stroke * 1000 >= fully_open * 999
}
