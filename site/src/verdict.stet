// How a run is judged.
import ./run { Run }
import ./units { Step, Temperature, degree, steps_per_second }

pub const target = 38 * degree
pub const band_low = target - degree
pub const band_high = target + degree

// Any reading above this is a scald.
pub const scald_limit = 43 * degree

// A swinging temperature may be passing through the band just as the chart ends. So a run has to
// spend at least this many steps there before it's called settled.
pub const shortest_stay = 10 * steps_per_second

pub type Verdict =
  // In the band from this step to the end.
  | settled(step: Int)
  // The same, but too near the end to mean anything.
  | too_late(step: Int)
  // Outside the band at the end.
  | unsettled
  // The minute isn't up, so the run could yet leave the band. If it's there now, this says since
  // which step.
  | under_way(entered: Int?)

// What "settled" means, in the reader's own numbers. Whatever the page shows of it has a claim in
// these words, which share no code with `judge`.
pub spec fn settles(run: Run) -> Bool { holds_from(run, 50 * steps_per_second) }

pub spec fn settles_at(run: Run, step: Int) -> Bool {
  step <= 50 * steps_per_second and holds_from(run, step) and not holds_from(run, step - 1)
}

// The run has had its whole minute, and reads from 37°C to 39°C from this step to the very last.
pub spec fn holds_from(run: Run, first: Int) -> Bool {
  0 <= first < run.readings.size == 60 * steps_per_second + 1
    and every step in first..run.readings.size { 37 * degree <= run.readings[step] <= 39 * degree }
}

// This takes a run and not its readings, so that no caller can leave out some of them, or forget to
// ask whether the minute is up.
pub fn judge(run: Run) -> Verdict {
  claim never panics
  claim (result is :settled(_)) == settles(run)
  claim if result is :settled(step) { settles_at(run, step) }
  claim if result is :too_late(step) { holds_from(run, step) and not holds_from(run, step - 1) }
  claim (result is :under_way(_)) == (run.readings.size <= 60 * steps_per_second)

  so_far = judge_readings(run.readings)
  if run.is_over() { return so_far }
  :under_way(if so_far is :settled(step) | :too_late(step) { step } else { none })
}

pub fn is_in_band(reading: Temperature) -> Bool {
  claim result == (37 * degree <= reading <= 39 * degree)

  band_low <= reading <= band_high
}

spec fn stays_from(readings: [Temperature], first: Int) -> Bool {
  0 <= first < readings.size and every step in first..readings.size { is_in_band(readings[step]) }
}

// The verdict if these readings were the whole of a run.
fn judge_readings(readings: [Temperature]) -> Verdict {
  claim never panics

  // A run is called settled only if it stays in the band from then on, and no earlier step would
  // do.
  claim if result is :settled(step) {
    stays_from(readings, step) and not stays_from(readings, step - 1)
  }

  // Every run that's in the band for its last ten seconds gets the credit, and no other does.
  claim (result is :settled(_)) == stays_from(readings, readings.size - 1 - 10 * steps_per_second)
  claim if result is :too_late(step) {
    stays_from(readings, step) and not stays_from(readings, step - 1)
  }

  claim (result is :unsettled) == not stays_from(readings, readings.size - 1)

  entered = (readings.find_last_where(reading => not is_in_band(reading)) else -1) + 1
  if entered == readings.size { return :unsettled }
  if readings.size - 1 - entered < shortest_stay { :too_late(entered) } else { :settled(entered) }
}

// What a scald is, and what "safe" means, in the reader's own numbers.
pub spec fn scalds(run: Run) -> Bool {
  any reading in run.readings { reading > 43 * degree }
}

pub spec fn scalds_at(run: Run, step: Int) -> Bool {
  0 <= step < run.readings.size
    and run.readings[step] > 43 * degree
    and every earlier in 0..step { run.readings[earlier] <= 43 * degree }
}

pub spec fn is_safe(run: Run) -> Bool { settles(run) and not scalds(run) }

pub fn first_scald(run: Run) -> Step? {
  claim never panics
  claim (result is not none) == scalds(run)
  claim if result is some(step) { scalds_at(run, step) }

  try run.readings.find_where(reading => reading > scald_limit)
}

// How a run is shown among many others.
pub table Safety | label: Str {
  safe           | "safe"
  scalded        | "settled but scalded"
  unsettled      | "not settled"
}

pub spec fn Safety.is_true_of(self, run: Run) -> Bool {
  match self {
    :safe => is_safe(run)
    :scalded => settles(run) and scalds(run)
    :unsettled => not settles(run)
  }
}

pub fn safety(run: Run) -> Safety {
  claim never panics
  claim result.is_true_of(run)

  // Nobody is told "safe" of a shower whose sensor ever read a scald.
  claim if result == :safe {
    every reading in run.readings { reading <= 43 * degree }
  }

  if judge(run) is not :settled(_) { return :unsettled }
  if first_scald(run) is none { :safe } else { :scalded }
}

// How far the hottest reading is above the target, or 0 if none is.
pub fn overshoot(readings: [Temperature]) -> Int {
  claim result >= 0 and every reading in readings { reading <= target + result }
  claim result == 0 or readings.has(target + result)

  max((readings.max() else target) - target, 0)
}

// A reading in tenths of a degree, as the page prints it. Plain rounding would print 39.04 as 39.0,
// which looks inside the band, so a reading that's just outside is rounded away from the band.
// Likewise, one that's just above the scald limit is rounded up.
pub fn in_tenths(reading: Temperature) -> Int {
  claim (370 <= result <= 390) == is_in_band(reading)
  claim (result > 430) == (reading > 43 * degree)
  claim (result * degree / 10 - reading).abs() < degree / 10

  nearest = (reading * 10 + degree / 2) / degree
  if reading > scald_limit { return max(nearest, scald_limit * 10 / degree + 1) }
  if reading > band_high { return max(nearest, band_high * 10 / degree + 1) }
  if reading < band_low { return min(nearest, band_low * 10 / degree - 1) }
  nearest
}
