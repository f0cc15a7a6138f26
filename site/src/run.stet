// A run is the history of one minute at the rig. Its fields can only be changed here, so its claims
// hold whether a hand or a controller is working the valve.
import ./rig { Rig, soak }
import ./units { Opening, Temperature, cold_supply, fully_open, last_step }

pub type Run {
  pub readonly rig: Rig,
  // What the sensor read at each step so far, and where the valve then went.
  pub readonly readings: List<Temperature>,
  pub readonly openings: List<Opening>,
}
  claim @readings.size == @openings.size <= last_step + 1
  // The valve never moves beyond its limits.
  claim every step, opening in @openings {
    @rig.valve.allows(opening_at(@openings, step - 1), opening)
  }
  // The water at the sensor is the water that left the valve exactly `delay` steps before.
  claim every step, reading in @readings {
    reading == soak(reading_at(@readings, step - 1), water_sent(@rig, @openings, step - @rig.delay))
  }

// Before a run begins, the valve is shut and everything is cold.
fn opening_at(openings: [Opening], step: Int) -> Opening {
  require step < openings.size
  claim never panics

  if step < 0 { 0 } else { openings[step] }
}

fn reading_at(readings: [Temperature], step: Int) -> Temperature {
  require step < readings.size
  claim never panics

  if step < 0 { cold_supply } else { readings[step] }
}

fn water_sent(rig: Rig, openings: [Opening], step: Int) -> Temperature {
  require step < openings.size
  claim never panics

  rig.mix(step, opening_at(openings, step))
}

pub fn Run.new(rig: Rig) -> Run {
  claim result.rig == rig and result.size() == 0

  Run { rig, readings: [], openings: [] }
}

pub fn Run.size(self) -> Int { @readings.size }

pub fn Run.is_over(self) -> Bool { @size() > last_step }

pub fn Run.reading(self, step: Int) -> Temperature {
  require step < @size()
  claim never panics

  reading_at(@readings, step)
}

pub fn Run.opening(self, step: Int) -> Opening {
  require step < @size()
  claim never panics

  opening_at(@openings, step)
}

// The water that left the valve at this step.
pub fn Run.water(self, step: Int) -> Temperature { water_sent(@rig, @openings, step) }

// What the sensor reads in the step that's about to be taken. The valve can't affect it any more.
pub fn Run.next_reading(self) -> Temperature {
  soak(@reading(@size() - 1), @water(@size() - @rig.delay))
}

// Takes one step, in which the valve is asked for this opening.
pub fn Run.advance(edit self, asked: Int) {
  require not @is_over()
  claim never panics
  claim @rig == old @rig
  claim @readings == old @readings + [old @next_reading()]
  claim @openings == old @openings + [@rig.valve.follow(old @opening(@size() - 1), asked)]

  reading = @next_reading()
  opening = @rig.valve.follow(@opening(@size() - 1), asked)
  @readings.push(reading)
  @openings.push(opening)
}

// A valve change reaches the sensor no sooner than the delay. If two runs have the same openings
// before the step `change`, their readings are the same at any step before `change + delay`.
pub proof fn never_early(one: Run, other: Run, change: Int, step: Int) {
  require one.rig == other.rig and 0 <= change <= min(one.size(), other.size())
  require every earlier in 0..change { one.openings[earlier] == other.openings[earlier] }
  require step < change + one.rig.delay and step < min(one.size(), other.size())
  claim one.reading(step) == other.reading(step)
  claim if step >= 0 { one.readings[step] == other.readings[step] }

  if step >= 0 { never_early(one, other, change, step - 1) }
}

// It reaches the sensor no later, either. If the openings first differ at the step `change`, by
// however little, then exactly `delay` steps later the wider one reads warmer.
pub proof fn never_late(narrow: Run, wide: Run, change: Int) {
  require narrow.rig == wide.rig and 0 <= change
  require change + narrow.rig.delay < min(narrow.size(), wide.size())
  require every earlier in 0..change { narrow.openings[earlier] == wide.openings[earlier] }
  require narrow.openings[change] < wide.openings[change]
  claim narrow.readings[change + narrow.rig.delay] < wide.readings[change + narrow.rig.delay]

  never_early(narrow, wide, change, change + narrow.rig.delay - 1)
}

// The valve's limits as the reader would check them, from the chart alone. It's never past its
// widest, and over no stretch of time does it travel faster than its stroke allows, either way.
pub proof fn never_beyond_limits(run: Run, from: Int, to: Int) {
  require 0 <= from <= to < run.size()

  spec valve = run.rig.valve
  claim 0 <= run.openings[to] <= valve.widest
  claim (run.openings[to] - run.openings[from]).abs() * valve.stroke <= (to - from) * fully_open

  // It starts from shut, so it can't be far open at the first steps either.
  claim run.openings[to] * valve.stroke <= (to + 1) * fully_open

  if to > 0 { never_beyond_limits(run, min(from, to - 1), to - 1) }
}
