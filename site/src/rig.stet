// The plumbing: a valve mixes hot water into cold, a pipe carries the mix to a shower head, and a
// sensor in the head warms or cools toward whatever arrives.
import ./units { Opening, Temperature, cold_supply, degree, fully_open, hot_supply }
import ./units { steps_per_second }
import ./valve { Valve }

pub const longest_delay = 8 * steps_per_second

// A boiler that sags gives cooler water from this step on.
pub const sag_step = 25 * steps_per_second
pub const sagged_supply = 55 * degree

// Each step, the sensor closes one part in this many of its gap to the water.
const sensor_lag = 6 * steps_per_second

pub type Delay = Int where 1 <= it <= longest_delay

pub data Rig {
  // How many steps the water takes from the valve to the sensor.
  delay: Delay = 3 * steps_per_second,
  valve: Valve = Valve {},
  boiler_sags: Bool = false,
}

pub fn Rig.hot_water(self, step: Int) -> Temperature {
  if @boiler_sags and step >= sag_step { sagged_supply } else { hot_supply }
}

// The water that leaves the valve at a step, if it has that opening.
pub fn Rig.mix(self, step: Int, opening: Opening) -> Temperature {
  cold_supply + opening * ((@hot_water(step) - cold_supply) / fully_open)
}

// What the sensor reads after one more step in this water.
pub fn soak(reading: Temperature, water: Temperature) -> Temperature {
  claim min(reading, water) <= result <= max(reading, water)

  (reading * (sensor_lag - 1) + water) / sensor_lag
}
