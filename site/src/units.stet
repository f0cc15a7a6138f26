// The simulation counts in small whole units, so that its rules can be proved exactly and a run
// comes out the same in every browser.

pub const steps_per_second = 10

// A run shows step 0 to this one, which makes a minute.
pub const last_step = 60 * steps_per_second

// One degree Celsius.
pub const degree = 10_000_000
pub const cold_supply = 15 * degree
pub const hot_supply = 65 * degree

// One percent of the valve's travel. A slow valve moves a whole number of units a step, so they
// have to be fine enough for that to be its stated speed.
pub const percent = 10_000
pub const fully_open = 100 * percent

pub type Step = Int where 0 <= it <= last_step
pub type Temperature = Int where cold_supply <= it <= hot_supply
pub type Opening = Int where 0 <= it <= fully_open
