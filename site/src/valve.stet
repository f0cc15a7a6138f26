// The valve does what it's asked only as far, and as fast, as it can.
import ./units { Opening, fully_open, last_step }

pub type Stroke = Int where 0 <= it <= last_step

pub data Valve {
  // The valve stops here, however much more is asked of it.
  widest: Opening = fully_open,
  // How many steps it needs to go from shut to fully open. With 0 it gets anywhere at once.
  stroke: Stroke = 0,
}

// Whether the valve's limits let it go from one opening to another in a single step.
pub spec fn Valve.allows(self, from: Int, to: Int) -> Bool {
  0 <= to <= @widest and (to - from) * @stroke <= fully_open and (from - to) * @stroke <= fully_open
}

// Where the valve is one step after it's asked to move.
pub fn Valve.follow(self, from: Opening, asked: Int) -> Opening {
  require from <= @widest
  claim @allows(from, result)

  // It gets as near to what was asked as its limits allow.
  claim every other: Opening {
    if @allows(from, other) { (result - asked).abs() <= (other - asked).abs() }
  }

  // It's no slower than its stroke says, either. Unless it has reached its goal or a stop, it has
  // moved at that speed, to within one part in a thousand.
  claim result == asked.clamp(0, @widest)
    or (result - from).abs() * @stroke * 1000 >= fully_open * 999

  reach = if @stroke == 0 { fully_open } else { fully_open / @stroke }
  asked.clamp(max(from - reach, 0), min(from + reach, @widest))
}
