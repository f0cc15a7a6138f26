// The geometry of the charts. In a chart's SVG, x is the step, and y is minus the value in
// hundredths of a degree or of a percent, so that larger values are higher.
import ./run { Run }
import ./units { Step, Temperature, degree, last_step, percent }
import ./verdict { judge, settles, settles_at }

// The values at the bottom and the top of a chart, in hundredths.
pub data Scale { low: Int, high: Int }

pub fn Scale.view_box(self) -> Text { "0 {-@high} {last_step} {@high - @low}" }

// How far down the chart a value is, in percent.
pub fn Scale.down(self, value: Int) -> F64 { 100.0 * F64(@high - value) / F64(@high - @low) }

// The percentages to label on the valve's chart. More than six gaps would crowd them on a phone.
pub fn percent_ticks(scale: Scale) -> List<Int> {
  gap = [50, 100, 200, 500].first_where(gap => scale.high - scale.low <= 6 * gap * 100) else 1000
  List.filled_by(scale.high.ceil_div(gap * 100), i => i * gap)
}

// How far across the chart a step is, in percent.
pub fn across(step: Int) -> F64 { 100.0 * F64(step) / F64(last_step) }

pub fn hundredths(reading: Temperature) -> Int { reading * 100 / degree }

// The same for an opening, or for what a term asks of the valve.
pub fn hundredths_open(opening: Int) -> Int { opening / (percent / 100) }

// The step from which the chart is marked "settled", if it has that mark.
pub fn settled_mark(run: Run) -> Step? {
  claim never panics
  claim (result is not none) == settles(run)
  claim if result is some(step) { settles_at(run, step) }

  :settled(step) = judge(run) else return none
  step
}

// An SVG path through one value for each step.
pub fn line(values: [Int]) -> Text {
  var path = ""
  for step, value in values {
    path.add("{if step == 0 { "M" } else { "L" }}{step} {-value}")
  }

  path
}

// An SVG path around the space between two lines.
pub fn area(one: [Int], other: [Int]) -> Text {
  var path = line(one)
  for step, value in reverse other { path.add("L{step} {-value}") }

  path + "Z"
}

expect line([]) == ""
expect line([1500, 1620, -40]) == "M0 -1500L1 -1620L2 40"
expect Scale { low: -50, high: 150 }.view_box() == "0 -150 600 200"
expect Scale { low: -50, high: 150 }.down(100) == 25.0
expect percent_ticks(Scale { low: -6500, high: 15_000 }) == [0, 50, 100]
expect percent_ticks(Scale { low: -6500, high: 28_000 }) == [0, 100, 200]
expect percent_ticks(Scale { low: -6500, high: 330_000 }) == [0, 1000, 2000, 3000]
