// The shape of the pipe in the picture, and the color of the water in it.
import colors { Color, rgb }
import ./rig { Delay }
import ./units { Temperature, cold_supply, degree, hot_supply }

data Point { x: F64, y: F64 }

const start = Point { x: 118.0, y: 58.0 }
const end = Point { x: 690.0, y: 58.0 }
const straight_end = 24.0
const bend_height = 40.0
const widest_corner = 24.0
const steps_per_bend = 5

// An SVG path from the valve to the shower head. The longer the delay, the more it winds.
pub fn route(delay: Delay) -> Text {
  bends = max(delay / steps_per_bend - 1, 0)
  if bends == 0 { return rounded([start, end], 0.0) }

  left = start.x + straight_end
  width = (end.x - straight_end - left) / F64(bends)
  var corners: List<Point> = [start, Point { x: left, y: start.y }]
  for bend in 0..bends {
    y = if bend % 2 == 0 { start.y + bend_height } else { start.y - bend_height }
    corners.push(Point { x: left + width * F64(bend), y })
    corners.push(Point { x: left + width * F64(bend + 1), y })
  }

  corners.extend([Point { x: end.x - straight_end, y: end.y }, end])
  rounded(corners, min(width / 2.0, widest_corner))
}

fn rounded(points: [Point], radius: F64) -> Text {
  var path = "M{points[0].text()}"
  for i in 1..points.size - 1 {
    corner = points[i]
    path.add("L{corner.toward(points[i - 1], radius).text()}")
    path.add("Q{corner.text()} {corner.toward(points[i + 1], radius).text()}")
  }

  path + "L{points[points.size - 1].text()}"
}

// A point on the way to another, but never past half way, so that two corners can't overlap.
fn Point.toward(self, other: Point, distance: F64) -> Point {
  share = min(distance / (other.x - @x).hypot(other.y - @y), 0.5)
  Point { x: @x + (other.x - @x) * share, y: @y + (other.y - @y) * share }
}

fn Point.text(self) -> Text { "{@x.to_fixed(1)} {@y.to_fixed(1)}" }

// Water is blue when it's cold, pale at the target and red when it's hot.
const shades: List<(Int, Color)> = [
  (cold_supply, rgb(36, 112, 214)),
  (30 * degree, rgb(133, 196, 240)),
  (38 * degree, rgb(250, 236, 208)),
  (46 * degree, rgb(247, 152, 88)),
  (hot_supply, rgb(208, 38, 32)),
]

pub fn color(water: Temperature) -> Color {
  above = shades[1..].partition_point(shade => shade.0 < water) + 1
  (low, from) = shades[above - 1]
  (high, to) = shades[above]
  (part, whole) = (water - low, high - low)
  rgb(
    blend(from.red(), to.red(), part, whole),
    blend(from.green(), to.green(), part, whole),
    blend(from.blue(), to.blue(), part, whole),
  )
}

fn blend(from: Int, to: Int, part: Int, whole: Int) -> u8 { u8(from + (to - from) * part / whole) }

expect color(cold_supply) == rgb(36, 112, 214)
expect color(42 * degree) == rgb(249, 194, 148)
expect color(hot_supply) == rgb(208, 38, 32)

test "every pipe runs from the valve to the shower head" (delay: Delay) {
  path = route(delay)
  expect path.starts_with("M118.0 58.0") and path.ends_with("L690.0 58.0")
  expect not path.contains("NaN")
}
