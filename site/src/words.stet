// How the page prints its quantities.
import ./controller { Strength }
import ./units { Step, Temperature, percent, steps_per_second }
import ./verdict { in_tenths, target }

// A step is a tenth of a second, so the time that's printed is exact.
pub fn seconds(steps: Step) -> Text {
  claim result == "{steps / 10}.{steps % 10} s"

  "{tenths(steps * 10 / steps_per_second)} s"
}

pub fn celsius(reading: Temperature) -> Text { "{tenths(in_tenths(reading))}°C" }

// How far a reading is from the target, either way.
pub fn off_target(reading: Temperature) -> Text {
  "{tenths((in_tenths(reading) - in_tenths(target)).abs())}°"
}

pub fn percentage(opening: Int) -> Text {
  whole = (opening.abs() + percent / 2) / percent
  if opening < 0 and whole > 0 { "−{whole}%" } else { "{whole}%" }
}

pub fn times(strength: Strength) -> Text {
  claim result == "×{strength / 10}.{strength % 10}"

  "×{tenths(strength)}"
}

// This has as many decimals as it takes to be exact, and at least one.
pub fn thousandths(count: Int) -> Text {
  places = if count % 100 == 0 { 1 } else if count % 10 == 0 { 2 } else { 3 }
  (F64(count) / 1000.0).to_fixed(places)
}

fn tenths(count: Int) -> Text { "{count / 10}.{count % 10}" }

expect seconds(0) == "0.0 s" and seconds(307) == "30.7 s"
expect celsius(379_600_000) == "38.0°C" and celsius(390_200_000) == "39.1°C"
expect off_target(265_400_000) == "11.5°" and off_target(390_200_000) == "1.1°"
expect celsius(430_080_000) == "43.1°C" and off_target(430_080_000) == "5.1°"
expect celsius(430_000_000) == "43.0°C" and off_target(430_000_000) == "5.0°"
expect times(2) == "×0.2" and times(30) == "×3.0"
expect [9000, 600, 80, 3750, 42].map(thousandths) == ["9.0", "0.6", "0.08", "3.75", "0.042"]
expect percentage(465_000) == "47%" and percentage(-114_999) == "−11%" and percentage(-4999) == "0%"
