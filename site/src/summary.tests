import ./controller { Tuning, steer }
import ./rig { Rig }
import ./units { percent }

fn held(opening: Int, steps: Int) -> Summary {
  var run = Run(Rig {})
  for _ in 0..steps { run.advance(opening * percent) }

  summarize(run)
}

// At 46% the sensor is in the band from step 216.
test "a run that's one step short of its minute is only in the band" {
  summary = held(46, 600)
  expect summary.tone == :neutral and summary.headline == "In the band"
  expect summary.detail == "That's 38.3 s so far. Keep it there to the end."
  expect held(46, 601).headline == "Settled at 21.6 s"
}

// After 60 steps of water at 65 degrees, it reads 65 - 50 * (59/60)^60, which is 46.76.
test "a run that's still going says how far off it is, and which way" {
  expect held(100, 90).headline == "Too hot"
  expect held(100, 90).detail == "The sensor reads 8.8° too hot. Scalded at 7.8 s."
  expect held(100, 0).detail == "The sensor reads 23.0° too cold."
}

// It reads 42.7 after 48 steps of that water, and 43.06 after 49, of which the first is step 30.
test "a scald is told from the first reading above 43 degrees" {
  expect held(100, 78).detail == "The sensor reads 4.7° too hot."
  expect held(100, 79).detail == "The sensor reads 5.1° too hot. Scalded at 7.8 s."
}

// A valve at 56% sends water at exactly 43 degrees.
test "water at the limit never scalds" {
  expect held(56, 601).detail == "It ends 5.0° too hot. Overshoot: 5.0°."
}

test "only a run that scalds is said to" (rig: Rig, tuning: Tuning) {
  run = steer(rig, tuning).run
  expect summarize(run).detail.contains("Scalded") == run.readings.any(it => it > 43 * degree)
}
