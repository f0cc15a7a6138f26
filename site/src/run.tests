import ./rig { Delay }
import ./units { degree, percent }
import ./valve { Valve }

// A whole run, in which the valve is shut until the step `from` and then asked for one opening.
fn opened(rig: Rig, from: Int, asked: Int) -> Run {
  var run = Run(rig)
  while not run.is_over() {
    run.advance(if run.size() < from { 0 } else { asked })
  }

  run
}

test "the smallest nudge is first felt after exactly the delay" (delay: Delay, from: u8) {
  run = opened(Rig { delay }, from, 1)
  expect run.readings.find_where(reading => reading != cold_supply) == Int(from) + delay
}

test "a valve at 46% brings the sensor to 38 degrees, 63% of the way in six seconds" {
  run = opened(Rig {}, 0, 46 * percent)
  expect run.size() == 601
  expect run.water(0) == 38 * degree

  // 38 - 23 * (59/60)^60 is 29.610.
  expect run.readings[89] / 100_000 == 2960
  expect run.readings[last_step] / 100_000 == 3799
}

test "a boiler's sag takes as long to arrive as a valve change does" {
  steady = opened(Rig {}, 0, 50 * percent)
  sagging = opened(Rig { boiler_sags: true }, 0, 50 * percent)
  expect sagging.water(249) == 40 * degree and sagging.water(250) == 35 * degree
  expect sagging.readings[279] == steady.readings[279]
  expect sagging.readings[280] < steady.readings[280]
}

test "a slow, narrow valve ramps up and then stops" {
  run = opened(Rig { valve: Valve { widest: 60 * percent, stroke: 200 } }, 0, 500 * percent)
  expect run.openings[..3] == [5000, 10_000, 15_000]
  expect run.openings[118] == 595_000 and run.openings[119..].all(opening => opening == 600_000)
}
