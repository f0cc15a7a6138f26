import ./helpers { as_tuned }
import ./valve { Valve }
import ./verdict { judge }

test "the first step asks for each gain times the 23 degrees that are missing" {
  steered = steer(Rig {}, Tuning { present: 200, accumulated: 50, rate: 300 })
  expect steered.terms[0] == Terms { present: 460_000, accumulated: 11_500, rate: 0 }
  expect steered.run.openings[0] == 471_500
}

test "the strength multiplies each gain, to finer than a slider's notch and past its end" {
  weak = steer(Rig {}, Tuning { present: 10, accumulated: 1, strength: 3 })
  expect weak.terms[0] == Terms { present: 6900, accumulated: 69 }
  strong = steer(Rig {}, Tuning { present: 1000, accumulated: 120, rate: 1200, strength: 30 })
  expect strong.terms[0] == Terms { present: 690 * percent, accumulated: 82_800 }

  // Water at 65 degrees warms the sensor by 50/6 of a degree a second, and 36 times that is 300.
  expect strong.terms[30].rate / 1000 == -2999
}

test "doubling the strength is just doubling the gains" (rig: Rig, tuning: Tuning) {
  half = Tuning {
    ..tuning,
    present: tuning.present / 2,
    accumulated: tuning.accumulated / 2,
    rate: tuning.rate / 2,
    strength: 20,
  }

  doubled = Tuning {
    present: half.present * 2,
    accumulated: half.accumulated * 2,
    rate: half.rate * 2,
    cap: tuning.cap,
    has_cut_off: tuning.has_cut_off,
  }

  expect steer(rig, half) == steer(rig, doubled)
}

test "the rate term is silent until the water arrives" {
  steered = steer(Rig {}, Tuning { present: 200, rate: 300 })
  expect steered.terms[29].rate == 0

  // Water at 38 degrees warms the sensor by 23/6 of a degree a second, and 3 times that is 11.5.
  expect steered.terms[30].rate / 1000 == -114
}

test "a capped term starts to unwind as soon as the water is too hot" {
  rig = Rig { valve: Valve { stroke: 200 } }
  steered = steer(rig, Tuning { present: 300, accumulated: 40, cap: 50 * percent })
  crossing =
    steered.run.readings.find_where(reading => reading > target) else panic("it overshoots")
  expect steered.terms[crossing - 1].accumulated == 50 * percent
  expect steered.terms[crossing].accumulated < 50 * percent
}

test "no tuning of the present term alone settles, at any length of pipe" {
  set_time_limit(120s)
  for delay in 10..=80 by 10 {
    for present in 0..=1000 by 10 {
      expect judge(steer(Rig { delay }, Tuning { present }).run) is not :settled(_)
    }
  }
}

// The textbook's loop, in floats and plain units, with a real queue for a pipe. At each step it's
// given the real run's opening to send down the pipe, since an unstable loop would otherwise blow
// the rounding up. For the same reason, it's the real run's reading that trips the cut-off.
fn expect_textbook(rig: Rig, tuning: Tuning) {
  run = steer(rig, tuning).run
  strength = F64(tuning.strength) / 10.0
  var pipe = List.filled(rig.delay, 15.0), sensor = 15.0, integral = 0.0, valve = 0.0
  for step in 0..=600 {
    slope = (pipe.remove(0) - sensor) / 6.0
    sensor += slope * 0.1
    integral += strength * F64(tuning.accumulated) / 100.0 * (38.0 - sensor) * 0.1
    if tuning.cap is some(cap) {
      integral = integral.clamp(F64(-cap) / 10_000.0, F64(cap) / 10_000.0)
    }

    sum = strength * (F64(tuning.present) * (38.0 - sensor) - F64(tuning.rate) * slope) / 100.0
      + integral
    asked = if tuning.has_cut_off and run.readings[step] > 430_000_000 { 0.0 } else { sum }
    reach = if rig.valve.stroke == 0 { 100.0 } else { 100.0 / F64(rig.valve.stroke) }
    expected =
      asked.clamp(valve - reach, valve + reach).clamp(0.0, F64(rig.valve.widest) / 10_000.0)

    valve = F64(run.openings[step]) / 10_000.0
    expect (F64(run.readings[step]) / 10_000_000.0 - sensor).abs() < 0.000_01

    // The sensor rounds down by up to 0.000006 degrees, and the accumulated term adds that up.
    expect (valve - expected).abs()
      < 0.0005 + 0.000_006 * strength * F64(tuning.accumulated) / 100.0 * 60.0
    hot = if rig.boiler_sags and step >= 250 { 55.0 } else { 65.0 }
    pipe.push(15.0 + (hot - 15.0) * valve / 100.0)
  }
}

test "every step agrees with the textbook's loop" (rig: Rig, tuning: Tuning) {
  expect_textbook(rig, tuning)
}

test "so does a run that meets both limits, the cap and the sag" {
  rig = Rig { delay: 45, valve: Valve { widest: 70 * percent, stroke: 150 }, boiler_sags: true }
  expect_textbook(rig, Tuning { ..as_tuned, cap: 60 * percent })
}

const cutting_off = Tuning { ..as_tuned, has_cut_off: true }

test "so does a run that's cut off, whatever its valve and its cap" {
  (stroke, cap) = each((0, 100), (0, 60), (30, 100), (200, 100))
  rig = Rig { delay: 50, valve: Valve { stroke } }
  tuning = Tuning { ..cutting_off, strength: 20, cap: cap * percent }
  expect steer(rig, tuning).run.readings.any(reading => tuning.cuts_off(reading))
  expect_textbook(rig, tuning)
}

test "the cut-off acts above 43 degrees, and not at 43" {
  expect cutting_off.cuts_off(43 * degree + 1) and not cutting_off.cuts_off(43 * degree)
  expect not Tuning {}.cuts_off(hot_supply)
}

test "the cut-off can't shut a slow valve any faster than its stroke" {
  run = steer(Rig { valve: Valve { stroke: 200 } }, cutting_off).run

  // It reads above 43 degrees from 19.7 s to 33.6 s, and the valve moves half a percent a step.
  for step in 197..=336 {
    expect run.openings[step - 1] - run.openings[step] == percent / 2
  }

  expect run.openings[337] - run.openings[336] == percent / 2
}
