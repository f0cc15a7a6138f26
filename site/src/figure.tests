import test_tabs { css, open_tab }
import ./controller { Tuning }
import ./helpers { choose, drawn, flip, hold, outcome, range_shown, slide }
import ./rig { Rig }
import ./units { degree, percent }
import ./valve { Valve }

with test_tabs

test "each figure has just its own parts" {
  tab = open_tab("/")
  before_workshop: List<Str> = [
    "present", "accumulated", "rate", "pipe", "strength", "limits", "cap",
  ]
  for (part, figures) in [
    (".rig", ["hand"] + before_workshop),
    (".formula", before_workshop),
    (".bars", ["pipe"]),
    (".map", ["workshop"]),
    (".margin", ["strength", "workshop"]),
  ] {
    expect tab.count(css(part)) == figures.size
    for figure in figures { expect tab.count(css("#{figure} {part}")) == 1 }
  }
}

test "on one and the same pipe, each figure draws its own dashed run" {
  tab = open_tab("/")
  tab.click("7.0 s")
  hold(tab, 46)
  expect outcome(tab, "hand")[0] == "Settled at 25.6 s"
  for figure in ["pipe", "strength", "workshop"] { slide(tab, figure, "Time in the pipe", 70) }
  expect tab.texts(css("#pipe .key.compared")) == ["with the 3 s pipe"]
  expect tab.count(css("#strength .compared")) == 0
  expect tab.texts(css("#workshop .key.compared")) == ["your last run by hand"]

  slide(tab, "workshop", "Strength", 4)
  expect drawn(tab, "#workshop path.compared") == drawn(tab, "#hand .reading")
  expect outcome(tab, "workshop")[0] == "Settled at 19.9 s"
}

test "a slider leaves the experiment and its note, and coming back finds them" {
  tab = open_tab("/")
  expect tab.texts(css("#present [aria-pressed=true]")) == ["Gentle"]
  slide(tab, "present", "Present gain", 310)
  expect tab.texts(css("#present .setting")) == ["3.1"]
  expect tab.count(css("#present [aria-pressed=true]")) == 0
  expect tab.texts(css("#present .note")).join("") == ""
  slide(tab, "present", "Present gain", 500)
  expect tab.texts(css("#present [aria-pressed=true]")) == ["Firm"]
  expect tab.has_text(css("#present .note"), "rings like a bell")
}

test "an experiment moves the slider" {
  tab = open_tab("/")
  choose(tab, "present", "Fierce")
  expect tab.value(css("#present .knob input")) == "800"
}

test "the band shows what's asked for, and the line what the valve can give" {
  tab = open_tab("/")
  choose(tab, "present", "Fierce")

  // A gain of 8 times the 23 missing degrees is 184%.
  expect drawn(tab, "#present .band[data-side=opening]")[0] == 18_400
  expect drawn(tab, "#present .band[data-side=closing]").min().map(lowest => lowest / 100) == -37
  openings = drawn(tab, "#present .opening")
  expect openings.min() == 0 and openings.max() == 10_000
}

test "the three bands, the working and the formula tell the same story" {
  tab = open_tab("/")
  choose(tab, "rate", "A touch")
  slide(tab, "rate", "Time", 30)
  expect tab.texts(css("#rate .formula b")) == ["3.0", "0.40", "2.5"]

  // The first water, at 15 + 69.92 / 2 degrees, has just warmed the sensor by 0.583 of a degree. So
  // the terms are 3 * 22.417, 0.04 * (30 * 23 + 22.417) and 2.5 * -5.83.
  expect tab.texts(css("#rate .working > span"))
    == ["3.0 s, 15.6°C", "present 67%", "+", "accumulated 28%", "+", "rate −15%", "≈ 81%"]
  expect drawn(tab, "#rate .band.accumulated[data-side=opening]")[30] == 2849
  expect drawn(tab, "#rate .band.present[data-side=opening]")[30] == 2849 + 6725
  expect drawn(tab, "#rate .band.rate[data-side=closing]")[30] == -1456
  expect drawn(tab, "#rate .opening")[30] == 2849 + 6725 - 1456
}

test "a safe run's headline has a tick, and one that doesn't settle has a cross" {
  tab = open_tab("/")

  // Beside its circle, a tick is one stroke and a cross is two.
  for (experiment, strokes) in [("A touch", 1), ("Jumpy", 2)] {
    choose(tab, "rate", experiment)
    icon = tab.attribute(css("#rate .headline path"), "d") else panic("it has an icon")
    expect icon.bytes.count(byte => byte == 'M') == 1 + strokes
  }
}

test "a run that settled but scalded has a warning sign, and no tick" {
  tab = open_tab("/")
  icon = css("#pipe .headline path")
  tick = tab.attribute(icon, "d")
  choose(tab, "pipe", "Longest")
  cross = tab.attribute(icon, "d")
  choose(tab, "pipe", "Longer")
  expect tab.count(icon) == 1 and not [tick, cross].has(tab.attribute(icon, "d"))
  expect tab.is_visible(css("#pipe .outcome.caution"))
}

test "each figure keeps its own settings" {
  tab = open_tab("/")
  slide(tab, "accumulated", "Present gain", 700)
  expect tab.texts(css("#present .setting")) == ["2.0"]
  expect tab.texts(css("#accumulated .setting")) == ["7.0", "0.10"]
}

test "a small gain at a low strength isn't rounded" {
  tab = open_tab("/")
  slide(tab, "workshop", "Present gain", 0)
  slide(tab, "workshop", "Accumulated gain", 14)
  slide(tab, "workshop", "Rate gain", 0)
  slide(tab, "workshop", "Strength", 3)
  expect outcome(tab, "workshop") == ["Not settled", "It ends 6.2° too cold. No overshoot."]
}

test "the highest gains at full strength have no ceiling, and keep the same cap" {
  tab = open_tab("/")
  slide(tab, "workshop", "Present gain", 1000)
  slide(tab, "workshop", "Accumulated gain", 120)
  slide(tab, "workshop", "Rate gain", 1200)
  slide(tab, "workshop", "Time in the pipe", 80)
  slide(tab, "workshop", "Strength", 30)
  slide(tab, "workshop", "Time", 0)
  expect tab.texts(css("#workshop .term.present, #workshop .held"))
    == ["present 690%", "but the valve is held to 100%"]
  expect drawn(tab, "#workshop .reading").max() == 6197
  expect range_shown(tab, "#workshop .temperature").1 > 6200
  slide(tab, "workshop", "Accumulation cap", 48)
  expect drawn(tab, "#workshop .band.accumulated[data-side=opening]").max() == 4800
  expect drawn(tab, "#workshop .band.accumulated[data-side=closing]").min() == -4800
}

// The workshop has to draw the run that its sliders state, whole, and judge that same run.
test "with every knob moved, the charts keep the delay, the limits and the meaning of settled" {
  (present, accumulated, rate, cap, delay, widest, stroke, boiler_sags, strength) = each(
    (250, 35, 150, 62, 25, 80, 6, true, 10),
    (1000, 120, 1200, 100, 10, 100, 0, false, 10),
    (1000, 120, 1200, 100, 80, 30, 30, true, 10),
    (10, 0, 0, 0, 80, 100, 1, false, 10),
    (120, 14, 300, 50, 65, 55, 17, false, 10),
    (700, 90, 40, 75, 15, 93, 3, true, 10),
    (1000, 120, 1200, 100, 80, 70, 9, true, 30),
    (700, 90, 40, 75, 15, 93, 3, false, 2),
  )
  tab = open_tab("/")
  slide(tab, "workshop", "Present gain", present)
  slide(tab, "workshop", "Accumulated gain", accumulated)
  slide(tab, "workshop", "Rate gain", rate)
  slide(tab, "workshop", "Accumulation cap", cap)
  slide(tab, "workshop", "Time in the pipe", delay)
  slide(tab, "workshop", "Valve opens at most", widest)
  slide(tab, "workshop", "Time to open fully", stroke)
  slide(tab, "workshop", "Strength", strength)
  if boiler_sags { flip(tab, "workshop", "Boiler sags at 25 s") }

  expect tab.texts(css("#workshop .setting"))[3..] == [
    "{cap}%",
    "{delay / 10}.{delay % 10} s",
    "{widest}%",
    if stroke == 0 { "instant" } else { "{stroke} s" },
    "×{strength / 10}.{strength % 10}",
  ]

  rig = Rig { delay, valve: Valve { widest: widest * percent, stroke: stroke * 10 }, boiler_sags }
  run = steer(rig, Tuning { present, accumulated, rate, strength, cap: cap * percent }).run
  openings = drawn(tab, "#workshop .opening")
  readings = drawn(tab, "#workshop .reading")
  expect openings == run.openings.map(opening => opening / 100)
  expect readings == run.readings.map(reading => reading / 100_000)

  expect readings[..delay].all(reading => reading == 1500) and run.readings[delay] > 15 * degree
  expect openings.all(opening => 0 <= opening <= widest * 100)
  expect every step in 1..=600 {
    (run.openings[step] - run.openings[step - 1]).abs() * stroke <= 10 * percent
  }

  var entered = 601
  while entered > 0 and 37 * degree <= run.readings[entered - 1] <= 39 * degree { entered -= 1 }
  ending = if run.readings.any(reading => reading > 43 * degree) { ", but scalded" } else { "" }
  expected = if entered <= 500 {
    "Settled at {entered / 10}.{entered % 10} s{ending}"
  } else {
    "Not settled"
  }

  expect outcome(tab, "workshop")[0] == expected
  expect tab.is_visible(css("#workshop .settled")) == (entered <= 500)
}
