import test_tabs { css, open_tab }
import ./helpers { all_lessons, choose, drawn, outcome, range_shown, slide }

with test_tabs

// The figures in this file were worked out apart from the page, by a model in floating point.

test "the present term alone comes to rest short, and then swings" {
  tab = open_tab("/")
  expect outcome(tab, "present") == ["Not settled", "It ends 11.5° too cold. No overshoot."]
  choose(tab, "present", "Firm")
  expect outcome(tab, "present") == ["Not settled", "It ends 6.6° too cold. Overshoot: 1.6°."]
  choose(tab, "present", "Fierce")
  expect outcome(tab, "present")
    == ["Not settled", "It's in the band for only the last 2.1 s. Overshoot: 4.7°."]
  expect not tab.is_visible(css("#present .settled"))
  expect drawn(tab, "#present .reading")[500..].min().map(coldest => coldest / 100) == 28
}

test "the accumulated term closes the gap, and too much of it swings" {
  tab = open_tab("/")
  expect outcome(tab, "accumulated") == ["Not settled", "It ends 2.1° too cold. No overshoot."]
  choose(tab, "accumulated", "Just so")
  expect outcome(tab, "accumulated")
    == ["Settled at 11.3 s", "It stays in the band from then on. No overshoot."]
  slide(tab, "accumulated", "Time", 600)
  expect tab.texts(css("#accumulated .term")) == ["present 0%", "accumulated 46%"]

  // Without it, a present gain of 2 comes to rest half way from 15 to 38.
  expect drawn(tab, "#accumulated path.compared")[600] / 10 == 264
  choose(tab, "accumulated", "Impatient")
  expect outcome(tab, "accumulated")
    == ["Not settled", "It ends 1.6° too cold. Overshoot: 17.6°. Scalded at 8.4 s."]
}

test "the rate term brakes the run into the band in under eight seconds, and too much of it swings" {
  tab = open_tab("/")
  expect outcome(tab, "rate")
    == ["Settled at 19.9 s", "It stays in the band from then on. Overshoot: 3.2°."]
  expect tab.count(css("#rate path.compared")) == 0
  unbraked = drawn(tab, "#rate .reading")
  choose(tab, "rate", "A touch")
  expect outcome(tab, "rate")
    == ["Settled at 7.8 s", "It stays in the band from then on. Overshoot: 0.4°."]
  expect drawn(tab, "#rate path.compared") == unbraked
  choose(tab, "rate", "Jumpy")
  expect outcome(tab, "rate")
    == ["Not settled", "It ends 1.1° too hot. Overshoot: 5.9°. Scalded at 17.8 s."]
}

test "a longer pipe spoils the tuning, and turning the gains down mends it" {
  tab = open_tab("/")
  expect outcome(tab, "pipe")[0] == "Settled at 7.8 s"
  as_tuned = drawn(tab, "#pipe .reading")
  choose(tab, "pipe", "Longer")
  expect outcome(tab, "pipe") == [
    "Settled at 23.5 s, but scalded",
    "It stays in the band from then on. Overshoot: 7.3°. Scalded at 10.2 s.",
  ]
  expect tab.is_visible(css("#pipe .settled"))
  expect drawn(tab, "#pipe path.compared") == as_tuned
  choose(tab, "pipe", "Longest")
  expect outcome(tab, "pipe")
    == ["Not settled", "It ends 11.4° too cold. Overshoot: 18.7°. Scalded at 13.4 s."]
  slide(tab, "workshop", "Time in the pipe", 80)
  slide(tab, "workshop", "Present gain", 120)
  slide(tab, "workshop", "Accumulated gain", 14)
  expect outcome(tab, "workshop")[0] == "Settled at 24.7 s"
}

test "the pipe's figure doesn't give the cure away" {
  expect open_tab("/").texts(css("#pipe .choices button")) == ["As tuned", "Longer", "Longest"]
}

test "at every length, the line leaves 15 degrees at the stated step" {
  tab = open_tab("/")
  for delay in 10..=80 by 5 {
    slide(tab, "pipe", "Time in the pipe", delay)
    expect tab.texts(css("#pipe dd"))[1] == "{delay / 10}.{delay % 10} s = {delay} steps"
    expect tab.count(css("#pipe .parcel")) == delay
    expect drawn(tab, "#pipe .reading").find_where(value => value != 1500) == delay
  }
}

test "turned up, the controller scalds from ×1.5, and the formula has the gains in effect" {
  tab = open_tab("/")
  expect outcome(tab, "strength")[0] == "Settled at 7.8 s"
  expect tab.texts(css("#strength .formula b")) == ["3.0", "0.40", "2.5"]
  slide(tab, "strength", "Strength", 14)
  expect outcome(tab, "strength")[0] == "Settled at 12.6 s"
  expect tab.is_visible(css("#strength .outcome.good"))
  slide(tab, "strength", "Strength", 15)
  expect outcome(tab, "strength") == [
    "Settled at 12.8 s, but scalded",
    "It stays in the band from then on. Overshoot: 5.1°. Scalded at 8.9 s.",
  ]
  expect tab.texts(css("#strength .formula b")) == ["4.5", "0.6", "3.75"]
  choose(tab, "strength", "Turned up")
  expect tab.texts(css("#strength .setting")) == ["×2.0", "3.0 s"]
  expect outcome(tab, "strength")[0] == "Settled at 21.0 s, but scalded"
}

test "on a long pipe, turning it up is worse than ×1.0, and turning it down is safe" {
  tab = open_tab("/")
  slide(tab, "strength", "Time in the pipe", 60)
  expect tab.count(css("#strength path.compared")) == 0
  as_tuned = drawn(tab, "#strength .reading")
  choose(tab, "strength", "Long pipe, turned up")
  expect tab.texts(css("#strength .setting")) == ["×1.5", "6.0 s"]
  expect outcome(tab, "strength")
    == ["Not settled", "It ends 1.9° too hot. Overshoot: 16.9°. Scalded at 10.8 s."]
  expect drawn(tab, "#strength path.compared") == as_tuned
  expect tab.texts(css("#strength .key.compared")) == ["at ×1.0"]
  choose(tab, "strength", "Long pipe, turned down")
  expect tab.texts(css("#strength .setting")) == ["×0.4", "6.0 s"]
  expect outcome(tab, "strength")
    == ["Settled at 22.8 s", "It stays in the band from then on. No overshoot."]
}

test "she gets to turn it up after the pipe's figure, and before she's told the cure" {
  screen = open_tab("/").screen()
  places = [
    "Overshoot at each pipe length",
    "Long pipe, turned up",
    "The cure is to",
    "A real valve",
  ].map(words => screen.bytes.find_bytes(words) else panic("{words} is missing"))
  expect places == places.sorted()
}

test "a narrow valve stays under its limit, and overshoots more" {
  tab = open_tab("/")
  expect outcome(tab, "limits")[0] == "Settled at 7.8 s"
  expect tab.count(css("#limits line.limit")) == 0
  choose(tab, "limits", "Narrow")
  expect outcome(tab, "limits")
    == ["Settled at 31.0 s", "It stays in the band from then on. Overshoot: 3.0°."]
  expect tab.texts(css("#limits .setting")) == ["55%", "instant"]
  expect drawn(tab, "#limits .opening").max() == 5500
  expect tab.attribute(css("#limits line.widest"), "y1") == "-5500"
}

test "a slow valve stays under its speed, and winds the accumulated term up past 100%" {
  tab = open_tab("/")
  perfect = drawn(tab, "#limits .reading")
  slide(tab, "limits", "Time to open fully", 20)
  expect drawn(tab, "#limits path.compared") == perfect
  expect tab.texts(css("#limits [aria-pressed=true]")) == ["Slow"]
  expect outcome(tab, "limits") == [
    "Settled at 36.1 s, but scalded",
    "It stays in the band from then on. Overshoot: 14.0°. Scalded at 19.7 s.",
  ]
  openings = drawn(tab, "#limits .opening")
  for step in 1..=600 { expect (openings[step] - openings[step - 1]).abs() <= 50 }
  expect drawn(tab, "#limits .band.accumulated[data-side=opening]").max().map(top => top / 100)
    == 108
  warm = drawn(tab, "#limits .reading").find_where(value => value >= 3800) else panic("it warms up")
  expect openings[warm + 5] > openings[warm]
}

// This run settles with a tenth of a second to spare, so a valve that's 1% too slow spoils it.
test "a valve that takes 23 seconds to open is judged as one" {
  tab = open_tab("/")
  slide(tab, "limits", "Time to open fully", 23)
  expect outcome(tab, "limits")[0] == "Settled at 49.9 s, but scalded"
}

test "with a valve that's too small, the violet band is seen to keep growing" {
  tab = open_tab("/")
  slide(tab, "limits", "Valve opens at most", 30)
  violet = drawn(tab, "#limits .band.accumulated[data-side=opening]")[600]
  expect violet / 100 == 245
  expect violet <= range_shown(tab, "#limits .valve").1
}

test "a snug cap cures the windup, but needs room for a sagging boiler" {
  tab = open_tab("/")
  wound_up = drawn(tab, "#cap .reading")
  choose(tab, "cap", "Snug")
  expect outcome(tab, "cap")
    == ["Settled at 22.4 s", "It stays in the band from then on. Overshoot: 1.7°."]
  expect drawn(tab, "#cap .band.accumulated[data-side=opening]").max() == 4800
  expect tab.attribute(css("#cap line.cap"), "y1") == "-4800"
  expect drawn(tab, "#cap path.compared") == wound_up
  tab.click(css("#cap [role=switch]"))
  expect tab.texts(css("#cap [aria-pressed=true]")) == ["Bad day"]
  expect outcome(tab, "cap") == ["Not settled", "It ends 1.7° too cold. Overshoot: 1.7°."]
  choose(tab, "cap", "Room to spare")
  expect outcome(tab, "cap")[0] == "Settled at 40.0 s"
}

test "a cap that's too low leaves the water cold, and the slider's last notch removes it" {
  tab = open_tab("/")
  slide(tab, "cap", "Accumulation cap", 30)

  // At rest, 15 + (30 + 3 * error) / 2 = 38 - error, so the error is 3.2.
  expect outcome(tab, "cap") == ["Not settled", "It ends 3.2° too cold. No overshoot."]
  slide(tab, "cap", "Accumulation cap", 101)
  expect tab.texts(css("#cap .setting")) == ["none"] and tab.count(css("#cap line.cap")) == 0
}

test "both of the workshop's challenges can be met" {
  tab = open_tab("/")
  slide(tab, "workshop", "Present gain", 400)
  slide(tab, "workshop", "Accumulated gain", 45)
  slide(tab, "workshop", "Rate gain", 500)
  expect outcome(tab, "workshop")[0] == "Settled at 6.8 s"
  choose(tab, "workshop", "Nightmare")
  expect outcome(tab, "workshop")[0] == "Not settled"
  slide(tab, "workshop", "Present gain", 50)
  slide(tab, "workshop", "Accumulated gain", 15)
  expect outcome(tab, "workshop")[0] == "Settled at 36.7 s"
}

// A slider would snap to its nearest notch, and so state a delay or a limit that the run doesn't
// have.
test "every experiment stands exactly on the sliders' notches" {
  for lesson in all_lessons {
    for experiment in lesson.experiments {
      var dialed = Settings {}
      for knob in Knob.all {
        position = experiment.settings.get(knob)
        dialed.set(knob, position)
        if lesson.knobs.has(knob) { expect (position - knob.low) % knob.step == 0 }
      }

      expect dialed == experiment.settings
    }
  }
}

test "no figure lets a term move the valve without drawing its band" {
  for lesson in all_lessons {
    for knob in [Knob.present, :accumulated, :rate] {
      is_used = lesson.knobs.has(knob) or lesson.experiments.any(it => it.settings.get(knob) > 0)
      expect is_used == lesson.terms.any(term => term.name == knob.name)
    }
  }
}
