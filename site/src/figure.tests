import test_tabs { css, open_tab }
import ./helpers { choose, drawn, slide }

with test_tabs

test "a slider leaves the experiment and its note, and coming back finds them" {
  tab = open_tab("/")
  expect tab.texts(css("#present [aria-pressed=true]")) == ["Gentle"]
  slide(tab, "present", "Present gain", 310)
  expect tab.texts(css("#present .setting")) == ["3.1"]
  expect tab.count(css("#present [aria-pressed=true]")) == 0
  expect tab.texts(css("#present .note")).join("") == ""
  slide(tab, "present", "Present gain", 500)
  expect tab.texts(css("#present [aria-pressed=true]")) == ["Firm"]
  expect tab.has_text(css("#present .note"), "rings like a bell")
}

test "an experiment moves the slider" {
  tab = open_tab("/")
  choose(tab, "present", "Fierce")
  expect tab.value(css("#present .knob input")) == "800"
}

test "the band shows what's asked for, and the line what the valve can give" {
  tab = open_tab("/")
  choose(tab, "present", "Fierce")

  // A gain of 8 times the 23 missing degrees is 184%.
  expect drawn(tab, "#present .band[data-side=opening]")[0] == 18_400
  expect drawn(tab, "#present .band[data-side=closing]").min().map(lowest => lowest / 100) == -37
  openings = drawn(tab, "#present .opening")
  expect openings.min() == 0 and openings.max() == 10_000
}

test "the three bands, the working and the formula tell the same story" {
  tab = open_tab("/")
  choose(tab, "rate", "A touch")
  slide(tab, "rate", "Time", 30)
  expect tab.texts(css("#rate .formula b")) == ["3.0", "0.40", "2.5"]

  // The first water, at 15 + 69.92 / 2 degrees, has just warmed the sensor by 0.583 of a degree. So
  // the terms are 3 * 22.417, 0.04 * (30 * 23 + 22.417) and 2.5 * -5.83.
  expect tab.texts(css("#rate .working > span"))
    == ["3.0 s, 15.6°C", "present 67%", "+", "accumulated 28%", "+", "rate −15%", "≈ 81%"]
  expect drawn(tab, "#rate .band.accumulated[data-side=opening]")[30] == 2849
  expect drawn(tab, "#rate .band.present[data-side=opening]")[30] == 2849 + 6725
  expect drawn(tab, "#rate .band.rate[data-side=closing]")[30] == -1456
  expect drawn(tab, "#rate .opening")[30] == 2849 + 6725 - 1456
}

test "each figure keeps its own settings" {
  tab = open_tab("/")
  slide(tab, "accumulated", "Present gain", 700)
  expect tab.texts(css("#present .setting")) == ["2.0"]
  expect tab.texts(css("#accumulated .setting")) == ["7.0", "0.10"]
}
