import test_tabs { css, open_tab }
import ./helpers { choose, drawn, slide }

with test_tabs

test "a slider leaves the experiment and its note, and coming back finds them" {
  tab = open_tab("/")
  expect tab.texts(css("#present [aria-pressed=true]")) == ["Gentle"]
  slide(tab, "present", "Present error gain", 310)
  expect tab.texts(css("#present .setting")) == ["3.1"]
  expect tab.count(css("#present [aria-pressed=true], #present .note")) == 0
  slide(tab, "present", "Present error gain", 500)
  expect tab.texts(css("#present [aria-pressed=true]")) == ["Firm"]
  expect tab.has_text(css("#present .note"), "rings like a bell")
}

test "an experiment moves the slider" {
  tab = open_tab("/")
  choose(tab, "present", "Fierce")
  expect tab.value(css("#present .knob input")) == "800"
}

test "the band shows what's asked for, and the line what the valve can give" {
  tab = open_tab("/")
  choose(tab, "present", "Fierce")

  // A gain of 8 times the 23 missing degrees is 184%.
  expect drawn(tab, "#present .band[data-side=opening]")[0] == 18_400
  expect drawn(tab, "#present .band[data-side=closing]").min().map(lowest => lowest / 100) == -37
  openings = drawn(tab, "#present .opening")
  expect openings.min() == 0 and openings.max() == 10_000
}
