import test_tabs { css, open_tab }
import ./helpers { choose, drawn, outcome }

with test_tabs

// The figures in this file were worked out apart from the page, by a model in floating point.

test "the present term alone comes to rest short, and then swings" {
  tab = open_tab("/")
  expect outcome(tab, "present") == ["Not settled", "It ends 11.5° too cold. No overshoot."]
  choose(tab, "present", "Firm")
  expect outcome(tab, "present") == ["Not settled", "It ends 6.6° too cold. Overshoot: 1.6°."]
  choose(tab, "present", "Fierce")
  expect outcome(tab, "present")
    == ["Not settled", "It's in the band for only the last 2.1 s. Overshoot: 4.7°."]
  expect not tab.is_visible(css("#present .settled"))
  expect drawn(tab, "#present .reading")[500..].min().map(coldest => coldest / 100) == 28
}
