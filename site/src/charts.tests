import test_tabs { BrowserTab, css, open_tab }
import ./helpers { choose, slide }

with test_tabs

fn middle(tab: BrowserTab, selector: Str) -> F64 {
  box = tab.bounding_box(css(selector))
  box.y + box.height / 2.0
}

test "the green band runs from 37 to 39 degrees, across the whole minute" {
  tab = open_tab("/")
  edges =
    ["x", "y", "width", "height"].map(name => tab.attribute(css("#hand rect.target"), name) else "")
  expect edges == ["0", "-3900", "600", "200"]
}

test "the labels and the cursor's dots line up with what's drawn" {
  tab = open_tab("/")
  slide(tab, "rate", "Time", 600)
  band = middle(tab, "#rate rect.target")
  expect (middle(tab, "#rate .on-target") - band).abs() < 1.0
  expect (middle(tab, "#rate .temperature .dot") - band).abs() < 1.0

  // With no gains at all, both lines are level.
  slide(tab, "present", "Present gain", 0)
  expect (middle(tab, "#present .temperature .dot") - middle(tab, "#present .reading")).abs() < 1.0
  expect (middle(tab, "#present .valve .dot") - middle(tab, "#present .opening")).abs() < 1.0
}

test "the boiler's sag is marked at 25 seconds" {
  tab = open_tab("/")
  expect not tab.is_visible(css("#cap span.sag"))
  choose(tab, "cap", "Bad day")
  plot = tab.bounding_box(css("#cap .temperature .plot"))
  expect (tab.bounding_box(css("#cap span.sag")).x - plot.x - plot.width * 25.0 / 60.0).abs() < 1.0
}
