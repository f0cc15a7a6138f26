import test_tabs { css, open_tab }
import ./helpers { choose }

with test_tabs

test "overshoot grows with every length of pipe past three seconds" {
  peaks = bars(Tuning { present: 300, accumulated: 40, rate: 250 }).map(bar => bar.peak)
  expect peaks.size == 15
  for i in 4..15 { expect peaks[i] > peaks[i - 1] }
}

test "a bar has the height of its overshoot, and chooses its pipe" {
  tab = open_tab("/")
  expect tab.count(css("#pipe .bar.settles")) == 10
  tab.click("5.0 s: 9.5°")
  expect tab.texts(css("#pipe .setting")) == ["5.0 s"]
  expect tab.texts(css("#pipe .bar b")) == ["9.5°"]
  expect tab.attribute(css("#pipe [aria-pressed=true] .bar"), "style") == "height: 47%;"
}

test "the bars follow the tuning" {
  tab = open_tab("/")
  choose(tab, "pipe", "Turned down")
  expect tab.texts(css("#pipe .bar b")) == ["0.1°"]
}
