import test_tabs { css, open_tab }
import ./controller { Tuning }
import ./helpers { as_tuned, choose, outcome, slide }

with test_tabs

test "overshoot grows with every length of pipe past three seconds" {
  peaks = bars.at_every_length(Settings { tuning: as_tuned }).map(bar => bar.peak)
  expect peaks.size == 15
  for i in 4..15 { expect peaks[i] > peaks[i - 1] }
}

test "a bar has the height of its overshoot, and chooses its pipe" {
  tab = open_tab("/")
  expect ["safe", "scalded", "unsettled"].map(it => tab.count(css("#pipe .bar.{it}"))) == [6, 4, 5]
  expect tab.texts(css("#pipe .axis > span")) == ["1.0 s", "8.0 s"]
  expect tab.texts(css("#pipe .safety-key > span"))
    == ["safe", "settled but scalded", "not settled"]
  tab.click("5.0 s: 9.5°, settled but scalded")
  expect tab.texts(css("#pipe .setting")) == ["5.0 s"]
  expect tab.texts(css("#pipe .bar b")) == ["9.5°"]
  expect tab.attribute(css("#pipe [aria-pressed=true] .bar"), "style") == "height: 47%;"
}

// The pipe's figure has only one tuning, so the other is given to the bars directly.
test "the bars follow the tuning" {
  turned_down = Tuning { ..as_tuned, present: 120, accumulated: 14 }
  gentle = bars.at_every_length(Settings { tuning: turned_down })
  expect words.off_target(gentle[14].peak) == "0.1°" and gentle.all(bar => bar.safety == :safe)

  tab = open_tab("/")
  choose(tab, "pipe", "Longest")
  expect tab.texts(css("#pipe .bar b")) == ["18.7°"]
  for i, bar in bars.at_every_length(Settings { tuning: as_tuned }) {
    expect tab.name_of(css("#pipe .bars button:nth-child({i + 1})"))
      == "{words.seconds(bar.delay)}: {words.off_target(bar.peak)}, {bar.safety.label}"
  }
}

// By a model in floating point, the pipes up to 3.5 s are safe, and those up to 5.5 s settle.
test "at every length, the chosen bar agrees with the headline" {
  tab = open_tab("/")
  for delay in 10..=80 by 5 {
    slide(tab, "pipe", "Time in the pipe", delay)
    safety = if delay <= 35 { "safe" } else if delay <= 55 { "scalded" } else { "unsettled" }
    expect tab.count(css("#pipe [aria-pressed=true] .bar.{safety}")) == 1
    expect outcome(tab, "pipe")[0].starts_with("Settled") == (delay <= 55)
    expect tab.is_visible(css("#pipe .outcome.good")) == (delay <= 35)
  }
}

test "a peak of 43.008 degrees is a scald, and is printed as one" {
  tab = open_tab("/")
  tab.click("4.0 s: 5.1°, settled but scalded")
  expect tab.texts(css("#pipe .bar b")) == ["5.1°"]
  expect outcome(tab, "pipe")[1].contains("Overshoot: 5.1°. Scalded at")
}
