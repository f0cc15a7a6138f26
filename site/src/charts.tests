import test_tabs { BrowserTab, css, open_tab }
import ./helpers { all_lessons, choose, drawn, flip, hold, range_shown, slide }
import ./knobs { Knob }
import ./lessons { Lesson }

with test_tabs

fn middle(tab: BrowserTab, selector: Str) -> F64 {
  box = tab.bounding_box(css(selector))
  box.y + box.height / 2.0
}

test "the green band runs from 37 to 39 degrees, across the whole minute" {
  tab = open_tab("/")
  edges =
    ["x", "y", "width", "height"].map(name => tab.attribute(css("#hand rect.target"), name) else "")
  expect edges == ["0", "-3900", "600", "200"]
}

test "every temperature chart draws the limit at 43 degrees, with its label just above" {
  (width, height) = each((1280, 800), (320, 600))
  tab = open_tab("/")
  tab.resize(width, height)
  plots = tab.bounding_boxes(css(".temperature .plot"))
  limits = css(".temperature line.scald-limit[y1='-4300'][y2='-4300'][x1='0'][x2='600']")
  labels = tab.bounding_boxes(css("span.scald-limit", text: "scalds above 43°"))
  expect tab.count(limits) == labels.size == plots.size == tab.count(css("figure"))
  for i, line in tab.bounding_boxes(limits) {
    expect labels[i].y >= plots[i].y and (labels[i].y + labels[i].height - line.y).abs() < 1.0
  }
}

test "the labels and the cursor's dots line up with what's drawn" {
  tab = open_tab("/")
  slide(tab, "rate", "Time", 600)
  band = middle(tab, "#rate rect.target")
  expect (middle(tab, "#rate .on-target") - band).abs() < 1.0
  expect (middle(tab, "#rate .temperature .dot") - band).abs() < 1.0

  // With no gains at all, both lines are level.
  slide(tab, "present", "Present gain", 0)
  expect (middle(tab, "#present .temperature .dot") - middle(tab, "#present .reading")).abs() < 1.0
  expect (middle(tab, "#present .valve .dot") - middle(tab, "#present .opening")).abs() < 1.0
}

test "the boiler's sag is marked at 25 seconds" {
  tab = open_tab("/")
  expect not tab.is_visible(css("#cap span.sag"))
  choose(tab, "cap", "Bad day")
  plot = tab.bounding_box(css("#cap .temperature .plot"))
  expect (tab.bounding_box(css("#cap span.sag")).x - plot.x - plot.width * 25.0 / 60.0).abs() < 1.0
}

test "the time that's displayed is the minute that's judged" {
  tab = open_tab("/")
  figure = each("hand", "workshop")
  for chart in ["temperature", "valve"] {
    box = tab.attribute(css("#{figure} .{chart} svg"), "viewBox") else panic("it has a view box")
    parts = box.split(' ').list()
    expect parts[0] == "0" and parts[2] == "600"
  }

  expect tab.texts(css("#{figure} .time-axis span"))
    == ["0 s", "10 s", "20 s", "30 s", "40 s", "50 s", "60 s"]
}

test "the settled mark runs from the moment of settling to the chart's end" {
  tab = open_tab("/")
  choose(tab, "limits", "Slow")
  plot = tab.bounding_box(css("#limits .temperature .plot"))
  mark = tab.bounding_box(css("#limits .settled"))
  expect (mark.x - plot.x - plot.width * 36.1 / 60.0).abs() < 0.5
  expect (mark.x + mark.width - plot.x - plot.width).abs() < 0.5
}

test "the time axis and the cursor put each moment in its place" {
  tab = open_tab("/")
  slide(tab, "rate", "Time", 400)
  plot = tab.bounding_box(css("#rate .temperature .plot"))
  for i, label in tab.bounding_boxes(css("#rate .time-axis span")) {
    expect (label.x + label.width / 2.0 - plot.x - plot.width * F64(i) / 6.0).abs() < 1.0
  }

  for chart in ["temperature", "valve"] {
    cursor = tab.bounding_box(css("#rate .{chart} .cursor"))
    expect (cursor.x - plot.x - plot.width * 4.0 / 6.0).abs() < 1.0
  }
}

test "each tick's label is level with the line for its value" {
  tab = open_tab("/")
  ticks = [("temperature", "20°", 2000), ("temperature", "50°", 5000), ("valve", "100%", 10_000)]
  for (chart, label, value) in ticks {
    tick = tab.bounding_box(css("#pipe .{chart} .tick", text: label))
    line = middle(tab, "#pipe .{chart} line[y1='-{value}']")
    expect (tick.y + tick.height / 2.0 - line).abs() < 1.0
  }
}

// A line that ran off its chart could hide a scald, or a valve that's past its limit.
test "the charts have room for the hottest water and the widest valve" {
  tab = open_tab("/")
  hold(tab, 100)
  expect drawn(tab, "#hand .reading").max() == 6499
  for (chart, line) in [("temperature", "reading"), ("valve", "opening")] {
    frame = tab.bounding_box(css("#hand .{chart} svg"))
    path = tab.bounding_box(css("#hand .{line}"))
    expect frame.y <= path.y and path.y + path.height <= frame.y + frame.height
  }
}

// Whatever is clipped at a chart's edge looks as if it had stopped there.
fn expect_nothing_clipped(tab: BrowserTab, lesson: Lesson) {
  for chart in ["#{lesson.id} .temperature", "#{lesson.id} .valve"] {
    (low, high) = range_shown(tab, chart)
    for i in 1..=tab.count(css("{chart} path")) {
      values = drawn(tab, "{chart} path:nth-of-type({i})")
      expect values.size > 600 and values.all(value => low <= value <= high)
    }
  }
}

test "every line and band fits its chart, in each experiment and at each end of each slider" {
  set_time_limit(120s)
  lesson = each(all_lessons)
  tab = open_tab("/")
  for experiment in lesson.experiments {
    choose(tab, lesson.id, experiment.label)
    expect_nothing_clipped(tab, lesson)
  }

  for knob in lesson.knobs.filter(knob => not knob.is_switch()) {
    for position in [knob.low, knob.high] {
      slide(tab, lesson.id, knob.label, position)
      expect_nothing_clipped(tab, lesson)
    }
  }
}

test "on a phone, the valve's labels stay apart and level with their lines as its scale grows" {
  tab = open_tab("/")
  tab.resize(360, 700)
  choose(tab, "workshop", "Nightmare")
  slide(tab, "workshop", "Valve opens at most", 30)
  for gain in [40, 70, 120] {
    slide(tab, "workshop", "Accumulated gain", gain)
    labels = tab.bounding_boxes(css("#workshop .valve .tick"))
    expect every i in 1..labels.size { labels[i - 1].y - labels[i].y >= 14.0 }
  }

  tick = tab.bounding_box(css("#workshop .valve .tick", text: "400%"))
  expect (tick.y + tick.height / 2.0 - middle(tab, "#workshop line[y1='-40000']")).abs() < 1.0
}

// These give the highest and the lowest stacks of bands, at about 3300% and -1200%.
test "on a small phone, the strongest controller's bands and labels fit" {
  (widest, boiler_sags) = each((30, true), (100, false))
  tab = open_tab("/")
  tab.resize(320, 600)
  for knob in [Knob.present, :accumulated, :rate, :delay, :stroke, :strength] {
    slide(tab, "workshop", knob.label, knob.high)
  }

  slide(tab, "workshop", "Valve opens at most", widest)
  if boiler_sags { flip(tab, "workshop", "Boiler sags at 25 s") }
  expect_nothing_clipped(tab, lessons.workshop)
  labels = tab.bounding_boxes(css("#workshop .valve .tick"))
  expect every i in 1..labels.size { labels[i - 1].y - labels[i].y >= 14.0 }
  expect labels.all(label => label.x > tab.bounding_box(css("#workshop")).x + 1.0)
}
