import test_tabs { BrowserTab, css, open_tab }
import ./helpers { choose, drawn, flip, outcome, slide }
import ./lessons

with test_tabs

// The figures in this file were worked out apart from the page.

test "only the workshop has the cut-off, which starts off, and each experiment turns it off" {
  tab = open_tab("/")
  expect tab.texts(css("#workshop .switch")) == ["Boiler sags at 25 s", "Scald cut-off"]
  expect tab.count(css(".switch", text: "Scald cut-off")) == 1
  expect tab.screen().contains("It comes too late because it reads old news too")
  for experiment in lessons.workshop.experiments {
    expect not tab.is_checked("Scald cut-off")
    flip(tab, "workshop", "Scald cut-off")
    expect tab.is_checked("Scald cut-off")
    choose(tab, "workshop", experiment.label)
  }

  expect not tab.is_checked("Scald cut-off")
}

test "the cut-off leaves a safe run as it was" {
  tab = open_tab("/")
  readings = drawn(tab, "#workshop .reading")
  flip(tab, "workshop", "Scald cut-off")
  expect outcome(tab, "workshop")[0] == "Settled at 7.8 s"
  expect tab.is_visible(css("#workshop .outcome.good"))
  expect drawn(tab, "#workshop .reading") == readings
}

test "the cut-off comes too late to stop a scald, and can make the rest worse" {
  (knob, position, without, with_cut_off) = each(
    (
      "Strength",
      20,
      ["Settled at 21.0 s, but scalded", "Overshoot: 8.2°. Scalded at 7.8 s."],
      ["Settled at 46.5 s, but scalded", "Overshoot: 8.2°. Scalded at 7.8 s."],
    ),
    (
      "Time in the pipe",
      50,
      ["Settled at 34.2 s, but scalded", "Overshoot: 9.5°. Scalded at 10.4 s."],
      ["Not settled", "It ends 7.5° too hot. Overshoot: 9.5°. Scalded at 10.4 s."],
    ),
    (
      "Accumulated gain",
      120,
      ["Not settled", "Overshoot: 15.4°. Scalded at 8.0 s."],
      ["Not settled", "Overshoot: 13.6°. Scalded at 8.0 s."],
    ),
  )
  tab = open_tab("/")
  slide(tab, "workshop", knob, position)
  for expected in [without, with_cut_off, without] {
    said = outcome(tab, "workshop")
    expect said[0] == expected[0] and said[1].ends_with(expected[1])
    flip(tab, "workshop", "Scald cut-off")
  }
}

// The first and last step of each shaded stretch. A step's shade reaches half a step either way.
fn shaded(tab: BrowserTab) -> List<(F64, F64)> {
  List.filled_by(tab.count(css("rect.cut-off")), i => {
    shade = css("#workshop .valve .cut-offs rect:nth-child({i + 1})")
    x = tab.attribute(shade, "x")?.to_float() else panic("it has a place")
    width = tab.attribute(shade, "width")?.to_float() else panic("it has a width")
    (x + 0.5, x + width - 0.5)
  })
}

test "the valve's chart shades just the steps that are cut off, and has a key while it's on" {
  tab = open_tab("/")
  flip(tab, "workshop", "Scald cut-off")
  expect shaded(tab).is_empty()
  expect tab.texts(css("#workshop .valve .key")) == ["cut off", "still in the pipe"]
  slide(tab, "workshop", "Strength", 20)
  expect shaded(tab) == [(78.0, 110.0), (173.0, 198.0), (269.0, 282.0)]
  expect tab.texts(css("#workshop .valve .key")) == ["cut off", "still in the pipe"]
  expect drawn(tab, "#workshop .opening")[78..=110].all(opening => opening == 0)
  flip(tab, "workshop", "Scald cut-off")
  expect shaded(tab).is_empty() and tab.count(css(".key.cut-off")) == 0
}

test "a stretch can last to the end of the minute, or be just its last step" {
  tab = open_tab("/")
  flip(tab, "workshop", "Scald cut-off")
  slide(tab, "workshop", "Time in the pipe", 50)
  expect shaded(tab) == [(104.0, 157.0), (269.0, 319.0), (427.0, 479.0), (586.0, 600.0)]
  slide(tab, "workshop", "Time in the pipe", 70)
  slide(tab, "workshop", "Strength", 6)
  expect shaded(tab) == [(171.0, 233.0), (386.0, 460.0), (600.0, 600.0)]
}

// What the line of terms says at a step, after the terms themselves.
fn line_at(tab: BrowserTab, step: Int) -> List<Text> {
  slide(tab, "workshop", "Time", step)
  tab.texts(css("#workshop .working > span"))[6..]
}

test "the terms go on while the valve is cut off, and the line says so at those steps alone" {
  tab = open_tab("/")
  slide(tab, "workshop", "Strength", 20)
  expect line_at(tab, 78) == ["≈ 33%"]
  flip(tab, "workshop", "Scald cut-off")
  expect line_at(tab, 77) == ["≈ 35%"]
  expect line_at(tab, 78) == ["≈ 33%", "cut off: the valve is at 0%"]
  expect line_at(tab, 110) == ["≈ 55%", "cut off: the valve is at 0%"]
  expect tab.texts(css("#workshop .term.accumulated")) == ["accumulated 63%"]
  expect drawn(tab, "#workshop .band.accumulated[data-side=opening]")[110] == 6316
  expect line_at(tab, 111) == ["≈ 57%"]
  openings = drawn(tab, "#workshop .opening")
  expect [77, 78, 110, 111].map(step => openings[step]) == [3517, 0, 0, 5708]
}

test "the line tells where a slow valve has got to, as it's cut off and as it recovers" {
  tab = open_tab("/")
  flip(tab, "workshop", "Scald cut-off")
  slide(tab, "workshop", "Time to open fully", 20)
  expect shaded(tab) == [(197.0, 336.0)]
  expect line_at(tab, 197) == ["≈ 85%", "cut off: the valve is at 89%"]
  expect line_at(tab, 337) == ["≈ 36%", "but the valve is held to 20%"]
}
