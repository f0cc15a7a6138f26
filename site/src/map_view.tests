import test_tabs { BrowserTab, css, open_tab, wait }
import ./helpers { advice, choose, flip, gains, outcome, slide }

with test_tabs

// The counts and times in this file were worked out apart from the page, by a model in floating
// point.

fn heading(tab: BrowserTab) -> Text { tab.texts(css(".map .heading strong"))[0] }

test "the map shows which tunings settle, and how soon" {
  tab = open_tab("/")
  wait(1s)
  expect heading(tab) == "Tunings that settle: 353 of 861, 127 safely"
  paces = ["quick", "fair", "slow", "barely"]
  expect paces.map(pace => tab.count(css(".map rect.{pace}"))) == [3, 76, 178, 96]
  expect paces.map(pace => tab.count(css(".map rect.safe.{pace}"))) == [3, 40, 53, 31]
  expect tab.count(css(".map rect.scalded + .slash")) == tab.count(css(".map .slash")) == 226
  for safety in ["safe", "scalded"] {
    expect paces.map(pace => tab.texts(css(".map .{safety} .key.{pace}"))[0])
      == ["10 s", "20 s", "35 s", "50 s"]
  }

  // The quick ones have a present gain of 3, and accumulated gains from 0.36 to 0.42.
  for x in 12..=14 {
    expect tab.count(css(".map rect.quick[x='{x}'][y='14']")) == 1
  }
}

test "the island sinks as the pipe grows, even if a survey is interrupted" {
  tab = open_tab("/")
  choose(tab, "workshop", "Short pipe")
  wait(1s)
  expect heading(tab) == "Tunings that settle: 672 of 861, 595 safely"
  slide(tab, "workshop", "Time in the pipe", 50)
  wait(50ms)
  slide(tab, "workshop", "Time in the pipe", 80)
  expect heading(tab) == "Trying every tuning…" and tab.count(css(".map .stale")) > 0
  wait(1s)
  expect heading(tab) == "Tunings that settle: 11 of 861, 9 safely"
  expect tab.count(css(".map rect")) == 11 and tab.count(css(".map .stale")) == 0
}

test "the map answers to the cap, the rate gain and both of the valve's limits" {
  (knob, position, count, safe) = each(
    ("Accumulation cap", 30, 0, 0),
    ("Accumulation cap", 45, 470, 404),
    ("Rate gain", 0, 236, 81),
    ("Valve opens at most", 60, 389, 177),
    ("Time to open fully", 20, 105, 39),
  )
  tab = open_tab("/")
  wait(1s)
  slide(tab, "workshop", knob, position)
  wait(1s)
  expect heading(tab) == "Tunings that settle: {count} of 861, {safe} safely"
  expect tab.count(css(".map rect")) == count and tab.count(css(".map rect.safe")) == safe
}

test "every square is run at her strength, and the ring and the gains stay where they were" {
  tab = open_tab("/")
  ring = tab.attribute(css(".map .marker"), "style")
  for (strength, settled, safe) in [(5, 532, 382), (20, 138, 42)] {
    slide(tab, "workshop", "Strength", strength)
    wait(1s)
    expect heading(tab) == "Tunings that settle: {settled} of 861, {safe} safely"
    expect tab.texts(css("#workshop .setting"))[..3] == ["3.0", "0.40", "2.5"]
    expect tab.attribute(css(".map .marker"), "style") == ring
  }

  tab.tap(css(".map .field"))
  expect gains(tab) == ["5.0", "0.60"]
    and tab.texts(css("#workshop .strength .setting")) == ["×2.0"]
  choose(tab, "workshop", "Nightmare")
  wait(1s)
  expect tab.texts(css("#workshop .strength .setting")) == ["×1.0"]
  expect heading(tab) == "Tunings that settle: 12 of 861, 2 safely"
}

test "the headline, the margin and the map all follow the pipe and the strength together" {
  tab = open_tab("/")
  slide(tab, "workshop", "Time in the pipe", 45)
  slide(tab, "workshop", "Strength", 7)
  wait(1s)
  expect outcome(tab, "workshop")[0] == "Settled at 17.7 s"
  expect advice(tab, "workshop") == "Safe from ×0.3 to ×0.8"
  expect heading(tab) == "Tunings that settle: 171 of 861, 69 safely"
  expect tab.count(css(".map .slash")) == 102
}

test "the map answers to the boiler's sag" {
  tab = open_tab("/")
  wait(1s)
  flip(tab, "workshop", "Boiler sags at 25 s")
  wait(1s)
  expect heading(tab) == "Tunings that settle: 372 of 861, 86 safely"
}

test "the cut-off changes how many tunings settle, and not how many are safe" {
  set_time_limit(120s)
  tab = open_tab("/")
  slide(tab, "workshop", "Time in the pipe", 60)
  wait(1s)
  expect heading(tab) == "Tunings that settle: 39 of 861, 18 safely"
  flip(tab, "workshop", "Scald cut-off")
  expect heading(tab) == "Trying every tuning…"
  wait(1s)
  expect heading(tab) == "Tunings that settle: 20 of 861, 18 safely"
  choose(tab, "workshop", "Short pipe")
  wait(1s)
  expect not tab.is_checked("Scald cut-off")
  expect heading(tab) == "Tunings that settle: 672 of 861, 595 safely"
  flip(tab, "workshop", "Scald cut-off")
  wait(1s)
  expect heading(tab) == "Tunings that settle: 689 of 861, 595 safely"
  tab.tap(css(".map .field"))
  expect gains(tab) == ["5.0", "0.60"] and tab.is_checked("Scald cut-off")
}

test "a survey that's interrupted and then put back ends as it began" {
  tab = open_tab("/")
  wait(1s)
  slide(tab, "workshop", "Accumulation cap", 30)
  wait(100ms)
  expect heading(tab) == "Trying every tuning…"

  // Nothing settles under this cap, so every square that's left is gray.
  expect tab.count(css(".map .stale rect")) == tab.count(css(".map rect")) > 0
  slide(tab, "workshop", "Accumulation cap", 101)
  slide(tab, "workshop", "Present gain", 500)
  wait(1s)
  expect heading(tab) == "Tunings that settle: 353 of 861, 127 safely"
  expect tab.count(css(".map rect")) == 353 and tab.count(css(".map .stale")) == 0
}

// The shade that the map's key gives to a run with this headline.
fn shade_for(headline: Str) -> Text? {
  time = try (try headline.strip_prefix("Settled at ")).cut(' ').0.to_float()
  if time <= 10.0 {
    "quick"
  } else if time <= 20.0 {
    "fair"
  } else if time <= 35.0 {
    "slow"
  } else {
    "barely"
  }
}

test "up a column of the map, each cell agrees with the headline and the mark for its gains" {
  tab = open_tab("/")
  wait(1s)
  slide(tab, "workshop", "Accumulated gain", 39)
  var seen = Set<Text?>()
  for row in 0..=20 {
    slide(tab, "workshop", "Present gain", row * 50)
    shade = shade_for(outcome(tab, "workshop")[0])
    cell = ".map rect[x='13'][y='{20 - row}']"
    expect tab.count(css(cell)) == if shade is none { 0 } else { 1 }
    if shade is some(name) { expect tab.count(css("{cell}.{name}")) == 1 }
    expect tab.is_visible(css("#workshop .settled")) == (shade is not none)
    expect tab.count(css("{cell}.safe")) == tab.count(css("#workshop .outcome.good"))
    expect tab.count(css("{cell}.scalded")) == tab.count(css("#workshop .outcome.caution"))
    seen.add(shade)
  }

  expect seen.size == 5
}

test "gains between two squares are judged by their own run, though the ring is on green" {
  tab = open_tab("/")
  wait(1s)
  slide(tab, "workshop", "Present gain", 30)
  slide(tab, "workshop", "Accumulated gain", 16)

  // The nearest square has gains of 0.5 and 0.15.
  expect tab.count(css(".map rect.slow[x='5'][y='19']")) == 1
  expect outcome(tab, "workshop")[0] == "Not settled"
}

test "a drag on the map picks gains, moves the ring and leaves the survey alone" {
  tab = open_tab("/")
  wait(1s)
  map = css(".map svg")
  tab.point_at(map, 20.5, 16.5)
  expect gains(tab) == ["3.0", "0.40"]
  tab.pointer_down()
  tab.point_at(map, 43.0, -1.0)
  expect gains(tab) == ["10.0", "1.20"]
  tab.point_at(map, 14.5, 14.5)
  tab.pointer_up()
  tab.point_at(map, 3.5, 3.5)
  expect gains(tab) == ["3.0", "0.42"]
  expect outcome(tab, "workshop")[0] == "Settled at 7.6 s"
  expect heading(tab) == "Tunings that settle: 353 of 861, 127 safely"
  ring = tab.bounding_box(css(".map .marker"))
  cell = tab.bounding_box(css(".map rect[x='14'][y='14']"))
  expect (ring.x + ring.width / 2.0 - cell.x - cell.width / 2.0).abs() < 1.0
  expect (ring.y + ring.height / 2.0 - cell.y - cell.height / 2.0).abs() < 1.0
}
