import test_tabs { css, open_tab }
import ./helpers { advice, choose, flip, outcome, slide, thumb }

with test_tabs

fn cell(figure: Str, strength: Int) -> Text { "#{figure} .cells button:nth-child({strength - 1})" }

test "the strength's figure opens with its 29 cells, its key and its line" {
  tab = open_tab("/")
  expect advice(tab, "strength") == "Safe from ×0.3 to ×1.4"
  expect tab.count(css("#strength .cells button")) == 29
  for strength in 2..=30 {
    (name, label) = match strength {
      3..=14 => ("safe", "safe")
      15..=24 => ("scalded", "settled but scalded")
      else => ("unsettled", "not settled")
    }

    expect tab.count(css("{cell("strength", strength)} .{name}")) == 1
    expect tab.name_of(css(cell("strength", strength)))
      == "×{strength / 10}.{strength % 10}: {label}"
  }

  expect tab.texts(css("#strength .safety-key > span"))
    == ["safe", "settled but scalded", "not settled"]
}

test "the line follows the slider, the pipe and the experiments" {
  tab = open_tab("/")
  slide(tab, "strength", "Strength", 2)
  expect advice(tab, "strength") == "Turn it up to ×0.3"
  slide(tab, "strength", "Strength", 15)
  expect advice(tab, "strength") == "Turn it down to ×1.4"
  choose(tab, "strength", "Long pipe, turned up")
  expect advice(tab, "strength") == "Turn it down to ×0.6"
  choose(tab, "strength", "Long pipe, turned down")
  expect advice(tab, "strength") == "Safe from ×0.3 to ×0.6"
  slide(tab, "strength", "Time in the pipe", 80)
  expect advice(tab, "strength") == "Safe from ×0.3 to ×0.4"
  choose(tab, "workshop", "Nightmare")
  expect advice(tab, "workshop") == "No strength is safe here"
}

// README.md gives this as its example.
test "turned up until it scalds, she's sent to the last green cell, and it's safe" {
  tab = open_tab("/")
  choose(tab, "strength", "Turned up")
  expect outcome(tab, "strength")[0] == "Settled at 21.0 s, but scalded"
  expect advice(tab, "strength") == "Turn it down to ×1.4"
  tab.click(css("#strength .cells button:has(.safe):has(+ button .scalded)"))
  expect outcome(tab, "strength")
    == ["Settled at 12.6 s", "It stays in the band from then on. Overshoot: 4.1°."]
  expect advice(tab, "strength") == "Safe from ×0.3 to ×1.4"
  expect tab.texts(css("#strength .formula b")) == ["4.2", "0.56", "3.5"]
}

test "picking a cell moves the slider and the mark, and gives the run that the cell showed" {
  set_time_limit(120s)
  figure = each("strength", "workshop")
  tab = open_tab("/")
  slide(tab, figure, "Time in the pipe", 45)
  for strength in 2..=30 {
    picked = cell(figure, strength)
    shown = ["safe", "scalded", "unsettled"].map(name => tab.count(css("{picked} .{name}")))
    tab.click(css(picked))
    expect tab.value(css("#{figure} .strength input")) == "{strength}"
    expect tab.count(css("#{figure} .cells [aria-pressed=true]")) == 1
    expect tab.attribute(css(picked), "aria-pressed") == "true"
    expect ["good", "caution", "bad"].map(tone => tab.count(css("#{figure} .outcome.{tone}")))
      == shown
  }
}

test "in the workshop, the margin answers to her other settings" {
  tab = open_tab("/")
  slide(tab, "workshop", "Present gain", 70)
  slide(tab, "workshop", "Accumulated gain", 21)
  slide(tab, "workshop", "Rate gain", 350)
  slide(tab, "workshop", "Accumulation cap", 60)
  slide(tab, "workshop", "Time in the pipe", 50)
  slide(tab, "workshop", "Time to open fully", 20)
  for (strength, line) in [
    (5, "Safe only at ×0.5"),
    (7, "Turn it down to ×0.5"),
    (8, "Turn it up to ×0.9"),
    (10, "Safe from ×0.9 to ×3.0"),
  ] {
    slide(tab, "workshop", "Strength", strength)
    expect advice(tab, "workshop") == line
    expect outcome(tab, "workshop")[0].starts_with("Settled") == line.starts_with("Safe")
  }

  // A valve at 40% can't hold the water above 35 degrees.
  slide(tab, "workshop", "Valve opens at most", 40)
  expect advice(tab, "workshop") == "No strength is safe here"
}

test "each cell is under its notch, and nothing moves as the strength changes" {
  set_time_limit(120s)
  (figure, width) = each(("strength", 1280), ("strength", 320), ("workshop", 320))
  tab = open_tab("/")
  tab.resize(width, 700)
  heights = tab.bounding_boxes(css("#{figure}, #{figure} .margin")).map(box => box.height)
  for strength in [2, 15, 30] {
    slide(tab, figure, "Strength", strength)
    slider = tab.bounding_box(css("#{figure} .strength input"))
    marked = tab.bounding_box(css("#{figure} .cells [aria-pressed=true]"))
    notch = slider.x + thumb / 2.0 + (slider.width - thumb) * F64(strength - 2) / 28.0
    expect (marked.x + marked.width / 2.0 - notch).abs() < 1.0
    expect tab.bounding_boxes(css("#{figure}, #{figure} .margin")).map(box => box.height) == heights
  }
}

test "the cut-off leaves the safe cells alone, and unsettles three of the scalded ones" {
  tab = open_tab("/")
  flip(tab, "workshop", "Scald cut-off")
  expect advice(tab, "workshop") == "Safe from ×0.3 to ×1.4"
  for strength in 2..=30 {
    name = match strength {
      3..=14 => "safe"
      15..=21 => "scalded"
      else => "unsettled"
    }

    expect tab.count(css("{cell("workshop", strength)} .{name}")) == 1
  }
}
