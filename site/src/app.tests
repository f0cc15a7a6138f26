import test_tabs { BrowserTab, css, open_tab, wait }
import ./helpers { all_lessons, choose, flip, hold, open_on_phone, slide, thumb }

test "the page has its title" with test_tabs {
  tab = open_tab("/")
  expect tab.title() == "Steering with a Delay"
  expect tab.texts(css("h1")) == ["Steering with a Delay"]
}

test "the page fits a phone, with the valve on the first screen" with test_tabs {
  tab = open_tab("/")
  tab.resize(360, 700)
  expect not tab.overflows_horizontally(css("html"))
  valve = tab.bounding_box(css(".handle input"))
  expect valve.y + valve.height <= 700.0
}

test "on a phone, the display keeps its height and its keys as the settings change" with test_tabs {
  tab = open_tab("/")
  tab.resize(360, 700)
  height = tab.bounding_box(css("#workshop .display")).height
  choose(tab, "workshop", "Nightmare")
  slide(tab, "workshop", "Accumulation cap", 50)
  wait(1s)
  expect tab.bounding_box(css("#workshop .display")).height == height
  expect not tab.overflows_horizontally(css(".title"))
}

test "on a phone, a slider stays under the finger that's moving it" with test_tabs {
  tab = open_tab("/")
  tab.resize(360, 700)
  height = tab.bounding_box(css("#workshop .display")).height
  slide(tab, "workshop", "Valve opens at most", 30)
  slide(tab, "workshop", "Present gain", 1000)
  expect tab.bounding_box(css("#workshop .display")).height == height
}

test "on a small phone, no setting's words move the workshop's sliders" with test_tabs {
  width = each(330, 340)
  tab = open_tab("/")
  tab.resize(width, 700)
  height = tab.bounding_box(css("#workshop .knobs")).height
  for (label, position) in [
    ("Time to open fully", 5),
    ("Accumulation cap", 5),
    ("Valve opens at most", 30),
    ("Present gain", 1000),
  ] {
    slide(tab, "workshop", label, position)
    expect tab.bounding_box(css("#workshop .knobs")).height == height
  }

  flip(tab, "workshop", "Scald cut-off")
  expect tab.bounding_box(css("#workshop .knobs")).height == height
}

test "on a small phone, the dashed line's key can be read to its end" with test_tabs {
  tab = open_tab("/")
  tab.resize(320, 600)
  expect not tab.overflows_horizontally(css("#accumulated .title"))
}

// How tall each figure's display is, at widths on either side of each change in the layout.
fn display_heights(tab: BrowserTab) -> List<List<F64>> {
  [320, 360, 450, 480, 490, 866, 1088, 1090].map(width => {
    tab.resize(width, 700)
    expect not tab.overflows_horizontally(css("html, .title, .heading, .margin"))
    tab.bounding_boxes(css(".display")).map(box => box.height)
  })
}

test "at any width, the longest numbers and keys fit, and move nothing" with test_tabs {
  set_time_limit(120s)
  tab = open_tab("/")
  heights = display_heights(tab)
  hold(tab, 100)
  for (figure, experiment) in [("present", "Fierce"), ("rate", "Jumpy"), ("limits", "Slow")] {
    choose(tab, figure, experiment)
  }

  slide(tab, "strength", "Strength", 30)
  slide(tab, "strength", "Time in the pipe", 80)
  slide(tab, "strength", "Time", 140)
  expect display_heights(tab) == heights
  slide(tab, "workshop", "Valve opens at most", 30)
  slide(tab, "workshop", "Present gain", 1000)
  slide(tab, "workshop", "Accumulated gain", 120)
  slide(tab, "workshop", "Rate gain", 1200)
  for (cap, step, strength) in [(100, 30, 10), (101, 600, 10), (101, 600, 30)] {
    slide(tab, "workshop", "Strength", strength)
    slide(tab, "workshop", "Accumulation cap", cap)
    slide(tab, "workshop", "Time", step)
    expect display_heights(tab) == heights
  }

  // Now every term is negative and long, and so is their sum.
  slide(tab, "workshop", "Valve opens at most", 100)
  slide(tab, "workshop", "Time in the pipe", 80)
  slide(tab, "workshop", "Time to open fully", 30)
  slide(tab, "workshop", "Time", 545)
  expect display_heights(tab) == heights
}

test "at any width, the cut-off's key fits beside the others, and it moves no slider"
    with test_tabs {
  set_time_limit(120s)
  tab = open_tab("/")
  heights = display_heights(tab)
  flip(tab, "workshop", "Scald cut-off")
  for (label, position) in [
    ("Present gain", 1000),
    ("Accumulated gain", 120),
    ("Rate gain", 1200),
    ("Accumulation cap", 100),
    ("Time in the pipe", 80),
    ("Valve opens at most", 99),
    ("Time to open fully", 30),
    ("Strength", 30),
    ("Time", 330),
  ] {
    slide(tab, "workshop", label, position)
  }

  expect tab.count(css("#workshop .valve .key")) == 4
  expect tab.has_text(css("#workshop .working"), "cut off")
  expect display_heights(tab) == heights
}

test "beside the charts, the sliders hold still under the longest verdicts" with test_tabs {
  tab = open_tab("/")
  height = tab.bounding_box(css("#pipe .outcome")).height
  choose(tab, "limits", "Slow")
  choose(tab, "pipe", "Longest")
  slide(tab, "present", "Present gain", 1000)
  slide(tab, "workshop", "Time to open fully", 24)
  expect tab.has_text(css("#workshop .detail"), "for only the last")
  expect tab.bounding_boxes(css(".outcome")).all(box => box.height == height)
}

test "nothing that a reader does at random breaks the page" with test_tabs {
  set_time_limit(120s)
  tab = open_tab("/")
  tab.set_frame_rate(5)
  tab.run_random_steps(40)
}

test "at any width, with a finger or a mouse, no control covers another or leaves its figure"
    with test_tabs {
  set_time_limit(120s)
  has_touch_screen = each(true, false)
  tab = if has_touch_screen { open_on_phone() } else { open_tab("/") }
  for width in [320, 353, 360, 390, 449, 600, 864, 866, 1280] {
    tab.resize(width, 700)
    expect not tab.overflows_horizontally(css("html, .title, .heading"))
    for figure in ["hand"] + all_lessons.map(lesson => "{lesson.id}") {
      frame = tab.bounding_box(css("#{figure}"))
      controls = tab.bounding_boxes(css("#{figure} :is(button, input, .scrubber, .field)"))
      for i, control in controls {
        expect frame.x + 1.0 < control.x and control.x + control.width < frame.x + frame.width - 1.0
        expect controls[..i].filter(other => other.overlaps(control)) == []
      }
    }

    // The thumb's middle travels from one end of the charts to the other.
    plots = tab.bounding_boxes(css(".charts .temperature .plot"))
    for i, time in tab.bounding_boxes(css(".transport input")) {
      expect (time.x + thumb / 2.0 - plots[i].x).abs() < 0.1
      expect (time.width - thumb - plots[i].width).abs() < 0.1
    }
  }
}
