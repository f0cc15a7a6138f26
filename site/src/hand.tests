import test_tabs { BrowserTab, css, open_tab, wait }
import ./helpers { drawn, hold, outcome, slide }

with test_tabs

test "nothing happens until the valve is moved" {
  tab = open_tab("/")
  wait(5s)
  expect outcome(tab, "hand")[0] == "Open the valve"
  expect drawn(tab, "#hand .reading") == []
  expect tab.is_disabled("Pause") and tab.is_disabled("Let go and skip ahead")
}

test "the line stays flat for exactly the stated delay" {
  (pipe, steps) = each(("0.5 s", 5), ("3.0 s", 30), ("7.0 s", 70))
  tab = open_tab("/")
  tab.click(pipe)
  tab.type("Hot water valve", "100")
  wait(8s)
  expect drawn(tab, "#hand .reading").find_where(value => value != 1500) == steps
}

test "a run isn't called settled while it's still going" {
  tab = open_tab("/")
  tab.set_frame_rate(5)
  tab.type("Hot water valve", "46")
  wait(40s)
  expect outcome(tab, "hand")[0] == "In the band"
  expect not tab.is_visible(css("#hand .settled"))
  expect tab.is_visible(css("#hand .outcome.neutral"))
    and tab.count(css("#hand .headline svg")) == 0
  wait(21s)

  // The gap of 23 degrees is down to 1 after 187 steps of water, of which the first is step 30.
  expect outcome(tab, "hand")
    == ["Settled at 21.6 s", "It stays in the band from then on. No overshoot."]
  expect tab.is_visible(css("#hand .settled")) and tab.is_visible(css("#hand .outcome.good"))
  expect drawn(tab, "#hand .reading").size == 601
  expect tab.is_disabled("Hot water valve")
}

test "the chart marks the moment of settling" {
  tab = open_tab("/")
  hold(tab, 46)

  // 21.6 seconds is 36% of the minute.
  expect tab.attribute(css("#hand .settled"), "style")?.contains("left: 36%") == true
}

test "leaving the band late loses it" {
  tab = open_tab("/")
  tab.set_frame_rate(5)
  tab.type("Hot water valve", "46")
  wait(45s)
  hold(tab, 60)
  expect outcome(tab, "hand")
    == ["Not settled", "It ends 6.1° too hot. Overshoot: 6.1°. Scalded at 55.4 s."]
  expect tab.is_visible(css("#hand .outcome.bad")) and tab.is_visible(css(".attempts .bad"))
}

// Holds the valve at one opening, moves it to another at exactly this step, and ends the minute.
fn finish_with_move(tab: BrowserTab, from: Int, step: Int, to: Int) {
  tab.set_frame_rate(10)

  // The minute starts only when the handle moves, so it's nudged first.
  tab.type("Hot water valve", "1")
  tab.type("Hot water valve", "{from}")
  wait(100ms * (step - 5))
  while drawn(tab, "#hand .opening").size < step { wait(50ms) }
  hold(tab, to)
  expect drawn(tab, "#hand .opening")
    == List.filled(step, from * 100) + List.filled(601 - step, to * 100)
}

// What the headline, the list of runs and the chart's mark each say.
fn verdicts(tab: BrowserTab) -> (Text, Text, Bool) {
  listed = tab.texts(css(".attempts b"))[0]
  (outcome(tab, "hand")[0], listed, tab.is_visible(css("#hand .settled")))
}

// Water at 65 degrees takes the sensor from 38 to 38.45, 38.89 and 39.33. So a valve that opens
// fully at 56.8 s spoils just the last reading, and one that opens a step later spoils none.
test "a run that leaves the band in its last steps is nowhere called settled" {
  step = each(565, 568)
  tab = open_tab("/")
  finish_with_move(tab, 46, step, 100)
  expect drawn(tab, "#hand .reading").find_where(value => value > 3900) == step + 32
  expect verdicts(tab) == ("Not settled", "Not settled", false)
}

test "a run that would leave the band only after the minute is settled" {
  tab = open_tab("/")
  finish_with_move(tab, 46, 569, 100)
  expect verdicts(tab) == ("Settled at 21.6 s", "Settled at 21.6 s", true)
}

// A valve at 46% takes 21.6 s to bring the sensor into the band.
test "a run that enters the band at 50 seconds is settled, and one a step later isn't" {
  (step, headline, is_marked) = each((284, "Settled at 50.0 s", true), (285, "Not settled", false))
  tab = open_tab("/")
  finish_with_move(tab, 0, step, 46)
  expect verdicts(tab) == (headline, headline, is_marked)
}

test "a scald is told from its first step, until the run is started over" {
  tab = open_tab("/")
  tab.set_frame_rate(10)
  tab.type("Hot water valve", "100")
  wait(7s)
  while drawn(tab, "#hand .reading").size <= 77 { wait(50ms) }
  expect outcome(tab, "hand") == ["Too hot", "The sensor reads 4.7° too hot."]
  while drawn(tab, "#hand .reading").size <= 78 { wait(50ms) }
  expect outcome(tab, "hand") == ["Too hot", "The sensor reads 5.1° too hot. Scalded at 7.8 s."]
  tab.type("Hot water valve", "0")
  wait(15s)
  expect outcome(tab, "hand")[0] == "Too cold"
  expect outcome(tab, "hand")[1].ends_with("too cold. Scalded at 7.8 s.")
  tab.click("Start over")
  expect not tab.has_text(css("#hand .outcome"), "Scalded")
  tab.type("Hot water valve", "100")
  wait(1s)
  expect outcome(tab, "hand") == ["Too cold", "The sensor reads 23.0° too cold."]
}

test "a run that scalds and then settles keeps its mark, and is nowhere shown as safe" {
  tab = open_tab("/")
  finish_with_move(tab, 100, 60, 46)
  headline = "Settled at 21.9 s, but scalded"
  expect verdicts(tab) == (headline, headline, true)
  expect tab.count(css("#hand .caution")) == 2 and tab.count(css("#hand .good")) == 0
}

test "time stands still during a pause or in a hidden tab, and moving the valve resumes" {
  tab = open_tab("/")
  tab.type("Hot water valve", "80")
  wait(2s)
  tab.click("Pause")
  steps = drawn(tab, "#hand .reading").size
  expect 19 <= steps <= 20
  wait(5s)
  expect drawn(tab, "#hand .reading").size == steps and tab.is_visible("Resume")
  tab.type("Hot water valve", "70")
  tab.hide()
  wait(30s)
  tab.show()
  wait(1s)
  expect steps + 9 <= drawn(tab, "#hand .reading").size <= steps + 13
}

test "starting over, or changing the pipe, empties the run and shuts the valve" {
  button = each("Start over", "7.0 s")
  tab = open_tab("/")
  tab.type("Hot water valve", "80")
  wait(2s)
  tab.click(button)
  wait(2s)
  expect drawn(tab, "#hand .reading") == [] and tab.value("Hot water valve") == "0"
}

test "starting over keeps the pipe that was chosen" {
  tab = open_tab("/")
  tab.click("7.0 s")
  tab.type("Hot water valve", "100")
  tab.click("Start over")
  hold(tab, 100)
  expect tab.texts(css("#hand [aria-pressed=true]")) == ["7.0 s"]
  expect drawn(tab, "#hand .reading").find_where(value => value != 1500) == 70
}

test "choosing the same pipe again doesn't lose the run" {
  tab = open_tab("/")
  tab.type("Hot water valve", "80")
  wait(2s)
  tab.click("3.0 s")
  expect outcome(tab, "hand") == ["Too cold", "The sensor reads 23.0° too cold."]
}

test "the valve's chart shows each move, and shades the last three seconds" {
  tab = open_tab("/")
  tab.type("Hot water valve", "80")
  wait(2s)
  moved = drawn(tab, "#hand .opening").size
  hold(tab, 25)
  expect drawn(tab, "#hand .opening") == List.filled(moved, 8000) + List.filled(601 - moved, 2500)
  expect tab.attribute(css("#hand rect.in-pipe"), "x") == "570"
  expect tab.attribute(css("#hand rect.in-pipe"), "width") == "30"
}

fn heading(tab: BrowserTab) -> Text { tab.texts(css("header p"))[0].cut('.').0 }

test "the heading follows the first figure's pipe, and the chapters don't" {
  tab = open_tab("/")
  expect heading(tab) == "This shower is three seconds from its valve"
  tab.click("7.0 s")
  expect heading(tab) == "This shower is seven seconds from its valve"
  tab.type("Hot water valve", "100")
  tab.click("Start over")
  expect heading(tab) == "This shower is seven seconds from its valve"
  tab.click("0.5 s")
  expect heading(tab) == "This shower is half a second from its valve"
  expect tab.screen().contains("three seconds of too much were already in the pipe")
}

test "whichever pipe is offered, the heading gives the time that its water takes to arrive" {
  tab = open_tab("/")
  for pipe in tab.texts(css("#hand .choices button")) {
    tab.click(pipe)
    for figure in ["pipe", "strength", "workshop"] { slide(tab, figure, "Time in the pipe", 45) }
    hold(tab, 100)
    time = match drawn(tab, "#hand .reading").find_where(value => value != 1500) {
      some(5) => "half a second"
      some(30) => "three seconds"
      some(70) => "seven seconds"
      else => panic("this test has no words for the {pipe} pipe")
    }

    expect heading(tab) == "This shower is {time} from its valve"
  }
}
