import test_tabs { BrowserTab, css, open_tab, role, wait }
import ./helpers { choose, open_on_phone, slide, slider }

with test_tabs

const replay = "#present .transport button"

fn step(tab: BrowserTab) -> Int {
  tab.value(css("#present .transport input")).to_int() else panic("a slider holds a number")
}

test "the picture and the working follow the time slider" {
  tab = open_tab("/")
  choose(tab, "present", "Fierce")
  slide(tab, "present", "Time", 10)
  expect tab.texts(css("#present .working > span"))
    == ["1.0 s, 15.0°C", "present 184%", "but the valve is held to 100%"]
  expect tab.texts(css("#present dd")) == ["100% open", "3.0 s = 30 steps", "15.0°C"]
  choose(tab, "present", "Gentle")
  slide(tab, "present", "Time", 600)
  expect tab.texts(css("#present .working > span")) == ["60.0 s, 26.5°C", "present 23%"]
  expect tab.texts(css("#present dd")) == ["23% open", "3.0 s = 30 steps", "26.5°C"]
}

test "a replay starts from the beginning, runs at three times life speed, and stops at the end" {
  tab = open_tab("/")
  tab.set_frame_rate(10)
  tab.click(css(replay))
  wait(5s)
  expect 144 <= step(tab) <= 150
  wait(16s)
  expect step(tab) == 600 and tab.name_of(css(replay)) == "Replay from the start"
  tab.click(css(replay))
  wait(1s)
  expect 24 <= step(tab) <= 30
}

test "a replay goes on through a change of gain, and gives way to the time slider" {
  tab = open_tab("/")
  tab.click(css(replay))
  choose(tab, "present", "Firm")
  expect tab.name_of(css(replay)) == "Stop"
  slide(tab, "present", "Time", 300)
  wait(1s)
  expect step(tab) == 300
}

test "pointing at the charts picks the moment, and a drag can't leave the minute" {
  tab = open_tab("/")
  scrubber = css("#present .scrubber")
  box = tab.bounding_box(scrubber)
  plot = tab.bounding_box(css("#present .temperature .plot"))
  expect box.x == plot.x and box.width == plot.width
  tab.point_at(scrubber, box.width / 4.0, 50.0)
  expect 149 <= step(tab) <= 151
  tab.pointer_down()
  tab.point_at(scrubber, box.width + 40.0, 50.0)
  tab.pointer_up()
  expect step(tab) == 600
}

test "a pointer that strays over the charts leaves a replay alone, and a press stops it" {
  tab = open_tab("/")
  tab.click(css(replay))
  tab.hover(css("#present .scrubber"))
  expect tab.name_of(css(replay)) == "Stop" and step(tab) < 100
  tab.click(css("#present .scrubber"))
  expect tab.name_of(css(replay)) == "Replay from the start" and 299 <= step(tab) <= 301
}

test "a finger that scrolls the page by the charts leaves a replay playing" {
  tab = open_tab("/")
  tab.resize(360, 700)
  tab.click(css(replay))
  scrubber = css("#present .scrubber")
  tab.finger_down(scrubber, 250.0, 200.0)
  tab.finger_move(scrubber, 250.0, 50.0)
  tab.finger_up()
  expect tab.name_of(css(replay)) == "Stop" and step(tab) < 100
}

test "a tap or a sideways drag stops a replay, and picks the moment" {
  tab = open_tab("/")
  scrubber = css("#present .scrubber")
  tab.click(css(replay))
  tab.tap(scrubber)
  expect tab.name_of(css(replay)) == "Replay from the start" and 299 <= step(tab) <= 301

  quarter = tab.bounding_box(scrubber).width / 4.0
  tab.click(css(replay))
  tab.finger_down(scrubber, quarter, 50.0)
  tab.finger_move(scrubber, 3.0 * quarter, 60.0)
  expect tab.name_of(css(replay)) == "Replay from the start" and 449 <= step(tab) <= 451
  tab.finger_move(scrubber, quarter, 50.0)
  expect 149 <= step(tab) <= 151
}

test "the keyboard is told the replay's speed, and nothing is told to a mouse alone" {
  tab = open_tab("/")
  tab.press_in(css("#present .transport input"), "shift+tab")
  wait(500ms)
  expect tab.is_focused(css(replay))
  expect tab.texts(role(:tooltip)) == ["Replay at 3 times life speed"]
  expect tab.count(css("main [title]")) == 0
}

fn tap_at(tab: BrowserTab, target: Str, x: F64, y: F64) {
  tab.finger_down(target, x, y)
  tab.finger_up()
}

test "on a phone, the button's right edge plays and stops, and the thumb drags from beside it" {
  tab = open_on_phone()
  button = tab.bounding_box(css(replay))
  tap_at(tab, css(replay), button.width - 2.0, button.height / 2.0)
  wait(1s)
  expect tab.name_of(css(replay)) == "Stop" and step(tab) > 0
  tap_at(tab, css(replay), button.width - 2.0, button.height / 2.0)
  expect tab.name_of(css(replay)) == "Replay from the start"

  time = slider("present", "Time")
  slide(tab, "present", "Time", 0)
  expect not tab.bounding_box(time).overlaps(tab.bounding_box(css(replay)))
  tab.finger_down(time, 9.0, 12.0)
  tab.finger_move(time, tab.bounding_box(time).width - 1.0, 12.0)
  tab.finger_up()
  expect tab.has_text(css("#present .moment"), "60.0 s,")
}
