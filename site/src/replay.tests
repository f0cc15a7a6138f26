import test_tabs { css, open_tab, role, wait }
import ./helpers { all_lessons, choose, moment, play_button, slide }

with test_tabs

test "the picture and the working follow the time slider" {
  tab = open_tab("/")
  choose(tab, "present", "Fierce")
  slide(tab, "present", "Time", 10)
  expect tab.texts(css("#present .working > span"))
    == ["1.0 s, 15.0°C", "present 184%", "but the valve is held to 100%"]
  expect tab.texts(css("#present dd")) == ["100% open", "3.0 s = 30 steps", "15.0°C"]
  choose(tab, "present", "Gentle")
  slide(tab, "present", "Time", 600)
  expect tab.texts(css("#present .working > span")) == ["60.0 s, 26.5°C", "present 23%"]
  expect tab.texts(css("#present dd")) == ["23% open", "3.0 s = 30 steps", "26.5°C"]
}

test "a replay starts from the beginning, runs at three times life speed, and stops at the end" {
  tab = open_tab("/")
  tab.set_frame_rate(10)
  tab.click(play_button("present"))
  wait(5s)
  expect 144 <= moment(tab, "present") <= 150
  wait(16s)
  expect moment(tab, "present") == 600
    and tab.name_of(play_button("present")) == "Replay from the start"
  tab.click(play_button("present"))
  wait(1s)
  expect 24 <= moment(tab, "present") <= 30
}

test "a replay waits while its tab is hidden, and moves no other figure" {
  tab = open_tab("/")
  tab.click(play_button("rate"))
  wait(2s)
  tab.hide()
  wait(30s)
  tab.show()
  wait(1s)
  expect tab.name_of(play_button("rate")) == "Stop" and 80 <= moment(tab, "rate") <= 100
  for lesson in all_lessons {
    if lesson.id != "rate" { expect moment(tab, lesson.id) == 50 }
  }
}

test "a replay goes on through a change of gain, and gives way to the time slider" {
  tab = open_tab("/")
  tab.click(play_button("present"))
  choose(tab, "present", "Firm")
  expect tab.name_of(play_button("present")) == "Stop"
  slide(tab, "present", "Time", 300)
  wait(1s)
  expect moment(tab, "present") == 300
}

test "pointing at the charts picks the moment, and a drag can't leave the minute" {
  tab = open_tab("/")
  scrubber = css("#present .scrubber")
  box = tab.bounding_box(scrubber)
  plot = tab.bounding_box(css("#present .temperature .plot"))
  expect box.x == plot.x and box.width == plot.width
  tab.point_at(scrubber, box.width / 4.0, 50.0)
  expect 149 <= moment(tab, "present") <= 151
  tab.pointer_down()
  tab.point_at(scrubber, box.width + 40.0, 50.0)
  tab.pointer_up()
  expect moment(tab, "present") == 600
}

test "a pointer that strays over the charts leaves a replay alone, and a press stops it" {
  tab = open_tab("/")
  tab.click(play_button("present"))
  tab.hover(css("#present .scrubber"))
  expect tab.name_of(play_button("present")) == "Stop" and moment(tab, "present") < 100
  tab.click(css("#present .scrubber"))
  expect tab.name_of(play_button("present")) == "Replay from the start"
    and 299 <= moment(tab, "present") <= 301
}

test "the keyboard is told the replay's speed, and nothing is told to a mouse alone" {
  tab = open_tab("/")
  tab.press_in(css("#present .transport input"), "shift+tab")
  wait(500ms)
  expect tab.is_focused(play_button("present"))
  expect tab.texts(role(:tooltip)) == ["Replay at 3 times life speed"]
  expect tab.count(css("main [title]")) == 0
}
