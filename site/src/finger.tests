// What a finger does to the page: scrolling changes nothing, and a tap or a sideways drag does.
import test_tabs { BrowserTab, css, open_tab, wait }
import ./helpers { all_lessons, gains, moment, open_on_phone, outcome, play_button, slide }
import ./helpers { slider, thumb }
import ./lessons { Lesson }

with test_tabs

fn tap_at(tab: BrowserTab, target: Str, x: F64, y: F64) {
  tab.finger_down(target, x, y)
  tab.finger_up()
}

// Moves a finger between two points of the target, and lifts it. Returns how far the page scrolled.
fn swipe(tab: BrowserTab, target: Str, from: (F64, F64), to: (F64, F64)) -> ignorable F64 {
  tab.finger_down(target, from.0, from.1)
  top = tab.bounding_box(target).y
  tab.finger_move(target, to.0, to.1)
  tab.finger_up()
  top - tab.bounding_box(target).y
}

// A swipe straight up from near a slider's right end.
fn swipe_up(tab: BrowserTab, target: Str) -> F64 {
  x = tab.bounding_box(target).width - 15.0
  swipe(tab, target, (x, 12.0), (x, 12.0 - 150.0))
}

fn sliders(lesson: Lesson) -> List<Text> {
  labels = lesson.knobs.filter(knob => not knob.is_switch()).map(knob => "{knob.label}") + ["Time"]
  labels.map(label => slider(lesson.id, label))
}

// Its words, and where the browser has its sliders' thumbs.
fn shown(tab: BrowserTab, lesson: Lesson) -> List<Text> {
  tab.texts(css("#{lesson.id}")) + sliders(lesson).map(target => tab.value(target))
}

// Each is a path from where the finger lands, in pixels across and along the page.
const scrolls: List<List<(F64, F64)>> = [
  [(0.0, 120.0)],
  // At a slant.
  [(70.0, 120.0)],
  // With a slip to the side as it lands.
  [(11.0, 1.0), (11.0, 120.0)],
  // And with a turn to the side, once the page is moving.
  [(0.0, 120.0), (60.0, 0.0)],
]

fn expect_scrolls_to_change_nothing(tab: BrowserTab, lesson: Lesson, control: Str) {
  before = shown(tab, lesson)
  size = tab.bounding_box(control)
  (x, y) = (0.7 * size.width, size.height / 2.0)
  for path in scrolls {
    tab.finger_down(control, x, y)

    // The finger heads for the middle of the screen, so as to stay on it.
    start = tab.bounding_box(control)
    right = if start.x + x < 195.0 { 1.0 } else { -1.0 }
    down = if start.y + y < 400.0 { 1.0 } else { -1.0 }
    for (across, along) in path {
      tab.finger_move(control, x + right * across, y + down * along)
      expect shown(tab, lesson) == before
    }

    tab.finger_up()
    expect (tab.bounding_box(control).y - start.y).abs() > 60.0
    expect shown(tab, lesson) == before
  }
}

test "a finger that scrolls from any slider changes nothing at any point" {
  set_time_limit(120s)
  lesson = each(all_lessons)
  tab = open_on_phone()
  wait(500ms)
  expect tab.count(css("#{lesson.id} [type=range]")) == sliders(lesson).size
  for target in sliders(lesson) { expect_scrolls_to_change_nothing(tab, lesson, target) }
}

test "nor does one that scrolls from any other kind of control" {
  set_time_limit(120s)
  (lesson, part) = each(
    (lessons.present, ".scrubber"),
    (lessons.present, ".transport button"),
    (lessons.present, ".choices button:last-child"),
    (lessons.pipe, ".bars button:last-child"),
    (lessons.strength, ".cells button:last-child"),
    (lessons.cap, ".switch"),
    (lessons.workshop, ".field"),
  )
  tab = open_on_phone()
  wait(500ms)
  expect_scrolls_to_change_nothing(tab, lesson, css("#{lesson.id} {part}"))
}

test "two fingers that swipe together change nothing" {
  tab = open_on_phone()
  before = shown(tab, lessons.strength)
  for control in [css("#strength .scrubber")] + sliders(lessons.strength) {
    tab.finger_down(control, 150.0, 12.0)
    tab.finger_down(control, 250.0, 12.0, finger: 2)
    tab.finger_move(control, 150.0, -50.0)
    tab.finger_move(control, 250.0, -50.0, finger: 2)
    tab.finger_up()
    tab.finger_up(finger: 2)
    expect shown(tab, lessons.strength) == before
  }
}

test "a finger that joins a scroll changes nothing" {
  tab = open_on_phone()
  before = shown(tab, lessons.strength)
  charts = css("#strength .scrubber")
  tab.finger_down(charts, 100.0, 200.0)
  tab.finger_move(charts, 100.0, 100.0)
  tab.finger_down(slider("strength", "Time"), 250.0, 12.0, finger: 2)
  tab.finger_up()
  tab.finger_up(finger: 2)
  expect shown(tab, lessons.strength) == before
}

test "a finger that only scrolls the page changes nothing, whichever picture it starts on" {
  set_time_limit(120s)
  tab = open_tab("/")
  tab.resize(360, 700)
  wait(500ms)
  before = tab.screen()
  for picture in ["#hand .rig", "#pipe .scrubber", "#pipe .bars", ".map .field"].map(
    it => css(it)
  ) {
    // Straight up, far enough to leave room on the screen, and then back down at a slant.
    for end in [(200.0, -210.0), (230.0, 260.0)] {
      expect swipe(tab, picture, (200.0, 60.0), end).abs() > 100.0
      expect tab.screen() == before
    }
  }
}

test "a finger that scrolls from the time slider leaves a replay playing" {
  tab = open_on_phone()
  button = play_button("present")
  tab.tap(button)
  swipe(tab, slider("present", "Time"), (250.0, 12.0), (250.0, -100.0))
  expect tab.name_of(button) == "Stop"
}

test "a finger that scrolls the page by the charts leaves a replay playing" {
  tab = open_tab("/")
  tab.resize(360, 700)
  tab.click(play_button("present"))
  swipe(tab, css("#present .scrubber"), (250.0, 200.0), (250.0, 50.0))
  expect tab.name_of(play_button("present")) == "Stop" and moment(tab, "present") < 100
}

test "a tap, a sideways drag, the keyboard and the mouse each set every slider, after a scroll" {
  set_time_limit(120s)
  lesson = each(all_lessons)
  tab = open_on_phone()
  for target in sliders(lesson) {
    ends = ["min", "max"].map(name => tab.attribute(target, name) else panic("it has both ends"))
    right = tab.bounding_box(target).width - 4.0
    swipe(tab, target, (right, 12.0), (right, -30.0))
    tab.press_in(target, "home")
    expect tab.value(target) == ends[0]
    at_left = tab.attribute(target, "aria-valuetext")

    tap_at(tab, target, right, 12.0)
    expect tab.value(target) == ends[1] and tab.attribute(target, "aria-valuetext") != at_left

    tab.finger_down(target, right, 12.0)
    tab.finger_move(target, 2.0, 30.0)
    expect tab.value(target) == ends[0] and tab.attribute(target, "aria-valuetext") == at_left
    tab.finger_up()
    expect tab.value(target) == ends[0]

    tab.point_at(target, right, 12.0)
    tab.pointer_down()
    expect tab.value(target) == ends[1] and tab.attribute(target, "aria-valuetext") != at_left
    tab.point_at(target, -8.0, 40.0)
    expect tab.value(target) == ends[0] and tab.attribute(target, "aria-valuetext") == at_left
    tab.pointer_up()
  }
}

test "a swipe up from a gain's slider keeps her tuning, and a sideways drag changes it" {
  tab = open_on_phone()
  slide(tab, "workshop", "Present gain", 400)
  slide(tab, "workshop", "Accumulated gain", 45)
  slide(tab, "workshop", "Rate gain", 500)
  gain = slider("workshop", "Present gain")
  expect swipe_up(tab, gain) > 100.0
  expect tab.value(gain) == "400" and outcome(tab, "workshop")[0] == "Settled at 6.8 s"

  width = tab.bounding_box(gain).width
  tab.finger_down(gain, thumb / 2.0 + 0.4 * (width - thumb), 12.0)
  tab.finger_move(gain, width - 1.0, 12.0)
  expect outcome(tab, "workshop")[0] == "Not settled"
  tab.finger_up()
  expect tab.texts(css("#workshop .present .setting")) == ["10.0"]
  expect outcome(tab, "workshop")[1].ends_with("Overshoot: 6.9°. Scalded at 7.8 s.")
}

test "swipes up from the strength and the time keep the experiment, and a tap leaves it" {
  tab = open_on_phone()
  strength = slider("strength", "Strength")
  expect swipe_up(tab, strength) > 100.0
  expect swipe_up(tab, slider("strength", "Time")) > 100.0
  expect tab.texts(css("#strength .strength .setting")) == ["×1.0"]
  expect tab.has_text(css("#strength .moment"), "5.0 s,")
  expect tab.texts(css("#strength .choices [aria-pressed=true]")) == ["As tuned"]
  expect tab.has_text(css("#strength .note"), "How far can you turn it up")

  tap_at(tab, strength, tab.bounding_box(strength).width - 4.0, 12.0)
  expect tab.texts(css("#strength .strength .setting")) == ["×3.0"]
  expect outcome(tab, "strength")[0] == "Not settled"
}

test "a finger that rests on a slider moves it only by lifting, and not if it's interrupted" {
  tab = open_on_phone()
  strength = slider("strength", "Strength")
  setting = css("#strength .strength .setting")
  right = tab.bounding_box(strength).width - 4.0
  before = shown(tab, lessons.strength)
  expect tab.texts(setting) == ["×1.0"] and outcome(tab, "strength")[0] == "Settled at 7.8 s"
  tab.finger_down(strength, right, 12.0)
  expect shown(tab, lessons.strength) == before
  tab.cancel_touch()
  expect shown(tab, lessons.strength) == before

  tab.finger_down(strength, right, 12.0)
  expect shown(tab, lessons.strength) == before
  tab.finger_up()
  expect tab.texts(setting) == ["×3.0"]
  expect outcome(tab, "strength")
    == ["Not settled", "It ends 4.2° too hot. Overshoot: 11.2°. Scalded at 7.8 s."]
}

test "a tap or a sideways drag on the charts stops a replay, and picks the moment" {
  tab = open_tab("/")
  scrubber = css("#present .scrubber")
  tab.click(play_button("present"))
  tab.tap(scrubber)
  expect tab.name_of(play_button("present")) == "Replay from the start"
    and 299 <= moment(tab, "present") <= 301

  quarter = tab.bounding_box(scrubber).width / 4.0
  tab.click(play_button("present"))
  tab.finger_down(scrubber, quarter, 50.0)
  tab.finger_move(scrubber, 3.0 * quarter, 60.0)
  expect tab.name_of(play_button("present")) == "Replay from the start"
    and 449 <= moment(tab, "present") <= 451
  tab.finger_move(scrubber, quarter, 50.0)
  expect 149 <= moment(tab, "present") <= 151
}

test "on a phone, the play button's right edge plays and stops, and the thumb drags from beside it" {
  tab = open_on_phone()
  button = tab.bounding_box(play_button("present"))
  tap_at(tab, play_button("present"), button.width - 2.0, button.height / 2.0)
  wait(1s)
  expect tab.name_of(play_button("present")) == "Stop" and moment(tab, "present") > 0
  tap_at(tab, play_button("present"), button.width - 2.0, button.height / 2.0)
  expect tab.name_of(play_button("present")) == "Replay from the start"

  time = slider("present", "Time")
  slide(tab, "present", "Time", 0)
  expect not tab.bounding_box(time).overlaps(tab.bounding_box(play_button("present")))
  swipe(tab, time, (thumb / 2.0, 12.0), (tab.bounding_box(time).width - 1.0, 12.0))
  expect tab.has_text(css("#present .moment"), "60.0 s,")
}

test "a tap on the map picks gains, and a touch that's interrupted doesn't" {
  tab = open_tab("/")
  tab.finger_down(css(".map svg"), 2.5, 2.5)
  tab.cancel_touch()
  expect gains(tab) == ["3.0", "0.40"]
  tab.tap(css(".map .field"))
  expect gains(tab) == ["5.0", "0.60"]
}

test "a finger that's dragged sideways across the map picks nothing, and a tap after it does" {
  tab = open_on_phone()
  map = css(".map .field")
  swipe(tab, map, (220.0, 50.0), (60.0, 50.0))
  expect gains(tab) == ["3.0", "0.40"]
  tab.tap(map)
  expect gains(tab) == ["5.0", "0.60"]
  expect outcome(tab, "workshop")[0] == "Settled at 21.7 s, but scalded"
}
