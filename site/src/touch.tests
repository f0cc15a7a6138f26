// What a finger does to each control of each controller's figure.
import test_tabs { BrowserTab, css, wait }
import ./helpers { all_lessons, open_on_phone, slider }
import ./lessons { Lesson }

with test_tabs

fn sliders(lesson: Lesson) -> List<Text> {
  labels = lesson.knobs.filter(knob => not knob.is_switch()).map(knob => "{knob.label}") + ["Time"]
  labels.map(label => slider(lesson.id, label))
}

// Its words, and where the browser has its sliders' thumbs.
fn shown(tab: BrowserTab, lesson: Lesson) -> List<Text> {
  tab.texts(css("#{lesson.id}")) + sliders(lesson).map(target => tab.value(target))
}

// Each is a path from where the finger lands, in pixels across and along the page.
const scrolls: List<List<(F64, F64)>> = [
  [(0.0, 120.0)],
  // At a slant.
  [(70.0, 120.0)],
  // With a slip to the side as it lands.
  [(11.0, 1.0), (11.0, 120.0)],
  // And with a turn to the side, once the page is moving.
  [(0.0, 120.0), (60.0, 0.0)],
]

fn expect_scrolls_to_change_nothing(tab: BrowserTab, lesson: Lesson, control: Str) {
  before = shown(tab, lesson)
  size = tab.bounding_box(control)
  (x, y) = (0.7 * size.width, size.height / 2.0)
  for path in scrolls {
    tab.finger_down(control, x, y)

    // The finger heads for the middle of the screen, so as to stay on it.
    start = tab.bounding_box(control)
    right = if start.x + x < 195.0 { 1.0 } else { -1.0 }
    down = if start.y + y < 400.0 { 1.0 } else { -1.0 }
    for (across, along) in path {
      tab.finger_move(control, x + right * across, y + down * along)
      expect shown(tab, lesson) == before
    }

    tab.finger_up()
    expect (tab.bounding_box(control).y - start.y).abs() > 60.0
    expect shown(tab, lesson) == before
  }
}

test "a finger that scrolls from any slider changes nothing at any point" {
  set_time_limit(120s)
  lesson = each(all_lessons)
  tab = open_on_phone()
  wait(500ms)
  expect tab.count(css("#{lesson.id} [type=range]")) == sliders(lesson).size
  for target in sliders(lesson) { expect_scrolls_to_change_nothing(tab, lesson, target) }
}

test "nor does one that scrolls from any other kind of control" {
  set_time_limit(120s)
  (lesson, part) = each(
    (lessons.present, ".scrubber"),
    (lessons.present, ".transport button"),
    (lessons.present, ".choices button:last-child"),
    (lessons.pipe, ".bars button:last-child"),
    (lessons.strength, ".cells button:last-child"),
    (lessons.cap, ".switch"),
    (lessons.workshop, ".field"),
  )
  tab = open_on_phone()
  wait(500ms)
  expect_scrolls_to_change_nothing(tab, lesson, css("#{lesson.id} {part}"))
}

test "two fingers that swipe together change nothing" {
  tab = open_on_phone()
  before = shown(tab, lessons.strength)
  for control in [css("#strength .scrubber")] + sliders(lessons.strength) {
    tab.finger_down(control, 150.0, 12.0)
    tab.finger_down(control, 250.0, 12.0, finger: 2)
    tab.finger_move(control, 150.0, -50.0)
    tab.finger_move(control, 250.0, -50.0, finger: 2)
    tab.finger_up()
    tab.finger_up(finger: 2)
    expect shown(tab, lessons.strength) == before
  }
}

test "a finger that joins a scroll changes nothing" {
  tab = open_on_phone()
  before = shown(tab, lessons.strength)
  charts = css("#strength .scrubber")
  tab.finger_down(charts, 100.0, 200.0)
  tab.finger_move(charts, 100.0, 100.0)
  tab.finger_down(slider("strength", "Time"), 250.0, 12.0, finger: 2)
  tab.finger_up()
  tab.finger_up(finger: 2)
  expect shown(tab, lessons.strength) == before
}

test "a tap, a sideways drag, the keyboard and the mouse each set every slider, after a scroll" {
  set_time_limit(120s)
  lesson = each(all_lessons)
  tab = open_on_phone()
  for target in sliders(lesson) {
    ends = ["min", "max"].map(name => tab.attribute(target, name) else panic("it has both ends"))
    right = tab.bounding_box(target).width - 4.0
    tab.finger_down(target, right, 12.0)
    tab.finger_move(target, right, -30.0)
    tab.finger_up()
    tab.press_in(target, "home")
    expect tab.value(target) == ends[0]
    at_left = tab.attribute(target, "aria-valuetext")

    tab.finger_down(target, right, 12.0)
    tab.finger_up()
    expect tab.value(target) == ends[1] and tab.attribute(target, "aria-valuetext") != at_left

    tab.finger_down(target, right, 12.0)
    tab.finger_move(target, 2.0, 30.0)
    expect tab.value(target) == ends[0] and tab.attribute(target, "aria-valuetext") == at_left
    tab.finger_up()
    expect tab.value(target) == ends[0]

    tab.point_at(target, right, 12.0)
    tab.pointer_down()
    expect tab.value(target) == ends[1] and tab.attribute(target, "aria-valuetext") != at_left
    tab.point_at(target, -8.0, 40.0)
    expect tab.value(target) == ends[0] and tab.attribute(target, "aria-valuetext") == at_left
    tab.pointer_up()
  }
}

test "a finger that scrolls from the time slider leaves a replay playing" {
  tab = open_on_phone()
  button = css("#present .transport button")
  tab.tap(button)
  tab.finger_down(slider("present", "Time"), 250.0, 12.0)
  tab.finger_move(slider("present", "Time"), 250.0, -100.0)
  tab.finger_up()
  expect tab.name_of(button) == "Stop"
}
