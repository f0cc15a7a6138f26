import test_tabs { BrowserTab, css, open_blank_tab }
import ./controller { Tuning }
import ./lessons { accumulated, cap, limits, pipe, present, rate, strength, workshop }

pub const all_lessons = [present, accumulated, rate, pipe, strength, limits, cap, workshop]

// The gains of "As tuned". They aren't taken from the lessons, so that a slip there is noticed.
pub const as_tuned = Tuning { present: 300, accumulated: 40, rate: 250 }

// A slider's thumb is this many pixels wide.
pub const thumb = 18.0

// With a touch screen, the buttons are larger than they are for a mouse.
pub fn open_on_phone(width: Int = 390) -> BrowserTab {
  tab = open_blank_tab()
  tab.add_touch_screen()
  tab.resize(width, 800)
  tab.visit("/")
  tab
}

// The headline and the detail of a figure's verdict.
pub fn outcome(tab: BrowserTab, figure: Str) -> List<Text> {
  tab.texts(css("#{figure} .outcome p"))
}

// The line that sums up a figure's margin.
pub fn advice(tab: BrowserTab, figure: Str) -> Text { tab.texts(css("#{figure} .advice"))[0] }

// The values along a path that a chart has drawn, in hundredths.
pub fn drawn(tab: BrowserTab, selector: Str) -> List<Int> {
  path = tab.attribute(css(selector), "d") else panic("{selector} has no path")
  points =
    path.replace("M", "").replace("Z", "").split('L').list().filter(point => not point.is_empty())
  points.map(point => -(point.cut(' ').1?.to_int() else panic("{point} isn't a point")))
}

// The values at the bottom and the top of a chart, in hundredths.
pub fn range_shown(tab: BrowserTab, chart: Str) -> (Int, Int) {
  box = tab.attribute(css("{chart} svg"), "viewBox") else panic("{chart} has no view box")
  parts = box.split(' ').list().map(part => part.to_int() else panic("{part} isn't a number"))
  (-parts[1] - parts[3], -parts[1])
}

pub fn choose(tab: BrowserTab, figure: Str, label: Str) {
  tab.click(css("#{figure} button", text: label))
}

pub fn slider(figure: Str, label: Str) -> Text { css("#{figure} input[aria-label='{label}']") }

pub fn slide(tab: BrowserTab, figure: Str, label: Str, position: Int) {
  tab.type(slider(figure, label), "{position}")
}

pub fn flip(tab: BrowserTab, figure: Str, label: Str) {
  tab.click(css("#{figure} label", text: label))
}

// Puts the first figure's valve at this opening, and skips to the end of the minute.
pub fn hold(tab: BrowserTab, opening: Int) {
  tab.type("Hot water valve", "{opening}")
  tab.click("Let go and skip ahead")
}

pub fn play_button(figure: Str) -> Text { css("#{figure} .transport button") }

// The step that a figure's time slider is at.
pub fn moment(tab: BrowserTab, figure: Str) -> Int {
  tab.value(slider(figure, "Time")).to_int() else panic("a slider holds a number")
}

// The workshop's present and accumulated gains, which are the two that its map picks.
pub fn gains(tab: BrowserTab) -> List<Text> { tab.texts(css("#workshop .setting"))[..2] }
