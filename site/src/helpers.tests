import test_tabs { BrowserTab, css }

// The headline and the detail of a figure's verdict.
pub fn outcome(tab: BrowserTab, figure: Str) -> List<Text> {
  tab.texts(css("#{figure} .outcome p"))
}

// The values along a path that a chart has drawn, in hundredths.
pub fn drawn(tab: BrowserTab, selector: Str) -> List<Int> {
  path = tab.attribute(css(selector), "d") else panic("{selector} has no path")
  points =
    path.replace("M", "").replace("Z", "").split('L').list().filter(point => not point.is_empty())
  points.map(point => -(point.cut(' ').1?.to_int() else panic("{point} isn't a point")))
}

pub fn choose(tab: BrowserTab, figure: Str, label: Str) {
  tab.click(css("#{figure} button", text: label))
}

pub fn slide(tab: BrowserTab, figure: Str, label: Str, position: Int) {
  tab.type(css("#{figure} input[aria-label='{label}']"), "{position}")
}
