import colors { rgb }
import test_tabs { css, open_tab, wait }
import ./helpers { choose, drawn, hold, slide }

with test_tabs

// The colors of water at 15, 38 and 65 degrees, as the page writes them: #rrggbbaa.
const cold = "{rgb(36, 112, 214)}ff"
const pale = "{rgb(250, 236, 208)}ff"
const hot = "{rgb(208, 38, 32)}ff"

test "hot water fills the pipe one parcel a step, while the sensor knows nothing" {
  tab = open_tab("/")
  tab.type("Hot water valve", "100")
  wait(2s)
  steps = drawn(tab, "#hand .reading").size
  expect tab.count(css("#hand .parcel")) == 30
  expect tab.count(css("#hand .parcel[stroke='{hot}']")) == steps
  expect tab.attribute(css("#hand .parcel[stroke-dashoffset='0']"), "stroke") == hot
  expect tab.count(css("#hand .jet[stroke='{cold}']")) == 5
  expect tab.texts(css("#hand dd")) == ["100% open", "3.0 s = 30 steps", "15.0°C"]
  expect tab.attribute(css("#hand .needle"), "transform") == "rotate(270)"
}

test "water at 38 degrees is pale, all along the pipe and in the spray" {
  tab = open_tab("/")
  tab.click("7.0 s")
  hold(tab, 46)
  expect tab.count(css("#hand .parcel[stroke='{pale}']")) == 70
  expect tab.count(css("#hand .jet[stroke='{pale}']")) == 5
}

test "the spray turns hot in the very step that the sensor first stirs" {
  tab = open_tab("/")
  tab.type("Hot water valve", "100")
  wait(2500ms)
  for _ in 0..20 {
    wait(50ms)
    is_spray_hot = tab.count(css("#hand .jet[stroke='{hot}']")) == 5
    expect is_spray_hot == (tab.texts(css("#hand dd"))[2] != "15.0°C")
    expect is_spray_hot == (drawn(tab, "#hand .reading").size > 30)
  }
}

test "the dial shows how far the valve is open, and how far it can go" {
  tab = open_tab("/")
  slide(tab, "limits", "Valve opens at most", 80)
  slide(tab, "limits", "Time to open fully", 10)
  slide(tab, "limits", "Time", 19)

  // Twenty steps of 1% each, on a dial that sweeps 270 degrees.
  expect tab.attribute(css("#limits .opened"), "stroke-dasharray") == "54 360"
  expect tab.attribute(css("#limits .travel"), "stroke-dasharray") == "216 360"
}

test "at any length of pipe, the spray, the parcels and the shading agree on what's in it" {
  delay = each(10, 45, 80)
  tab = open_tab("/")
  slide(tab, "pipe", "Time in the pipe", delay)
  for now in [delay - 2, delay - 1, delay, delay + 7] {
    slide(tab, "pipe", "Time", now)
    expect tab.count(css("#pipe .parcel[stroke='{cold}']")) == if now == delay - 2 { 1 } else { 0 }
    expect tab.count(css("#pipe .jet[stroke='{cold}']")) == if now < delay { 5 } else { 0 }
    expect tab.attribute(css("#pipe rect.in-pipe"), "x") == if now > delay { "7" } else { "0" }
    expect tab.attribute(css("#pipe rect.in-pipe"), "width") == "{min(now, delay)}"
  }
}

// This run first enters the band at 7.8 s.
test "the sensor turns green in the step that it enters the band" {
  tab = open_tab("/")
  slide(tab, "pipe", "Time", 77)
  expect tab.count(css("#pipe .in-band")) == 0
  slide(tab, "pipe", "Time", 78)
  expect tab.count(css("#pipe .in-band")) == 2
}

test "the hot supply cools in the step that the boiler sags" {
  tab = open_tab("/")
  choose(tab, "cap", "Bad day")
  hottest = css("#cap .water[stroke='{hot}']:not(.parcel)")
  slide(tab, "cap", "Time", 249)
  expect tab.count(hottest) == 1
  slide(tab, "cap", "Time", 250)
  expect tab.count(hottest) == 0
}
