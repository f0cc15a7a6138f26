import test_tabs { css, open_tab, wait }
import ./helpers { drawn, slide }

with test_tabs

test "hot water fills the pipe one parcel a step, while the sensor knows nothing" {
  tab = open_tab("/")
  tab.type("Hot water valve", "100")
  wait(2s)
  steps = drawn(tab, "#hand .reading").size
  expect tab.count(css("#hand .parcel")) == 30
  expect tab.count(css("#hand .parcel[stroke='rgb(208 38 32)']")) == steps
  expect tab.attribute(css("#hand .parcel[stroke-dashoffset='0']"), "stroke") == "rgb(208 38 32)"
  expect tab.count(css("#hand .jet[stroke='rgb(36 112 214)']")) == 5
  expect tab.texts(css("#hand dd")) == ["100% open", "3.0 s = 30 steps", "15.0°C"]
  expect tab.attribute(css("#hand .needle"), "transform") == "rotate(270)"
}

test "the spray turns hot in the very step that the sensor first stirs" {
  tab = open_tab("/")
  tab.type("Hot water valve", "100")
  wait(2500ms)
  for _ in 0..20 {
    wait(50ms)
    is_spray_hot = tab.count(css("#hand .jet[stroke='rgb(208 38 32)']")) == 5
    expect is_spray_hot == (tab.texts(css("#hand dd"))[2] != "15.0°C")
    expect is_spray_hot == (drawn(tab, "#hand .reading").size > 30)
  }
}

test "the dial shows how far the valve is open, and how far it can go" {
  tab = open_tab("/")
  slide(tab, "limits", "Valve opens at most", 80)
  slide(tab, "limits", "Time to open fully", 10)
  slide(tab, "limits", "Time", 19)

  // Twenty steps of 1% each, on a dial that sweeps 270 degrees.
  expect tab.attribute(css("#limits .opened"), "stroke-dasharray") == "54 360"
  expect tab.attribute(css("#limits .travel"), "stroke-dasharray") == "216 360"
}
