import test_tabs { css, open_tab, wait }
import ./helpers { drawn, flip, hold, slide }

with test_tabs

test "a finished run is listed once, newest first, and an abandoned one isn't" {
  tab = open_tab("/")
  tab.set_frame_rate(5)
  expect tab.count(css(".attempts")) == 0
  hold(tab, 46)
  wait(1s)
  tab.click("Start over")
  tab.type("Hot water valve", "90")
  wait(2s)
  tab.click("7.0 s")
  tab.type("Hot water valve", "20")
  wait(61s)
  expect tab.texts(css(".attempts li"))
    == ["Run 2, 7.0 s pipe Not settled", "Run 1, 3.0 s pipe Settled at 21.6 s"]
}

test "only the last four runs are listed" {
  tab = open_tab("/")
  for opening in [46, 10, 20, 30, 40] {
    hold(tab, opening)
    tab.click("Start over")
  }

  expect tab.texts(css(".attempts b")) == List.filled(4, "Not settled")
  expect tab.texts(css(".attempts li"))[0].starts_with("Run 5,")
}

test "the workshop compares the controller with the reader's last run on the same rig" {
  tab = open_tab("/")
  expect tab.count(css("#workshop path.compared")) == 0
  hold(tab, 70)
  by_hand = drawn(tab, "#hand .reading")
  tab.click("0.5 s")
  hold(tab, 30)
  expect drawn(tab, "#workshop path.compared") == by_hand
  expect tab.texts(css("#workshop .key.compared")) == ["your last run by hand"]
  slide(tab, "workshop", "Time in the pipe", 40)
  expect tab.count(css("#workshop path.compared")) == 0
}

test "a run by hand isn't compared with a controller whose valve or boiler differs" {
  change = each("Valve opens at most", "Time to open fully", "Boiler")
  tab = open_tab("/")
  hold(tab, 70)
  expect tab.count(css("#workshop path.compared")) == 1
  if change == "Boiler" {
    flip(tab, "workshop", "Boiler sags at 25 s")
  } else {
    slide(tab, "workshop", change, 30)
  }

  expect tab.count(css("#workshop path.compared")) == 0
}

test "of two runs by hand on one rig, the workshop shows the later" {
  tab = open_tab("/")
  hold(tab, 70)
  tab.click("Start over")
  hold(tab, 30)
  expect drawn(tab, "#workshop path.compared") == drawn(tab, "#hand .reading")
}

test "her run by hand is still drawn with the scald cut-off on" {
  tab = open_tab("/")
  hold(tab, 70)
  flip(tab, "workshop", "Scald cut-off")
  expect drawn(tab, "#workshop path.compared") == drawn(tab, "#hand .reading")
}
