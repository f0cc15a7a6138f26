import ./units { percent }

test "a free valve goes wherever it's asked, between shut and fully open" {
  expect Valve {}.follow(0, 46 * percent) == 46 * percent
  expect Valve {}.follow(0, 250 * percent) == 100 * percent
  expect Valve {}.follow(46 * percent, -30 * percent) == 0
}

test "a valve stops at its widest" {
  expect Valve { widest: 60 * percent }.follow(59 * percent, 90 * percent) == 60 * percent
}

test "a valve with a ten second stroke moves one percent a step, either way" {
  slow = Valve { stroke: 100 }
  expect slow.follow(20 * percent, 90 * percent) == 21 * percent
  expect slow.follow(20 * percent, 0) == 19 * percent
}
