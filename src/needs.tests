fn after_an_hour(start: Needs, growth: Needs, relief: Needs) -> Needs {
  var levels = Levels.from_points(start) else panic("the test's points are in range")
  for _ in 0..3600 { levels = levels.after_second(growth, relief, 0) }
  levels.points()
}

test "in an hour, a need changes by its growth less its relief" {
  start = Needs { hunger: 100, tiredness: 200, loneliness: 300 }
  growth = Needs { hunger: 1, tiredness: 40, loneliness: 7 }
  expect after_an_hour(start, growth, Needs { tiredness: 100 })
    == Needs { hunger: 101, tiredness: 140, loneliness: 307 }
}

test "a need stops at both ends of its range" {
  start = Needs { hunger: 990, tiredness: 10 }
  expect after_an_hour(start, Needs { hunger: 65535 }, Needs { tiredness: 65535 })
    == Needs { hunger: 1000 }
}

test "points over the maximum aren't a level" {
  expect Levels.from_points(Needs { loneliness: 1000 }) is not none
  expect Levels.from_points(Needs { loneliness: 1001 }) is none
}
