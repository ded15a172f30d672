fn reach_of(windows: [(Time, Int)], granted: [Int], team: Int, deadline: Time) -> Int? {
  listed = windows.map(((time, bytes)) => Window { time, bytes })
  Forecast(listed, granted).reach(team, deadline)
}

test "reach counts this batch, and each window at or before the deadline" {
  (deadline, reach) = each((9, 1), (10, 31), (19, 31), (20, 31), (29, 31), (30, 431))
  expect reach_of([(10, 10), (10, 20), (20, 0), (30, 400)], [1], 0, deadline) == reach
}

test "a team's fraction of the windows is rounded down once" {
  windows = [(10, 50), (20, 50)]
  expect reach_of(windows, [10, 20], 0, 20) == 10 + 33
  expect reach_of(windows, [10, 20], 1, 20) == 20 + 66
}

test "reach is exact for the largest amounts" {
  most = 1 << 56
  expect reach_of([(0, most)], [most - 1, 1], 0, 0) == 2 * (most - 1)
  expect reach_of([(0, most - 1)], [most - 1, 1], 1, 0) == 1
}

test "there's no reach past the last window, or for a team with no bytes in the batch" {
  expect reach_of([], [5], 0, Int.min_value()) is none
  expect reach_of([(10, 50)], [5], 0, 11) is none
  expect reach_of([(10, 50)], [0, each(0, 5)], 0, 10) is none
}
