fn track(points: [(Int, Int)]) -> Track { points.map(((x, y)) => Point { x, y }) }

expect Point { x: 1, y: 1 }.distance_to(Point { x: 4, y: -3 }) == 5.0

test "cups may touch, but not overlap" {
  resting = track([(0, 0), (0, 0)])
  expect are_clear(resting, track([(100, 0), (100, 0)]))
  expect not are_clear(resting, track([(100, 0), (99, 0)]))
  expect not are_clear(resting, track([(0, -99), (0, -100)]))
}

test "cups that are apart at every tick may still collide between ticks" {
  expect not are_clear(track([(0, 0), (200, 0)]), track([(200, 0), (0, 0)]))
  expect not are_clear(track([(0, 0), (0, 0)]), track([(100, 0), (0, 100)]))
}

test "a cup can't cover half its own size in one tick" {
  expect is_smooth(track([(0, 0), (49, 0), (49, -49)]))
  expect not is_smooth(track([(0, 0), (49, 0), (49, -50)]))
  expect not is_smooth(track([(0, 0), (35, 35)]))
}
