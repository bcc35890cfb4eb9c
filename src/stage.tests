test "three cups stand in a triangle" {
  stage = Stage.new(3)
  expect stage.spots.map(at => (at.x, at.y)) == [(0, 0), (260, 0), (130, 225)]
  expect stage.neighbors(0) == [1, 2]
  expect stage.neighbors(2) == [0, 1]
}

test "five cups stand three behind two" {
  stage = Stage.new(5)
  expect stage.far_corner() == Point { x: 520, y: 225 }
  expect stage.neighbors(1) == [0, 2, 3, 4]
  expect stage.neighbors(3) == [0, 1, 4]
}

test "a cup can get from any place to any other" {
  stage = Stage.new(each(2..=60))
  for place in 1..stage.cups() { expect stage.neighbors(place).any(other => other < place) }
}
