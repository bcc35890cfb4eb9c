const wide = Style { gap: 150.0, is_clockwise: true }

test "moves on different cups share a beat" {
  var beat = Beat(Stage(5), 20)
  expect beat.add(:swap(0, 3), wide)
  expect beat.add(:turn(1, 2, 4), wide)
  expect beat.ends == [3, 2, 4, 0, 1]
  expect beat.handoff() is none
}

test "a cup can't be in two moves at once" {
  var beat = Beat(Stage(5), 20)
  expect beat.add(:feint(0, 1), wide)
  expect not beat.add(:swap(1, 2), wide)
  expect beat.moves == [Move.feint(0, 1)]
}

test "a move is refused if cups would overlap" {
  var beat = Beat(Stage(5), 20)
  expect not beat.add(:swap(0, 1), Style { ..wide, gap: 95.0 })   // They'd hit each other.
  expect not beat.add(:swap(0, 1), Style { ..wide, gap: 260.0 })  // They'd hit the cup in front.
  expect beat == Beat(Stage(5), 20)
}

test "a move is refused if it's too fast to follow" {
  var beat = Beat(Stage(3), 6)
  expect not beat.add(:swap(0, 1), wide)
}

test "a handoff has its beat to itself" {
  var first = Beat(Stage(5), 32), second = Beat(Stage(5), 32)
  expect first.add(:handoff(0, 3), wide)
  expect not first.add(:swap(2, 4), wide)
  expect first.handoff() == (0, 3)

  expect second.add(:swap(2, 4), wide)
  expect not second.add(:handoff(0, 3), wide)
}

test "a handoff is refused if it's too quick to see" {
  var beat = Beat(Stage(5), each(1, 20, 31))
  expect not beat.add(:handoff(0, 1), wide)
}

test "a handoff is refused if the key would pass under a third cup" {
  var beat = Beat(Stage(5), 80)
  expect not beat.add(:handoff(0, 2), wide)
}

test "a key can be handed off to any neighbor" {
  stage = Stage(24)
  expect stage.neighbors(10).size == 6

  var beat = Beat(stage, each(32..=200))
  expect beat.add(:handoff(10, each(stage.neighbors(10))), wide)
}
