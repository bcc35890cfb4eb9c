const wide = Style { gap: 150.0, is_clockwise: true }

test "moves on different cups share a beat" {
  var beat = Beat(Stage(5), 20)
  expect beat.add(:swap(0, 3), wide)
  expect beat.add(:turn(1, 2, 4), wide)
  expect beat.ends == [3, 2, 4, 0, 1]
  expect beat.handoff() is none
}

test "a cup can't be in two moves at once" {
  var beat = Beat(Stage(5), 20)
  expect beat.add(:feint(0, 1), wide)
  expect not beat.add(:swap(1, 2), wide)
  expect beat.moves == [Move.feint(0, 1)]
}

test "a move is refused if cups would overlap" {
  var beat = Beat(Stage(5), 20)
  expect not beat.add(:swap(0, 1), Style { ..wide, gap: 95.0 })   // They'd hit each other.
  expect not beat.add(:swap(0, 1), Style { ..wide, gap: 260.0 })  // They'd hit the cup in front.
  expect beat == Beat(Stage(5), 20)
}

test "a move is refused if it's too fast to follow" {
  var beat = Beat(Stage(3), 6)
  expect not beat.add(:swap(0, 1), wide)
}

test "a handoff has its beat to itself" {
  var first = Beat(Stage(5), 30), second = Beat(Stage(5), 30)
  expect first.add(:handoff(0, 3), wide)
  expect not first.add(:swap(2, 4), wide)
  expect first.handoff() == (0, 3)

  expect second.add(:swap(2, 4), wide)
  expect not second.add(:handoff(0, 3), wide)
}
