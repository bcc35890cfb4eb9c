import ./geometry { are_clear, is_smooth }

const tight = Style { gap: 108.0, is_clockwise: true }

test "swapping cups pass at the chosen gap, on the chosen sides" {
  stage = Stage.new(3)
  expect cup_track(stage, :swap(0, 1), tight, 20, 0)[10] == Point { x: 130, y: -54 }
  expect cup_track(stage, :swap(0, 1), tight, 20, 1)[10] == Point { x: 130, y: 54 }

  mirrored = Style { ..tight, is_clockwise: false }
  expect cup_track(stage, :swap(0, 1), mirrored, 20, 0)[10] == Point { x: 130, y: 54 }
}

test "a feint reaches a swap's halfway point, and comes back the way it went" {
  stage = Stage.new(3)
  feint = cup_track(stage, :feint(0, 1), tight, 20, 0)
  expect feint[10] == cup_track(stage, :swap(0, 1), tight, 20, 0)[10]
  expect feint == feint.reversed()
}

test "every kind of move is smooth and keeps its cups apart, even when it's fast and tight" {
  stage = Stage.new(3)
  move = each(Move.swap(0, 2), :feint(1, 2), :turn(0, 1, 2), :turn(0, 2, 1), :handoff(2, 0))
  tracks = move.places().map(place => cup_track(stage, move, tight, 14, place))
  expect tracks.all(track => is_smooth(track))
  expect are_clear(tracks[0], tracks[1])
}

test "a key slides only while both cups are fully raised" {
  stage = Stage.new(3)
  ticks = each(28, 33, 50)
  slide = straight_track(stage.spots[0], stage.spots[1], ticks)
  cup = cup_track(stage, :handoff(0, 1), tight, ticks, each(0, 1))
  for tick, key in slide {
    if 0 < key.x < spacing { expect cup[tick].y == -lift_height }
  }
}

test "a turn goes the short way or circles the long way, past the third place" {
  stage = Stage.new(3)
  short_way = cup_track(stage, :turn(0, 1, 2), tight, 20, 0)
  long_way = cup_track(stage, :turn(0, 1, 2), Style { ..tight, is_clockwise: false }, 20, 0)
  expect short_way[10] == Point { x: 130, y: 13 }
  expect long_way[10] == Point { x: 130, y: 137 }
  expect is_smooth(long_way)
}
