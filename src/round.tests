import ./geometry { Point }
import ./helpers { round_of }

test "keys ride with their cups, except when they're handed off" {
  round = round_of(5, [0, 4], [:swap(0, 1), :feint(1, 2), :turn(1, 4, 3), :handoff(3, 0)])
  expect round.hidings == [[0, 4], [1, 4], [1, 4], [4, 3], [4, 0]]
  expect round.start() == [0, 4] and round.answer() == [4, 0]
  expect round.ticks() == 160
}

test "a handoff needs a key to give and an empty cup to take it" {
  round = round_of(4, [0, 1], [])
  expect round.can_hand_off(0, 2)
  expect not round.can_hand_off(0, 1)
  expect not round.can_hand_off(2, 3)
}

test "a key's track is its cup's, unless it's handed off" {
  round = round_of(5, [0, 4], [:swap(0, 1), :handoff(1, 2)])
  expect round.key_track(0, 0) == round.beats[0].tracks[0]
  expect round.key_track(1, 0)[20] == Point { x: 390, y: 0 }
  expect round.key_track(1, 1) == List.filled(41, round.stage.spots[4])
}

test "halfway is when the move that's under way ends, or at once if none is" {
  (beats, halfway) = each((1, 1), (2, 1), (3, 2), (4, 2), (5, 3))
  expect round_of(2, [0], List.filled_by(beats, _ => :swap(0, 1))).halfway() == halfway
}

test "halfway goes by time, and not by the number of moves" {
  (last_ticks, halfway) = each((79, 2), (80, 2), (81, 3))
  var round = round_of(2, [0], [:swap(0, 1), :swap(0, 1)])
  round.add(round_of(2, [0], [:swap(0, 1)], last_ticks).beats[0])
  expect round.halfway() == halfway
}
