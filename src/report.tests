import ./helpers { round_of }
import ./score { Score }

test "the summary has the round's size, seed and score" {
  round = round_of(3, [0], [:swap(0, 1), :feint(1, 2)])
  expect summary(Puzzle { round, score: Score { speed: 4.0, clearance: 0.08 }, seed: 9 }) == """
    3 cups, 1 key, 2 moves in 2 seconds, seed 9
    Difficulty 7.8
      speed 5.5: a key's cup covers 4.0 cup sizes a second
      closeness 10.0: decoys pass 0.08 of a cup size from it

    """
}

test "the answer sheet numbers cups from 1, as the pictures do" {
  expect answer_sheet(round_of(3, [0, 2], [:handoff(0, 1), :turn(0, 1, 2)], 60), none) == """
    The gold key A starts under cup 1.
    The blue key B starts under cup 3.
       0.0 s  hand off from 1 to 2
       1.5 s  turn 1 to 2 to 3
    The gold key A ends under cup 3.
    The blue key B ends under cup 1.

    """
}

test "a level that rounds to zero has no minus sign" {
  round = round_of(3, [0], [:swap(0, 1)])
  text = summary(Puzzle { round, score: Score { speed: 1.71, clearance: 0.503 }, seed: 9 })
  expect text.contains("speed 0.0:") and text.contains("closeness 0.0:")
}
