import ./helpers { round_of }

fn score_of_swap(ticks: Int, gap: F64) -> Score {
  measure(round_of(3, [0], [:swap(0, 1)], ticks, gap)) else panic("the key moves")
}

fn is_near(a: F64, b: F64) -> Bool { (a - b).abs() < 0.02 }

expect is_near(Score { speed: 2.0, clearance: 0.46 }.level(), 1.0)
expect is_near(Score { speed: 8.0, clearance: 0.08 }.level(), 10.0)
expect is_near(Score { speed: 8.0, clearance: 0.46 }.level(), 5.5)

test "a swap along a true half circle has the speed that geometry gives it" {
  score = measure(round_of(2, [0], [:swap(0, 1)], 40, 260.0)) else panic("the key moves")
  expect is_near(score.speed, 3.14159 * 1.3)
  expect is_near(score.clearance, 1.6)
}

test "faster is harder, and so is closer" {
  base = score_of_swap(40, 140.0)
  expect score_of_swap(20, 140.0).level() > base.level() + 2.0
  expect score_of_swap(40, 110.0).level() > base.level() + 2.0
}

test "a cup that's standing by is a decoy too" {
  // The key's cup passes 190 from its partner, but only 130 from the cup in front.
  score = measure(round_of(3, [1], [:swap(0, 1)], 40, 190.0)) else panic("the key moves")
  expect is_near(score.clearance, 0.3)
}

test "handoffs, and moves away from the keys, don't count" {
  expect measure(round_of(5, [0], [:swap(2, 4), :handoff(0, 1)])) is none
  expect measure(round_of(5, [0], [:swap(0, 1), :swap(2, 4)]))
    == measure(round_of(5, [0], [:swap(0, 1)]))
}

test "cups that are closest between two ticks are scored as that close" {
  // A swap of 15 ticks is halfway after seven and a half.
  expect score_of_swap(15, 108.0).clearance.to_fixed(2) == "0.08"
}
