import clock { FakeClock }
import ./deadline { deadline_from_now }

const usual = Request { cups: 5, keys: 2, seconds: 10, difficulty: 1 }

fn levels(rounds: Int, first: Difficulty, final: Difficulty) -> List<Int> {
  plan = Plan { first: Request { ..usual, difficulty: first }, rounds, final, seed: 0 }
  List.filled_by(rounds, n => plan.level(n))
}

expect levels(1, 4, 4) == [4]
expect levels(2, 1, 10) == [1, 10]
expect levels(3, 2, 7) == [2, 5, 7]
expect levels(4, 6, 6) == [6, 6, 6, 6]
expect levels(5, 1, 3) == [1, 2, 2, 3, 3]
expect levels(12, 1, 10) == [1, 2, 3, 3, 4, 5, 6, 7, 8, 8, 9, 10]

expect can_count_on(Int.max_value(), 1) and not can_count_on(Int.max_value(), 2)
expect can_count_on(Int.max_value() - 11_000_000, 12)
expect not can_count_on(Int.max_value() - 10_999_999, 12)
expect can_count_on(Int.min_value(), 12)

test "each round is the one that its level and seed make alone" {
  seed = each(Int.min_value(), -1, 42, Int.max_value() - 2_000_000)
  first = Request { ..usual, has_peek: each(false, true) }
  puzzles = compose_game(Plan { first, rounds: 3, final: 6, seed }, deadline_from_now())
  expect puzzles.size == 3
  for n, difficulty in [1, 4, 6] {
    alone = compose(Request { ..first, difficulty }, seed + 1_000_000 * n, deadline_from_now())
    expect puzzles[n] == alone
  }
}

test "the first round that can't be made is named" {
  (seconds, round) = each((4, 3), (1, 1))
  first = Request { cups: 9, keys: 5, seconds, difficulty: 1 }
  plan = Plan { first, rounds: 3, final: 1, seed: 14 }
  expect compose_game(plan, deadline_from_now()) fails Unmade { round, reason: :too_short }
}

test "rounds that are each made in time can't add up to over 10 seconds"
    with Clock = FakeClock.new() {
  Clock.step = 300  // Each draft takes this many milliseconds.
  plan = Plan { first: usual, rounds: 12, final: 1, seed: 1 }
  for n in 0..12 {
    _ = compose(usual, plan.seed + 1_000_000 * n, deadline_from_now())
  }

  start = Clock.ms
  expect compose_game(plan, deadline_from_now()) fails Unmade { reason: :too_slow, .. }
  expect 8000 <= Clock.ms - start <= 10_000
}
