// A game is several rounds of the same size, which get harder.
import ./composer { Difficulty, Puzzle, Request, SearchError, compose }

pub const most_rounds = 12
pub const most_keys_in_game = 5
pub const most_seconds_in_game = 60

// From one round's seed to the next one's.
const seed_step = 1_000_000

// `first` is the first round's request, and `final` is the last round's difficulty.
pub data Plan { first: Request, rounds: Int, final: Difficulty, seed: Int }
  where 1 <= rounds <= most_rounds and first.difficulty <= final and can_count_on(seed, rounds)

// The first round that couldn't be made, counting from 1.
pub data Unmade { round: Int, reason: SearchError }

// Which round of a game this is, counting from 1.
pub data Position { round: Int, rounds: Int } where 1 <= round <= rounds <= most_rounds

// These are written out because a save refuses to replace a link whose name was built from data.
const names: List<(Literal, Literal)> = [
  ("round-1.svg", "round-1-xray.svg"),
  ("round-2.svg", "round-2-xray.svg"),
  ("round-3.svg", "round-3-xray.svg"),
  ("round-4.svg", "round-4-xray.svg"),
  ("round-5.svg", "round-5-xray.svg"),
  ("round-6.svg", "round-6-xray.svg"),
  ("round-7.svg", "round-7-xray.svg"),
  ("round-8.svg", "round-8-xray.svg"),
  ("round-9.svg", "round-9-xray.svg"),
  ("round-10.svg", "round-10-xray.svg"),
  ("round-11.svg", "round-11-xray.svg"),
  ("round-12.svg", "round-12-xray.svg"),
]

pub fn puzzle_name(round: Int) -> Literal { names[round - 1].0 }
pub fn xray_name(round: Int) -> Literal { names[round - 1].1 }

// Whether there's a seed for each round.
pub fn can_count_on(seed: Int, rounds: Int) -> Bool {
  i128(seed) + (i128(rounds) - 1) * seed_step <= Int.max_value()
}

// The level is within half of the line from the first level to the last, and a half rounds up.
spec fn rises_evenly(plan: Plan, n: Int, level: Int) -> Bool {
  steps = plan.rounds - 1
  on_line = plan.first.difficulty * (steps - n) + plan.final * n
  if steps == 0 {
    level == plan.first.difficulty
  } else {
    -steps < 2 * (level * steps - on_line) <= steps
  }
}

// The first and last rounds are as hard as was asked, and no round is easier than an earlier one.
pub proof fn never_gets_easier(plan: Plan, earlier: Int, later: Int) {
  require 0 <= earlier < later < plan.rounds
  claim plan.level(0) == plan.first.difficulty and plan.level(plan.rounds - 1) == plan.final
  claim plan.level(earlier) <= plan.level(later)
}

// Guests who have played one game meet none of its rounds' seeds in another.
pub proof fn games_share_no_seed(one: Plan, n: Int, other: Plan, m: Int) {
  require 0 <= n < one.rounds and 0 <= m < other.rounds
  require 0 <= one.seed <= 999_999 and 0 <= other.seed <= 999_999
  claim if one.round_seed(n) == other.round_seed(m) { one.seed == other.seed and n == m }
}

// `puzzle` came from `compose`, as a lone round does, for the options of the round at index n.
spec fn is_composed(plan: Plan, n: Int, puzzle: Puzzle) -> Bool {
  any compose(request, seed, _) returned composed {
    identical(composed, puzzle)
      and request.cups == plan.first.cups
      and request.keys == plan.first.keys
      and request.seconds == plan.first.seconds
      and request.has_peek == plan.first.has_peek
      and rises_evenly(plan, n, request.difficulty)
      and seed == plan.round_seed(n)
  }
}

// The difficulty of the round at index n. Halves round up.
fn Plan.level(self, n: Int) -> Difficulty {
  require 0 <= n < @rounds
  claim rises_evenly(self, n, result)

  if n == 0 { return @first.difficulty }
  steps = @rounds - 1
  @first.difficulty + (2 * (@final - @first.difficulty) * n + steps) / (2 * steps)
}

// The seed of the round at index n.
fn Plan.round_seed(self, n: Int) -> Int {
  require 0 <= n < @rounds
  claim result == @seed + 1_000_000 * n

  @seed + seed_step * n
}

// All the rounds share the one deadline.
pub fn compose_game(plan: Plan, deadline: MonotonicTime) -> List<Puzzle> {
  claim if succeeds {
    result.size == plan.rounds and every n in 0..plan.rounds { is_composed(plan, n, result[n]) }
  }

  claim before compose(_, _, given) { given == deadline }

  var puzzles = List<Puzzle>()
  for n in 0..plan.rounds {
    request = Request { ..plan.first, difficulty: plan.level(n) }
    puzzle = compose(request, plan.round_seed(n), deadline) catch reason {
      fail Unmade { round: n + 1, reason }
    }

    puzzles.push(puzzle)
  }

  puzzles
}
