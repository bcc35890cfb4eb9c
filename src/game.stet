// A game is several rounds of the same size, which get harder.
import ./composer { Difficulty, Puzzle, Request, TooShort, TooSlow, compose }

pub const most_rounds = 12

// `first` is the first round's request, and `final` is the last round's difficulty.
pub data Plan { first: Request, rounds: Int, final: Difficulty, seed: Int }
  where 1 <= rounds <= most_rounds and first.difficulty <= final and can_count_on(seed, rounds)

// The first round that couldn't be made, counting from 1.
pub data Unmade { round: Int, is_out_of_time: Bool }

// Which round of a game this is, counting from 1.
pub data Position { round: Int, rounds: Int }

// These are written out because a save refuses to replace a link whose name was built from data.
const names: List<(Literal, Literal)> = [
  ("round-1.svg", "round-1-xray.svg"),
  ("round-2.svg", "round-2-xray.svg"),
  ("round-3.svg", "round-3-xray.svg"),
  ("round-4.svg", "round-4-xray.svg"),
  ("round-5.svg", "round-5-xray.svg"),
  ("round-6.svg", "round-6-xray.svg"),
  ("round-7.svg", "round-7-xray.svg"),
  ("round-8.svg", "round-8-xray.svg"),
  ("round-9.svg", "round-9-xray.svg"),
  ("round-10.svg", "round-10-xray.svg"),
  ("round-11.svg", "round-11-xray.svg"),
  ("round-12.svg", "round-12-xray.svg"),
]

pub fn puzzle_name(round: Int) -> Literal { names[round - 1].0 }
pub fn xray_name(round: Int) -> Literal { names[round - 1].1 }

// Whether there's a seed for each round.
pub fn can_count_on(seed: Int, rounds: Int) -> Bool { i128(seed) + rounds - 1 <= Int.max_value() }

// The difficulty of the round at index n. Halves round up.
fn Plan.level(self, n: Int) -> Difficulty {
  require 0 <= n < @rounds

  if n == 0 { return @first.difficulty }
  steps = @rounds - 1
  @first.difficulty + (2 * (@final - @first.difficulty) * n + steps) / (2 * steps)
}

// All the rounds share the one deadline.
pub fn compose_game(plan: Plan, deadline: MonotonicTime) -> List<Puzzle> {
  var puzzles = List<Puzzle>()
  for n in 0..plan.rounds {
    request = Request { ..plan.first, difficulty: plan.level(n) }
    puzzle = compose(request, plan.seed + n, deadline) catch e {
      fail Unmade { round: n + 1, is_out_of_time: e is TooSlow(_) }
    }

    puzzles.push(puzzle)
  }

  puzzles
}
