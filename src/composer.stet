// Drafts rounds until one scores what the host asked for.
import random
import ./choreography { draft }
import ./motion { ticks_per_second }
import ./round { Round }
import ./score { Score, measure }
import ./stage { Stage }

// How far a round's score may be from the difficulty that was asked for.
const tolerance = 0.25
const attempts = 200

pub type Difficulty = Int where 1 <= it <= 10, "has to be from 1 to 10"

pub data Request { cups: Int, keys: Int, seconds: Int, difficulty: Difficulty }
  where cups >= 2 and 1 <= keys <= cups and seconds >= 1

pub data Puzzle { round: Round, score: Score, seed: Int }

// No draft both scored the difficulty and moved every key, as happens when few beats fit.
pub type TooShort {}

pub fn compose(request: Request, seed: Int) -> Puzzle {
  claim if succeeds { is_as_asked(result, request) }

  stage = Stage(request.cups)
  target = F64(request.difficulty)
  var rng = random.new(seed), intensity = target
  for _ in 0..attempts {
    ticks = request.seconds * ticks_per_second
    round = draft(stage, request.keys, ticks, intensity, edit rng) else continue
    score = measure(round) else continue
    puzzle = Puzzle { round, score, seed }
    if is_as_asked(puzzle, request) { return puzzle }

    // Some of the miss is luck, so correct only half of it, and stay near the target.
    intensity = (intensity + (target - score.level()) / 2.0).clamp(target - 2.0, target + 2.0)
  }

  fail TooShort {}
}

fn is_as_asked(puzzle: Puzzle, request: Request) -> Bool {
  round = puzzle.round
  round.stage.cups() == request.cups
    and round.start().size == request.keys
    and round.ticks() == request.seconds * ticks_per_second
    and (puzzle.score.level() - F64(request.difficulty)).abs() <= tolerance
    and has_no_giveaway(round)
}

// Whether every key's cup moves after the key was last seen.
fn has_no_giveaway(round: Round) -> Bool {
  var has_moved = List.filled(round.start().size, false)
  for n, beat in round.beats {
    for key, place in round.hidings[n] {
      if beat.involves(place) { has_moved[key] = beat.handoff() is none }
    }
  }

  has_moved.all(moved => moved)
}
