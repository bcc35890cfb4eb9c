// Drafts rounds until one scores what the host asked for.
import random { Rng }
import ./choreography { draft, hands_off_early }
import ./geometry { Point }
import ./motion { ticks_per_second }
import ./round { Round, is_halfway }
import ./score { Score, measure }
import ./stage { Stage, leeway }

// How far a round's score may be from the difficulty that was asked for.
const tolerance = 0.25
const attempts = 200

// Far fewer drafts move every key after a peek: about 1 in 30, for the hardest ordinary request.
const attempts_for_substitute = 1000

pub type Difficulty = Int where 1 <= it <= 10, "has to be from 1 to 10"

pub data Request {
  cups: Int,
  keys: Int,
  seconds: Int,
  difficulty: Difficulty,
  has_peek: Bool = false,
} where cups >= 2 and 1 <= keys <= cups and seconds >= 1

pub data Puzzle {
  round: Round,
  score: Score,
  seed: Int,
  beats_before_peek: Int? = none,
  is_substitute: Bool = false,  // for the seed's usual round, which the peek would give away
}

// Why a search found no round.
pub type SearchError =
  | too_short  // No draft both scored the difficulty and moved every key, as when few beats fit.
  | too_slow   // Time ran out first, which takes a very large round and a long run of bad luck.

pub fn compose(request: Request, seed: Int, deadline: MonotonicTime) -> Puzzle {
  // These share no limit or check with the code, so that loosening one can't loosen them too.
  claim if succeeds {
    result.round.stage.spots.size == request.cups
      and result.round.hidings[0].size == request.keys
      and result.round.beats.sum(beat => beat.ticks) == request.seconds * 40
      and result.seed == seed
  }

  claim if succeeds { identical(measure(result.round), some(result.score)) }
  claim if succeeds {
    (documented_level(result.score) - F64(request.difficulty)).abs() <= 0.25
  }

  claim if succeeds {
    every key in 0..request.keys {
      moves_after_it_is_seen(result.round, key, result.beats_before_peek else 0)
    }
  }

  claim if succeeds {
    every key in 0..request.keys {
      leaves_where_it_was_seen(result.round, key, result.beats_before_peek else 0)
    }
  }

  claim if succeeds {
    match result.beats_before_peek {
      some(count) =>
        request.has_peek and is_halfway(result.round.beats, count, request.seconds * 40)
      none => not request.has_peek and not result.is_substitute
    }
  }

  claim if succeeds { hands_off_early(result.round.beats, request.seconds * 40) }
  claim if succeeds { stays_on_table(result.round) }

  var search = Search(request, seed)
  var puzzle = search.next_puzzle(attempts, deadline)
  while is_given_away_by_peek(puzzle) {
    puzzle = search.next_puzzle(attempts_for_substitute, deadline)
    puzzle.is_substitute = true
  }

  puzzle
}

// How far the search for a seed's round has come.
type Search { request: Request, seed: Int, stage: Stage, rng: Rng, intensity: F64, tried: Int = 0 }
  claim @stage.spots.size == @request.cups

fn Search.new(request: Request, seed: Int) -> Search {
  stage = Stage(request.cups)
  Search { request, seed, stage, rng: random.new(seed), intensity: F64(request.difficulty) }
}

// The next draft that would be fair without a peek. `most_attempts` counts from the search's start.
fn Search.next_puzzle(edit self, most_attempts: Int, deadline: MonotonicTime) -> Puzzle {
  target = F64(@request.difficulty)
  ticks = @request.seconds * ticks_per_second
  while @tried < most_attempts {
    if Clock.monotonic() > deadline { fail SearchError.too_slow }

    @tried += 1
    round = draft(@stage, @request.keys, ticks, @intensity, edit @rng) else continue
    if not is_within_leeway(round) { panic("no move swings wider than the leeway") }
    score = measure(round) else continue

    // Some of the miss is luck, so correct only half of it, and stay near the target.
    @intensity = (@intensity + (target - score.level()) / 2.0).clamp(target - 2.0, target + 2.0)

    if (score.level() - target).abs() <= tolerance and has_no_giveaway(round) {
      beats_before_peek: Int? = if @request.has_peek { round.halfway() } else { none }
      return Puzzle { round, score, seed: @seed, beats_before_peek }
    }
  }

  fail SearchError.too_short
}

fn is_given_away_by_peek(puzzle: Puzzle) -> Bool {
  puzzle.beats_before_peek is some(count) and not has_no_giveaway(puzzle.round, count)
}

// The scale as README.md gives it.
spec fn documented_level(score: Score) -> F64 {
  speed = 1.0 + 9.0 * (score.speed / 2.0).ln() / (8.0 / 2.0).ln()
  closeness = 1.0 + 9.0 * (0.46 - score.clearance) / (0.46 - 0.08)
  (speed + closeness) / 2.0
}

// The key's cup is in a swap or a turn after the key was last seen.
spec fn moves_after_it_is_seen(round: Round, key: Int, beats_before_peek: Int) -> Bool {
  any n in 0..round.beats.size {
    stays_hidden_from(round, n, key, beats_before_peek) and any move in round.beats[n].moves {
      move is :swap(_, _) | :turn(_, _, _) and move.involves(round.hidings[n][key])
    }
  }
}

// Whatever the moves are called, a guest who looks away misses the key going somewhere else.
spec fn leaves_where_it_was_seen(round: Round, key: Int, beats_before_peek: Int) -> Bool {
  any n in 0..round.beats.size {
    stays_hidden_from(round, n, key, beats_before_peek)
      and round.hidings[n + 1][key] != round.hidings[n][key]
  }
}

// With no peek, `beats_before_peek` is 0, since all the keys are last shown together at the start.
spec fn stays_hidden_from(round: Round, n: Int, key: Int, beats_before_peek: Int) -> Bool {
  n >= beats_before_peek and every later in n..round.beats.size { not is_lifted(round, later, key) }
}

spec fn is_lifted(round: Round, n: Int, key: Int) -> Bool {
  any move in round.beats[n].moves {
    move is :handoff(from, to) and (round.hidings[n][key] == from or round.hidings[n][key] == to)
  }
}

// No cup or key strays more than 80 from the box around the spots, which is all the room there is.
spec fn stays_on_table(round: Round) -> Bool {
  corner = round.stage.far_corner()
  every beat in round.beats {
    stays_near(beat.slide, corner) and every track in beat.tracks { stays_near(track, corner) }
  }
}

spec fn stays_near(track: [Point], corner: Point) -> Bool {
  every at in track {
    -80 <= at.x <= corner.x + 80 and -80 <= at.y <= corner.y + 80
  }
}

fn is_within_leeway(round: Round) -> Bool {
  claim result == stays_on_table(round)

  corner = round.stage.far_corner()
  round.beats.all(beat => {
    is_inside(beat.slide, corner) and beat.tracks.all(track => is_inside(track, corner))
  })
}

fn is_inside(track: [Point], corner: Point) -> Bool {
  track.all(at => -leeway <= at.x <= corner.x + leeway and -leeway <= at.y <= corner.y + leeway)
}

// Whether every key's cup changes places after the key was last seen. The start shows every key,
// just as a peek after no beats would.
fn has_no_giveaway(round: Round, beats_before_peek: Int = 0) -> Bool {
  claim if result {
    every key in 0..round.hidings[0].size {
      moves_after_it_is_seen(round, key, beats_before_peek)
        and leaves_where_it_was_seen(round, key, beats_before_peek)
    }
  }

  for key in 0..round.start().size {
    if not is_last_move_hidden(round, key, beats_before_peek) { return false }
  }

  true
}

// Returns false if the key never changes places after the peek, or last did so in a handoff.
fn is_last_move_hidden(round: Round, key: Int, beats_before_peek: Int) -> Bool {
  require 0 <= key < round.hidings[0].size, beats_before_peek >= 0
  claim if result {
    moves_after_it_is_seen(round, key, beats_before_peek)
      and leaves_where_it_was_seen(round, key, beats_before_peek)
  }

  for n in reverse beats_before_peek..round.beats.size {
    beat = round.beats[n]
    place = round.hidings[n][key]
    if beat.handoff() is not none and beat.involves(place) { return false }
    if beat.ends[place] != place { return true }
  }

  false
}
