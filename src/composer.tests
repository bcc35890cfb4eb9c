import clock { FakeClock }
import ./deadline { deadline_from_now }
import ./helpers { round_of }

type FewCups = Int where 2 <= it <= 12
type OrdinarySeconds = Int where 10 <= it <= 15

fn compose_now(request: Request, seed: Int) -> Puzzle {
  compose(request, seed, deadline_from_now())
}

test "any ordinary request is met" (
  cups: FewCups,
  keys: u8,
  seconds: OrdinarySeconds,
  difficulty: Difficulty,
  seed: Int,
) {
  request = Request { cups, keys: 1 + Int(keys) % cups, seconds, difficulty }
  round = compose_now(request, seed).round
  expect round.stage.cups() == cups and round.answer().size == request.keys
  expect round.ticks() == seconds * 40
  for key in 0..request.keys { expect moves_to_follow(round, key) >= 1 }

  score = measure(round) else panic("a key moves")
  expect (score.level() - F64(difficulty)).abs() <= 0.25
}

test "a harder round is both faster and closer" {
  request = Request { cups: 5, keys: 2, seconds: 20, difficulty: each(1..=8) }
  easy = compose_now(request, 7).score
  hard = compose_now(Request { ..request, difficulty: request.difficulty + 2 }, 7).score
  expect hard.speed > easy.speed and hard.clearance < easy.clearance
}

test "a seed repeats its round" {
  request = Request { cups: 5, keys: 2, seconds: 10, difficulty: 5 }
  expect compose_now(request, 1).round == compose_now(request, 1).round
  expect compose_now(request, 1).round != compose_now(request, 2).round
}

expect compose_now(Request { cups: 9, keys: 9, seconds: 1, difficulty: 1 }, 1) fails :too_short

test "however slow the drafts are, the search ends within 10 seconds" with Clock = FakeClock.new() {
  Clock.step = each(50, 400, 1000)  // Each reading is this many milliseconds after the last.
  start = Clock.ms
  expect compose_now(Request { cups: 9, keys: 9, seconds: 1, difficulty: 1 }, 1) fails :too_slow
  expect 8000 <= Clock.ms - start <= 10_000
}

test "a slow machine makes the same round" {
  request = Request { cups: 9, keys: 1, seconds: 15, difficulty: 1 }
  round = compose_now(request, 24).round
  with Clock = FakeClock { step: 400 } { expect compose_now(request, 24).round == round }
}

test "a key that sits still after it was seen is a giveaway" {
  expect has_no_giveaway(round_of(4, [0, 3], [:swap(0, 1), :swap(3, 2)]))
  expect not has_no_giveaway(round_of(4, [0, 3], [:swap(0, 1)]))
  expect not has_no_giveaway(round_of(4, [0], [:swap(0, 1), :handoff(1, 3), :swap(0, 1)]))
  expect has_no_giveaway(round_of(4, [0], [:handoff(0, 1), :swap(0, 1)]))
}

test "a feint doesn't move a key, though a swap there and back does" {
  expect not has_no_giveaway(round_of(4, [0, 3], [:swap(0, 1), :feint(3, 2)]))
  expect not has_no_giveaway(round_of(4, [0], [:swap(0, 1), :handoff(1, 3), :feint(3, 2)]))
  expect has_no_giveaway(round_of(4, [0], [:turn(0, 1, 2), :feint(1, 3)]))
  expect has_no_giveaway(round_of(4, [0], [:handoff(0, 1), :swap(0, 1), :swap(0, 1)]))
}

test "another key's handoff doesn't show this one" {
  expect has_no_giveaway(round_of(4, [0, 3], [:swap(0, 1), :handoff(3, 2), :swap(2, 3)]))
}

// How many swaps and turns the key's cup has been in since the key was last seen.
fn moves_to_follow(round: Round, key: Int, beats_before_peek: Int? = none) -> Int {
  var count = 0
  for n, beat in round.beats {
    if beats_before_peek == n { count = 0 }
    match beat.moves.first_where(move => move.involves(round.hidings[n][key])) {
      some(:swap(_, _) | :turn(_, _, _)) => count += 1
      some(:handoff(_, _)) => count = 0
      some(:feint(_, _)) | none => {}
    }
  }

  if beats_before_peek == round.beats.size { 0 } else { count }
}

test "a round isn't won by looking away after its last handoff" {
  (cups, seed) = each((9, 24), (5, 17))
  round = compose_now(Request { cups, keys: 1, seconds: 15, difficulty: 1 }, seed).round
  expect moves_to_follow(round, 0) >= 1
}

test "twelve cups for ten seconds can be made at every difficulty" {
  request = Request { cups: 12, keys: each(1, 3, 5), seconds: 10, difficulty: each(1..=10) }
  round = compose_now(request, each(0..5)).round
  for key in 0..request.keys { expect moves_to_follow(round, key) >= 1 }
}

// So few beats fit that one more or less changes the speed by a whole level. Two cups for seven
// seconds once fell between the two.
test "a short, easy round with few cups can be made" {
  request = Request { cups: each(2, 3), keys: 1, seconds: each(6..10), difficulty: each(1, 2) }
  expect compose_now(request, 1).round.ticks() == request.seconds * 40
}

test "cups that swing too wide would leave the table" {
  // A swap takes each cup half of the gap away from the line between them.
  expect is_within_leeway(round_of(2, [0], [:swap(0, 1), :handoff(1, 0)], gap: 160.0))
  expect not is_within_leeway(round_of(2, [0], [:swap(0, 1)], gap: 162.0))
}

test "no draft swings too wide, at any intensity that might be tried" (cups: FewCups, seed: Int) {
  var rng = random.new(seed)
  round = draft(Stage(cups), 1, 600, F64(each(-1..=12)), edit rng)
  if round is some(drafted) { expect is_within_leeway(drafted) }
}

test "a key that sits still after a peek is a giveaway" {
  round = round_of(4, [0, 3], [:swap(0, 1), :swap(3, 2), :swap(1, 0), :feint(2, 3)])
  expect has_no_giveaway(round, beats_before_peek: 1)
  expect not has_no_giveaway(round, beats_before_peek: each(2, 3, 4))

  // A handoff may come after the peek, and shows its key again.
  expect not has_no_giveaway(round_of(4, [0], [:swap(0, 1), :swap(1, 0), :handoff(0, 1)]), 1)
}

test "a peek changes an ordinary round only if it would give a key away" (
  cups: FewCups,
  keys: u8,
  seconds: OrdinarySeconds,
  difficulty: Difficulty,
  seed: Int,
) {
  request = Request { cups, keys: 1 + Int(keys) % min(cups, 5), seconds, difficulty }
  usual = compose_now(request, seed)
  expect usual.beats_before_peek is none and not usual.is_substitute

  puzzle = compose_now(Request { ..request, has_peek: true }, seed)
  expect puzzle.beats_before_peek == puzzle.round.halfway()
  for key in 0..request.keys {
    expect moves_to_follow(puzzle.round, key, puzzle.beats_before_peek) >= 1
  }

  halfway = usual.round.halfway()
  counts = List.filled_by(request.keys, key => moves_to_follow(usual.round, key, halfway))
  expect puzzle.is_substitute == counts.has(0)
  if not puzzle.is_substitute { expect Puzzle { ..puzzle, beats_before_peek: none } == usual }
}

test "a round isn't won by looking away after its peek" {
  // Without a peek, this seed's key doesn't move in the second half.
  puzzle = compose_now(Request { cups: 5, keys: 1, seconds: 15, difficulty: 2, has_peek: true }, 1)
  expect puzzle.is_substitute and moves_to_follow(puzzle.round, 0, puzzle.beats_before_peek) >= 1
}

test "an ordinary request with a peek is met, even if that takes over 200 drafts" {
  request = Request { cups: 9, keys: 5, seconds: 10, difficulty: 1, has_peek: true }
  puzzle = compose_now(request, each(221, 656, 862, 1191))
  for key in 0..5 {
    expect moves_to_follow(puzzle.round, key, puzzle.beats_before_peek) >= 1
  }
}

test "a round with no move after its peek is refused" {
  request = Request { cups: 2, keys: 1, seconds: 1, difficulty: 4 }
  expect compose_now(request, 1).round.beats.size == 1
  expect compose_now(Request { ..request, has_peek: true }, 1) fails :too_short
}
