import ./helpers { round_of }
import ./moves { Move }
import ./svg { Cue, after_opening }

fn puzzle_of(start: [Int], moves: [Move], beats_before_peek: Int? = none) -> Puzzle {
  score = Score { speed: 2.0, clearance: 0.46 }
  Puzzle { round: round_of(5, start, moves), score, seed: 7, beats_before_peek }
}

// Leaves out the keys' drawings and the line that announces the answer.
fn without_keys(picture: Str) -> List<Text> {
  lines = picture.lines().map(line => "{line}")
  lines.filter(line => not line.contains("class='key'") and not line.contains("under cup"))
}

test "where the key is changes nothing else in the puzzle" {
  moves: List<Move> = [:swap(0, 1), :turn(1, 2, 4), :feint(3, 4)]
  beats_before_peek: Int? = each(none, 2)
  first = puzzle_svg(puzzle_of([0], moves, beats_before_peek), 10)
  other = puzzle_svg(puzzle_of([each(1..5)], moves, beats_before_peek), 10)
  expect first != other
  expect without_keys(first) == without_keys(other)
}

test "only the X-ray has the seed" (seed: Int) {
  usual = puzzle_of([0], [:swap(0, 1)])
  puzzle = Puzzle { ..usual, seed }
  expect puzzle_svg(puzzle, 10) == puzzle_svg(usual, 10)
  expect puzzle_svg(puzzle, 10).contains(art.footnote("Follow the Hidden Key · difficulty 1.0"))
  expect xray_svg(puzzle).contains(art.footnote("X-ray replay · difficulty 1.0 · seed {seed}"))
}

test "the puzzle asks when the shuffle ends, and answers after the pause" {
  // The shuffle runs from 4.1 to 6.1 seconds, and the cups take half a second to rise.
  picture = puzzle_svg(puzzle_of([0], [:swap(0, 1), :swap(1, 2)]), 7)
  expect picture.contains(
    shown_for(after_opening(6100), 7000, art.headline("Which cup hides the key?"))
  )
  expect picture.contains(shown_from(after_opening(13_600), art.headline("The key is under cup 3")))
}

test "a key is drawn at the start, at the end and when it's handed off" {
  picture = puzzle_svg(puzzle_of([0, 4], [:swap(0, 1), :handoff(4, 2), :swap(2, 1)]), 10)
  expect picture.count(art.key(0)) == 2
  expect picture.count(art.key(1)) == 3
  expect picture.contains("Follow the gold key A and the blue key B")
  expect picture.contains("A: cup 3 · B: cup 2")
}

test "the X-ray's cups move just as the puzzle's do" {
  puzzle = puzzle_of([0, 4], [:swap(0, 1), :handoff(4, 2), :turn(1, 2, 4)], each(none, 2))
  in_puzzle =
    puzzle_svg(puzzle, 10).lines().filter(line => line.contains("fill='remove'")).join("\n")
  in_xray = xray_svg(puzzle).lines().filter(line => line.contains("fill='remove'")).join("\n")
  expect in_puzzle.lines().size == 7 and in_xray == in_puzzle
}

test "the X-ray names each move that involves a key" {
  picture = xray_svg(puzzle_of([0], [:swap(0, 1), :swap(2, 4), :feint(1, 3)]))
  expect picture.contains(shown_for(after_opening(4100), 1000, art.headline("swap 1 and 2")))
  expect picture.contains(shown_for(after_opening(5100), 1000, art.headline("only decoys move")))
  expect picture.contains(shown_for(after_opening(6100), 1000, art.headline("feint 2 and 4")))
  expect picture.contains(shown_from(after_opening(7100), art.headline("The key is under cup 2")))
}

test "the headlines count what there's no room to name" {
  round = round_of(6, [0, 1, 2, 3, 4, 5], [:swap(0, 1)])
  expect the_keys(round) == "all 6 keys" and answer(round) == "Here they are!"
  expect answer(round_of(6, [0, 1, 2, 3, 5], [:swap(0, 1)]))
    == "A: cup 2 · B: cup 1 · C: cup 3 · D: cup 4 · E: cup 6"
}

test "each key adds half a second to the time that they're shown for" {
  (start, shown_ms) = each(([0][..], 3000), ([0, 1][..], 3500), ([0, 1, 2, 3, 4][..], 5000))
  expect Schedule(puzzle_of(start, []), :timed(1000)).first_look.lower == after_opening(shown_ms)
}

test "the X-ray draws a key's trail while it moves" {
  puzzle = puzzle_of([4, 0], [:swap(0, 1), :handoff(1, 2)])
  picture = xray_svg(puzzle)
  expect picture.count("<polyline") == 2
  expect picture.contains(
    shown_for(after_opening(4600), 1000, art.trail(1, puzzle.round.beats[0].tracks[0]))
  )
  expect picture.contains(
    shown_for(after_opening(5600), 1000, art.trail(1, puzzle.round.beats[1].slide))
  )
}

test "the countdown runs for just the pause" {
  picture = puzzle_svg(puzzle_of([0], [:swap(0, 1), :swap(1, 2)]), 7)
  expect picture.contains("values='480;0' begin='6100ms' dur='7000ms'")
}

const second_of_five = Position { round: 2, rounds: 5 }

// The lines that draw the table, with everything that moves on it.
fn table_of(picture: Str) -> Text {
  rest = picture.cut_text("</defs>").1 else panic("it has definitions")
  from_table = rest.cut_text("<g transform=").1 else panic("it has a table")
  from_table.cut_text("<text x='640'").0
}

test "a game's puzzle is a lone one whose times count from the clicks" {
  // The shuffle ends at 7.6 seconds, so a lone puzzle lifts its cups at 9.6.
  puzzle = puzzle_of([0, 4], [:swap(0, 1), :handoff(4, 2), :turn(1, 2, 4)])
  in_game = table_of(game_puzzle_svg(puzzle, second_of_five))
  expect in_game.count("begin='start.begin+") + 2 == in_game.count("begin='")
  expect in_game.replace("start.begin+", "").replace("reveal.begin+0ms", "9600ms")
    == table_of(puzzle_svg(puzzle, 2))
}

test "a game's question has no countdown, and its answer waits for the click" {
  picture = game_puzzle_svg(puzzle_of([0], [:swap(0, 1), :swap(1, 2)]), second_of_five)
  (asked, revealed) = (Time { cue: :start, ms: 6100 }, Time { cue: :reveal, ms: 0 })
  expect picture.contains(shown_between(asked, revealed, art.headline("Which cup hides the key?")))
  expect picture.contains(shown_from(revealed.plus(500), art.headline("The key is under cup 3")))
  expect not picture.contains("<animate ")
}

test "a game's replay is a lone round's" {
  puzzle = puzzle_of([0, 4], [:swap(0, 1), :handoff(4, 2), :turn(1, 2, 4)], each(none, 2))
  expect table_of(game_xray_svg(puzzle, second_of_five)) == table_of(xray_svg(puzzle))
}

test "a game's pictures say which round they are, and lead to the next" {
  puzzle = puzzle_of([0], [:swap(0, 1)])
  position = Position { round: each(1..=3), rounds: 3 }
  (picture, xray) = (game_puzzle_svg(puzzle, position), game_xray_svg(puzzle, position))
  expect picture.contains("<a href='round-{position.round}-xray.svg'>")

  is_last = position.round == 3
  for either in [picture, xray] {
    expect either.contains(">Round {position.round} of 3<")
    expect either.contains("<a href='round-{position.round + 1}.svg'>") == not is_last
    expect either.contains(">Next round<") == not is_last
    expect either.contains(">That's the game!<") == is_last
  }
}

test "neither of a game's pictures has the seed" (seed: Int) {
  usual = puzzle_of([0], [:swap(0, 1)])
  puzzle = Puzzle { ..usual, seed }
  expect game_puzzle_svg(puzzle, second_of_five) == game_puzzle_svg(usual, second_of_five)
  expect game_xray_svg(puzzle, second_of_five) == game_xray_svg(usual, second_of_five)
}

// The first two moves run from 4.6 to 6.6 seconds. The cups rise until 7.1, stay up until 10.6,
// are down at 11.1, and rest until 11.7. The last move ends at 12.7.
fn with_peek() -> Puzzle {
  puzzle_of([0, 4], [:swap(0, 1), :handoff(4, 2), :turn(1, 2, 4)], beats_before_peek: 2)
}

test "a peek lifts the cups for as long as at the start, in every picture" {
  (picture, cue) = each(
    (puzzle_svg(with_peek(), 7), Cue.opening),
    (xray_svg(with_peek()), Cue.opening),
    (game_puzzle_svg(with_peek(), second_of_five), Cue.start),
    (game_xray_svg(with_peek(), second_of_five), Cue.opening),
  )

  rise = Time { cue, ms: 6600 }
  expect picture.contains(follow(straight_track(lowered, raised, 20), rise, :stay))
  expect picture.contains(follow(straight_track(raised, lowered, 20), rise.plus(4000), :stay))
  expect picture.contains(shown_between(rise, rise.plus(4500), art.headline("Take a peek!")))
  expect picture.contains(follow(with_peek().round.beats[2].tracks[1], rise.plus(5100), :go_back))
}

test "a peek shows each key where it now is" {
  both = keys_at(with_peek().round.stage, [1, 2])
  expect puzzle_svg(with_peek(), 7)
    .contains(shown_between(after_opening(6600), after_opening(11_100), both))
}

test "after a peek the opening headline is back, and the pause is as long as ever" {
  (covered, resumed, asked) = (after_opening(11_100), after_opening(11_700), after_opening(12_700))
  picture = puzzle_svg(with_peek(), 7)
  opening = art.headline("Follow the gold key A and the blue key B")
  expect picture.contains(shown_until(after_opening(6600), opening))
  expect picture.contains(shown_between(covered, asked, opening))
  expect picture.contains(shown_for(asked, 7000, art.headline("Which cup hides each key?")))

  xray = xray_svg(with_peek())
  expect xray.contains(shown_between(covered, resumed, art.headline("X-ray replay")))
  expect xray.contains(shown_for(resumed, 1000, art.headline("turn 2 to 3 to 5")))
}

test "a picture has no peek unless its puzzle does" {
  puzzle = Puzzle { ..with_peek(), beats_before_peek: none }
  expect not puzzle_svg(puzzle, 7).contains("peek") and not xray_svg(puzzle).contains("peek")
}
