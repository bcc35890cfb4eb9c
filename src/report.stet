// What the command tells the host.
import ./composer { Puzzle }
import ./keys
import ./motion { ticks_per_second }
import ./round { Round }
import ./score { level_text }

// This gives nothing away, so that the host can play too.
pub fn summary(puzzle: Puzzle) -> Text {
  round = puzzle.round
  score = puzzle.score
  """
    {cups_and_keys(round)}, {move_count(round)} in {length(round)}, seed {puzzle.seed}
    Difficulty {level_text(score.level())}
      speed {level_text(score.speed_level())}: a key's cup covers {score.speed.to_fixed(1)} cup sizes a second
      closeness {level_text(score.closeness_level())}: decoys pass {score.clearance.to_fixed(2)} of a cup size from it

    """
}

// The rounds are all of one size, and the game's seed is the first one's.
pub fn game_summary(puzzles: [Puzzle]) -> Text {
  require not puzzles.is_empty()

  first = puzzles[0]
  rounds = puzzles.size.with_noun("round", "rounds")
  size = "{cups_and_keys(first.round)}, {length(first.round)} each"
  var text = "Game of {rounds}: {size}, seed {first.seed}\n"
  for n, puzzle in puzzles {
    level = level_text(puzzle.score.level())
    text.add("Round {n + 1}: difficulty {level}, {move_count(puzzle.round)}\n")
  }

  text
}

fn cups_and_keys(round: Round) -> Text {
  "{round.stage.cups()} cups, {round.start().size.with_noun("key", "keys")}"
}

fn move_count(round: Round) -> Text {
  round.beats.sum(beat => beat.moves.size).with_noun("move", "moves")
}

fn length(round: Round) -> Text {
  (round.ticks() / ticks_per_second).with_noun("second", "seconds")
}

pub fn game_answer_sheets(puzzles: [Puzzle]) -> Text {
  var sheets = ""
  for n, puzzle in puzzles {
    sheets.add("\nRound {n + 1}\n{answer_sheet(puzzle.round, puzzle.beats_before_peek)}")
  }

  sheets
}

// Where the keys start, every move with its time, and where the keys end.
pub fn answer_sheet(round: Round, beats_before_peek: Int?) -> Text {
  var sheet = "", now = 0
  for key, place in round.start() {
    sheet.add("The {keys.name(key)} starts under cup {place + 1}.\n")
  }

  for n, beat in round.beats {
    time = (F64(now) / F64(ticks_per_second)).to_fixed(1).pad_start(6)
    if beats_before_peek == n { sheet.add("{time} s  peek\n") }
    moves = beat.moves.map(move => move.description()).join(", ")
    sheet.add("{time} s  {moves}\n")
    now += beat.ticks
  }

  for key, place in round.answer() {
    sheet.add("The {keys.name(key)} ends under cup {place + 1}.\n")
  }

  sheet
}
