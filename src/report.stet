// What the command tells the host.
import ./composer { Puzzle }
import ./keys
import ./motion { ticks_per_second }
import ./round { Round }
import ./score { level_text }

// This gives nothing away, so that the host can play too.
pub fn summary(puzzle: Puzzle) -> Text {
  round = puzzle.round
  score = puzzle.score
  key_count = round.start().size.with_noun("key", "keys")
  move_count = round.beats.sum(beat => beat.moves.size).with_noun("move", "moves")
  seconds = (round.ticks() / ticks_per_second).with_noun("second", "seconds")
  """
    {round.stage.cups()} cups, {key_count}, {move_count} in {seconds}, seed {puzzle.seed}
    Difficulty {level_text(score.level())}
      speed {level_text(score.speed_level())}: a key's cup covers {score.speed.to_fixed(1)} cup sizes a second
      closeness {level_text(score.closeness_level())}: decoys pass {score.clearance.to_fixed(2)} of a cup size from it

    """
}

// Where the keys start, every move with its time, and where the keys end.
pub fn answer_sheet(round: Round) -> Text {
  var sheet = "", now = 0
  for key, place in round.start() {
    sheet.add("The {keys.name(key)} starts under cup {place + 1}.\n")
  }

  for beat in round.beats {
    time = (F64(now) / F64(ticks_per_second)).to_fixed(1).pad_start(6)
    moves = beat.moves.map(move => move.description()).join(", ")
    sheet.add("{time} s  {moves}\n")
    now += beat.ticks
  }

  for key, place in round.answer() {
    sheet.add("The {keys.name(key)} ends under cup {place + 1}.\n")
  }

  sheet
}
