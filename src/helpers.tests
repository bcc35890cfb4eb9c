// Builds rounds by hand.
import ./beat { Beat }
import ./motion { Style }
import ./moves { Move }
import ./round { Round }
import ./stage { Stage }

// A round with one move in each beat.
pub fn round_of(
  cups: Int,
  start: [Int],
  moves: [Move],
  ticks: Int = 40,
  gap: F64 = 150.0,
) -> Round {
  var round = Round(Stage(cups), start)
  for move in moves {
    var beat = Beat(round.stage, ticks)
    expect beat.add(move, Style { gap, is_clockwise: true })
    round.add(beat)
  }

  round
}
