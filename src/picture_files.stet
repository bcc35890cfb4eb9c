// The files that make up a lone round or a game.
import ./card { card_svg }
import ./composer { Puzzle }
import ./game { Position, most_rounds, puzzle_name, xray_name }
import ./pictures { game_puzzle_svg, game_xray_svg, puzzle_svg, xray_svg }

pub const lone_puzzle_name: Literal = "puzzle.svg"
pub const lone_xray_name: Literal = "xray.svg"
const card_name: Literal = "card.svg"

pub const round_names: List<Literal> = [lone_puzzle_name, lone_xray_name]

// Every name that a game of any size may have.
pub const game_names: List<Literal> = [card_name]
  + List.filled_by(most_rounds, n => puzzle_name(n + 1))
  + List.filled_by(most_rounds, n => xray_name(n + 1))

pub data Picture { name: Literal, svg: Text }

pub fn draw_round(puzzle: Puzzle, pause_seconds: Int) -> List<Picture> {
  [
    Picture { name: lone_puzzle_name, svg: puzzle_svg(puzzle, pause_seconds) },
    Picture { name: lone_xray_name, svg: xray_svg(puzzle) },
  ]
}

spec fn is_at(puzzles: [Puzzle], position: Position, puzzle: Puzzle) -> Bool {
  position.rounds == puzzles.size and identical(puzzle, puzzles[position.round - 1])
}

pub fn draw_game(puzzles: [Puzzle], key_count: Int) -> List<Picture> {
  // Each round is drawn unchanged, and is told its own number.
  claim before game_puzzle_svg(puzzle, position) { is_at(puzzles, position, puzzle) }
  claim before game_xray_svg(puzzle, position) { is_at(puzzles, position, puzzle) }

  var drawn: List<Picture> = [Picture { name: card_name, svg: card_svg(puzzles.size, key_count) }]
  for n, puzzle in puzzles {
    position = Position { round: n + 1, rounds: puzzles.size }
    drawn.push(Picture { name: puzzle_name(n + 1), svg: game_puzzle_svg(puzzle, position) })
    drawn.push(Picture { name: xray_name(n + 1), svg: game_xray_svg(puzzle, position) })
  }

  drawn
}
