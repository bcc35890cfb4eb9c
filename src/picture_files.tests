import ./helpers { round_of }
import ./score { Score }

test "each round is drawn under its own names" {
  puzzles = List.filled_by(2, place => Puzzle {
    round: round_of(3, [place], [:swap(0, 1)]),
    score: Score { speed: 2.0, clearance: 0.46 },
    seed: 7,
  })

  (first, second) = (Position { round: 1, rounds: 2 }, Position { round: 2, rounds: 2 })
  expect draw_game(puzzles, 1) == [
    Picture { name: "card.svg", svg: card_svg(2, 1) },
    Picture { name: "round-1.svg", svg: game_puzzle_svg(puzzles[0], first) },
    Picture { name: "round-1-xray.svg", svg: game_xray_svg(puzzles[0], first) },
    Picture { name: "round-2.svg", svg: game_puzzle_svg(puzzles[1], second) },
    Picture { name: "round-2-xray.svg", svg: game_xray_svg(puzzles[1], second) },
  ]
}
