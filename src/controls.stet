// The strip below a game's table, which has the round's number and the host's buttons.
import ./art
import ./game { Position, puzzle_name, xray_name }
import ./svg { Time, after_opening, cue_button, link, shown_from }

// No two buttons share a place, even on different pictures. Otherwise a double click on "Reveal"
// could skip the answer, and one on "Next round" could start the next puzzle.
table Button | words: Str   | left: Int | width: Int {
  start      | "Start"      | 370       | 150
  reveal     | "Reveal"     | 540       | 180
  xray       | "X-ray"      | 740       | 150
  next       | "Next round" | 910       | 344
}

const label_center = 186

fn Button.drawing(self) -> Text { art.button(@words, @left, @width) }

// `asked` is when the shuffle ends, and `lifted` is when the cups are up again.
pub fn for_puzzle(position: Position, asked: Time, lifted: Time) -> Text {
  label(position)
    + cue_button(:start, after_opening(0), Button.start.drawing())
    + cue_button(:reveal, asked, Button.reveal.drawing())
    + shown_from(lifted, link(xray_name(position.round), Button.xray.drawing()))
    + shown_from(lifted, way_on(position))
}

pub fn for_xray(position: Position, lifted: Time) -> Text {
  label(position) + shown_from(lifted, way_on(position))
}

fn label(position: Position) -> Text {
  art.notice("Round {position.round} of {position.rounds}", label_center)
}

fn way_on(position: Position) -> Text {
  if position.round < position.rounds {
    link(puzzle_name(position.round + 1), Button.next.drawing())
  } else {
    art.notice("That's the game!", Button.next.left + Button.next.width / 2)
  }
}

test "no two buttons overlap" {
  n = each(1..Button.all.size)
  expect Button.all[n - 1].left + Button.all[n - 1].width < Button.all[n].left
}
