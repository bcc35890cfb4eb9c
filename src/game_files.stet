// Draws a game's pictures, and puts them in place of the game that's in a folder.
import io
import ./card { card_svg }
import ./composer { Puzzle }
import ./game { Position, most_rounds, puzzle_name, xray_name }
import ./pictures { game_puzzle_svg, game_xray_svg }
import ./protection { check_not_protected }

const card_name: Literal = "card.svg"

// Every name that a game of any size may have.
const all_names: List<Literal> = [card_name]
  + List.filled_by(most_rounds, n => puzzle_name(n + 1))
  + List.filled_by(most_rounds, n => xray_name(n + 1))

pub data Picture { name: Literal, svg: Text }

pub fn draw_game(puzzles: [Puzzle], key_count: Int) -> List<Picture> {
  var drawn: List<Picture> = [Picture { name: card_name, svg: card_svg(puzzles.size, key_count) }]
  for n, puzzle in puzzles {
    position = Position { round: n + 1, rounds: puzzles.size }
    drawn.push(Picture { name: puzzle_name(n + 1), svg: game_puzzle_svg(puzzle, position) })
    drawn.push(Picture { name: xray_name(n + 1), svg: game_xray_svg(puzzle, position) })
  }

  drawn
}

// Check warns that it can't trace a stored Literal, but each is a plain name within the folder.
fn file(folder: Path, name: Literal) -> Path { "{folder}/{name}" }

// Where a picture is written, before it takes its name.
fn draft(folder: Path, name: Literal) -> Path { "{folder}/.{name}.draft" }

// If any picture can't be written, the folder keeps the game that it had. However this is
// interrupted, it never leaves pictures of two games. It waits for another run until `deadline`.
pub fn save_game(folder: Path, drawn: [Picture], deadline: MonotonicTime) {
  require every picture in drawn { all_names.has(picture.name) }

  io.make_folders(folder)
  _lock = io.lock("{folder}/", wait: max(deadline - Clock.monotonic(), 0s))
  for name in all_names { check_can_be_removed(file(folder, name)) }
  remove_drafts(folder)  // A run that was killed may have left them.
  {
    for picture in drawn {
      io.stage(file(folder, picture.name), picture.svg, at: draft(folder, picture.name))
    }

    // Without this sync, a power cut could bring an old picture back beside a new one.
    for name in all_names { io.remove(file(folder, name), durable: false) }
    io.sync(folder)

    for picture in drawn {
      io.rename(draft(folder, picture.name), file(folder, picture.name), durable: false)
    }

    io.sync(folder)
  } catch e {
    remove_drafts(folder) catch _ {}  // The first failure is the one to report.
    fail e
  }
}

// Finds what would otherwise stop the old game's removal halfway.
fn check_can_be_removed(path: Path) {
  if io.stat_no_follow(path)?.kind == :folder { fail io.error(path, :is_folder) }
  check_not_protected(path)
}

fn remove_drafts(folder: Path) {
  for name in all_names { io.remove(draft(folder, name), durable: false) }
}
