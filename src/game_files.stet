// Draws a game's pictures, and puts them in place of the game that's in a folder.
import io
import ./card { card_svg }
import ./composer { Puzzle }
import ./game { Position, most_rounds, puzzle_name, xray_name }
import ./pictures { game_puzzle_svg, game_xray_svg }
import ./protection { check_not_protected }

const card_name: Literal = "card.svg"

// Every name that a game of any size may have.
const all_names: List<Literal> = [card_name]
  + List.filled_by(most_rounds, n => puzzle_name(n + 1))
  + List.filled_by(most_rounds, n => xray_name(n + 1))

pub data Picture { name: Literal, svg: Text }

spec fn is_at(puzzles: [Puzzle], position: Position, puzzle: Puzzle) -> Bool {
  position.rounds == puzzles.size and identical(puzzle, puzzles[position.round - 1])
}

pub fn draw_game(puzzles: [Puzzle], key_count: Int) -> List<Picture> {
  // Each round is drawn unchanged, and is told its own number.
  claim before game_puzzle_svg(puzzle, position) { is_at(puzzles, position, puzzle) }
  claim before game_xray_svg(puzzle, position) { is_at(puzzles, position, puzzle) }

  var drawn: List<Picture> = [Picture { name: card_name, svg: card_svg(puzzles.size, key_count) }]
  for n, puzzle in puzzles {
    position = Position { round: n + 1, rounds: puzzles.size }
    drawn.push(Picture { name: puzzle_name(n + 1), svg: game_puzzle_svg(puzzle, position) })
    drawn.push(Picture { name: xray_name(n + 1), svg: game_xray_svg(puzzle, position) })
  }

  drawn
}

// Check warns that it can't trace a stored Literal, but each is a plain name within the folder.
fn file(folder: Path, name: Literal) -> Path { "{folder}/{name}" }

// Where a picture is written, before it takes its name.
fn draft(folder: Path, name: Literal) -> Path { "{folder}/.{name}.draft" }

spec fn are_all_checked(folder: Path) -> Bool {
  every name in all_names { check_not_protected(file(folder, name), _) returned _ }
}

// If any picture can't be written, the folder keeps the game that it had. However this is
// interrupted, it never leaves pictures of two games. It waits for another run until `deadline`.
pub fn save_game(folder: Path, drawn: [Picture], deadline: MonotonicTime) {
  require every picture in drawn { all_names.has(picture.name) }
  claim never uses files except [
    files.read,
    io.make_folders,
    io.lock,
    io.open_to_write,
    io.stage,
    io.remove,
    io.rename,
    io.sync,
  ]

  claim before io.open_to_write(_, creates, _) { not creates }
  claim before io.stage(path, contents, at, _) {
    any picture in drawn {
      path == file(folder, picture.name)
        and contents == picture.svg.bytes
        and at == draft(folder, picture.name)
    }
  }

  // Every name is checked before anything is changed.
  claim before io.remove(_, _) { are_all_checked(folder) }
  claim before io.stage(_, _, _, _) { are_all_checked(folder) }

  // Nothing of the old game is lost until all of the new one has been written, and nothing else is.
  claim before io.remove(path, _) {
    (any name in all_names { path == draft(folder, name) })
      or ((any name in all_names { path == file(folder, name) })
        and (every picture in drawn { io.stage(file(folder, picture.name), _, _, true) returned _ })
        and not io.rename called)
  }

  // All of the old game is gone, for good, before any of the new one appears.
  claim before io.sync(_) {
    every name in all_names { io.remove(file(folder, name), _) returned _ }
  }

  claim before io.rename(from, to, _) {
    io.sync(folder) returned _ and any picture in drawn {
      from == draft(folder, picture.name) and to == file(folder, picture.name)
    }
  }

  claim if succeeds {
    every picture in drawn { io.rename(_, file(folder, picture.name), _) returned _ }
  }

  io.make_folders(folder)
  _lock = io.lock("{folder}/", wait: max(deadline - Clock.monotonic(), 0s))
  for name in all_names { check_can_be_removed(file(folder, name), deadline) }
  remove_drafts(folder)  // A run that was killed may have left them.
  {
    for n, picture in drawn {
      invariant every done in drawn[..n] {
        io.stage(file(folder, done.name), _, _, true) returned _
      }

      io.stage(file(folder, picture.name), picture.svg, at: draft(folder, picture.name))
    }

    // Without this sync, a power cut could bring an old picture back beside a new one.
    for name in all_names { io.remove(file(folder, name), durable: false) }
    io.sync(folder)

    for picture in drawn {
      io.rename(draft(folder, picture.name), file(folder, picture.name), durable: false)
    }

    io.sync(folder)
  } catch e {
    remove_drafts(folder) catch _ {}  // The first failure is the one to report.
    fail e
  }
}

// Finds what would otherwise stop the old game's removal halfway.
fn check_can_be_removed(path: Path, deadline: MonotonicTime) {
  if io.stat_no_follow(path)?.kind == :folder { fail io.error(path, :is_folder) }
  check_not_protected(path, deadline)
}

fn remove_drafts(folder: Path) {
  for name in all_names { io.remove(draft(folder, name), durable: false) }
}
