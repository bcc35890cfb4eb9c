// Puts a round's or a game's pictures in place of those that are in a folder.
//
// Both are saved by the same steps, in `save`. They differ only in their names, in
// `check_can_be_removed`, and in the order of `replace_round` and `replace_game`.
import io
import ./picture_files { Picture, game_names, lone_puzzle_name, lone_xray_name, round_names }
import ./protection { check_not_protected }

pub type Kind = round | game

// The only names that a save of this kind may replace or remove.
fn Kind.names(self) -> [Literal] {
  match self {
    :round => round_names
    :game => game_names
  }
}

// Check warns that it can't trace a stored Literal, but each is a plain name within the folder.
fn file(folder: Path, name: Literal) -> Path { "{folder}/{name}" }

// Where a picture is written, before it takes its name.
fn draft(folder: Path, name: Literal) -> Path { "{folder}/.{name}.draft" }

spec fn is_draft(path: Path, folder: Path, kind: Kind) -> Bool {
  any name in kind.names() { path == draft(folder, name) }
}

spec fn are_all_checked(folder: Path, kind: Kind) -> Bool {
  every name in kind.names() { check_not_protected(file(folder, name), _) returned _ }
}

spec fn are_all_written(folder: Path, drawn: [Picture]) -> Bool {
  every picture in drawn { io.stage(file(folder, picture.name), _, _, true) returned _ }
}

// If any picture can't be written, the folder keeps what it had. However this is interrupted, it
// never leaves old pictures beside new ones. It waits for another run until `deadline`.
pub fn save(folder: Path, kind: Kind, drawn: [Picture], deadline: MonotonicTime) {
  require match kind {
    :round =>
      drawn is [puzzle, xray] and puzzle.name == lone_puzzle_name and xray.name == lone_xray_name
    :game => every picture in drawn { game_names.has(picture.name) }
  }

  claim never uses files except [
    files.read,
    io.make_folders,
    io.lock,
    io.open_to_write,
    io.stage,
    io.remove,
    io.rename,
    io.sync,
  ]

  claim before io.open_to_write(_, creates, _) { not creates }
  claim before io.stage(path, contents, at, _) {
    any picture in drawn {
      path == file(folder, picture.name)
        and contents == picture.svg.bytes
        and at == draft(folder, picture.name)
    }
  }

  // Every name is checked before anything is changed, and a refusal comes before any change.
  claim before io.remove(_, _) { are_all_checked(folder, kind) }
  claim before io.stage(_, _, _, _) { are_all_checked(folder, kind) }
  claim before io.rename(_, to, _) { check_not_protected(to, _) returned _ }
  claim before check_not_protected(_, _) { not io.remove called and not io.stage called }

  // No old picture is lost until all of the new ones have been written, and nothing else is.
  claim before io.remove(path, _) {
    is_draft(path, folder, kind)
      or ((any name in kind.names() { path == file(folder, name) })
        and are_all_written(folder, drawn)
        and not io.rename called)
  }

  // A round's old X-ray is gone before its puzzle changes, and the new one comes only after that.
  claim before io.remove(path, is_durable) {
    if kind is :round {
      is_draft(path, folder, kind) or (path == file(folder, lone_xray_name) and is_durable)
    }
  }

  claim before io.rename(_, to, is_durable) {
    if kind is :round {
      is_durable
        and if io.rename called {
          io.rename returned _ and to == file(folder, lone_xray_name)
        } else {
          io.remove(file(folder, lone_xray_name), _) returned _
            and to == file(folder, lone_puzzle_name)
        }
    }
  }

  // All of an old game is gone, for good, before any of the new one appears.
  claim before io.sync(_) {
    kind is :game and every name in game_names { io.remove(file(folder, name), _) returned _ }
  }

  claim before io.rename(_, _, _) {
    if kind is :game { io.sync(folder) returned _ }
  }

  // Each draft takes its own picture's name, and none is left out.
  claim before io.rename(from, to, _) {
    any picture in drawn {
      from == draft(folder, picture.name) and to == file(folder, picture.name)
    }
  }

  claim if succeeds {
    every picture in drawn { io.rename(_, file(folder, picture.name), _) returned _ }
  }

  io.make_folders(folder)
  _lock = io.lock("{folder}/", wait: max(deadline - Clock.monotonic(), 0s))
  for name in kind.names() {
    if kind is :game { check_can_be_removed(file(folder, name)) }
    check_not_protected(file(folder, name), deadline)
  }

  remove_drafts(folder, kind)  // A run that was killed may have left them.
  {
    for n, picture in drawn {
      invariant are_all_written(folder, drawn[..n])

      io.stage(file(folder, picture.name), picture.svg, at: draft(folder, picture.name))
    }

    match kind {
      :round => replace_round(folder)
      :game => replace_game(folder, drawn)
    }
  } catch e {
    remove_drafts(folder, kind) catch _ {}  // The first failure is the one to report.
    fail e
  }
}

// `io.stage` refuses a folder, which is enough for a round, since it writes both of its names. But
// a game also removes names that it doesn't write, and a folder would stop that halfway.
fn check_can_be_removed(path: Path) {
  if io.stat_no_follow(path)?.kind == :folder { fail io.error(path, :is_folder) }
}

// A puzzle can be played without its X-ray, so it's replaced in one step and is never missing.
fn replace_round(folder: Path) {
  io.remove(file(folder, lone_xray_name))
  io.rename(draft(folder, lone_puzzle_name), file(folder, lone_puzzle_name))
  io.rename(draft(folder, lone_xray_name), file(folder, lone_xray_name))
}

// A game's pictures lead to each other, so all of the old ones go first. There may be 25, so the
// folder is synced once after each half, and not for each file.
fn replace_game(folder: Path, drawn: [Picture]) {
  for name in game_names { io.remove(file(folder, name), durable: false) }
  io.sync(folder)  // Without this, a power cut could bring an old picture back beside a new one.

  for picture in drawn {
    io.rename(draft(folder, picture.name), file(folder, picture.name), durable: false)
  }

  io.sync(folder)
}

fn remove_drafts(folder: Path, kind: Kind) {
  for name in kind.names() { io.remove(draft(folder, name), durable: false) }
}
