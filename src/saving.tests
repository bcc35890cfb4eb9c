// These call `save` on a fake disk. Those in saving_runs.tests run the whole command.
import file_details
import system { FakeDisk }
import ./deadline { deadline_from_now }
import ./helpers { Occupant, everything_in, files_of_game, mark_of, mode_of, occupy, picture_of }

with Fs, Disk, FileInfo, FileControl = FakeDisk.new()

// Saves a lone round whose pictures have just these marks.
fn save_round(folder: Path, puzzle_mark: Str, xray_mark: Str) {
  drawn = [
    Picture { name: "puzzle.svg", svg: picture_of(puzzle_mark) },
    Picture { name: "xray.svg", svg: picture_of(xray_mark) },
  ]

  save(folder, :round, drawn, deadline_from_now())
}

fn saved_text(file: Path) -> Text {
  mark_of(io.read_text(file)) catch io.Error { reason: :missing, .. } { "none" }
}

test "a power cut never leaves a puzzle beside another round's X-ray" {
  save_round("party", "old puzzle", "old X-ray")

  changes = each(0..=30)
  Disk.power_loss_after = changes
  var is_saved = true
  save_round("party", "new puzzle", "new X-ray") catch _ { is_saved = false }
  Disk.restart(each(0..10))

  if changes == 0 { expect not is_saved }
  if changes == 30 { expect is_saved }
  match (saved_text("party/puzzle.svg"), saved_text("party/xray.svg")) {
    ("new puzzle", "new X-ray") => {}
    (puzzle, xray) => {
      expect not is_saved
      expect (puzzle, xray) is ("old puzzle", "old X-ray" | "none") | ("new puzzle", "none")
    }
  }

  // The next run isn't put off by what was left, and clears it away.
  save_round("party", "next puzzle", "next X-ray")
  expect io.list_names("party") == ["puzzle.svg", "xray.svg"]
}

test "a full disk leaves the earlier round's X-ray" {
  save_round("party", "old puzzle", "old X-ray")
  Fs.free_bytes = 0
  expect save_round("party", "a longer puzzle", "new X-ray") fails io.Error { reason: :full, .. }
  expect saved_text("party/xray.svg") == "old X-ray"
}

test "an X-ray that guests can't read stays that way" {
  save_round("party", "old puzzle", "old X-ray")
  file_details.chmod("party/xray.svg", 0o600)
  save_round("party", "new puzzle", "new X-ray")
  expect mode_of("party/xray.svg") == 0o600
}

test "saving over links doesn't mix two rounds in the folder that they lead to" {
  save_round("party", "old puzzle", "old X-ray")
  file_details.make_symlink("party/puzzle.svg", at: "puzzle.svg")
  file_details.make_symlink("party/xray.svg", at: "xray.svg")
  save_round(".", "new puzzle", "new X-ray")
  pair = (saved_text("party/puzzle.svg"), saved_text("party/xray.svg"))
  expect pair is ("old puzzle", "old X-ray") | ("new puzzle", "new X-ray")
}

test "a save changes just the two pictures' contents, or is refused and changes nothing" {
  (at_puzzle, at_xray) = (each(Occupant.all), each(Occupant.all))
  occupy("puzzle.svg", at_puzzle)
  occupy("xray.svg", at_xray)
  var expected = everything_in(".")

  // There's room for neither picture, for one, or for both.
  (puzzle, xray) = ("p".repeat(10_000), "x".repeat(10_000))
  room = each(0, 15_000, 25_000)
  Fs.free_bytes = room
  var is_saved = true
  save_round(".", puzzle, xray) catch _ { is_saved = false }

  if is_saved {
    expected["puzzle.svg"] = (if at_puzzle is :private { 0o600 } else { 0o644 }, picture_of(puzzle))
    expected["xray.svg"] = (if at_xray is :private { 0o600 } else { 0o644 }, picture_of(xray))
  }

  expect everything_in(".") == expected
  expect is_saved == (at_puzzle.can_be_replaced and at_xray.can_be_replaced and room > 20_000)
}

// Saves a game whose every picture has just `mark`.
fn save_game(mark: Str, rounds: Int) {
  names = game_names.filter(name => files_of_game(rounds).has("{name}"))
  drawn = names.map(name => Picture { name, svg: picture_of(mark) })
  save(".", :game, drawn, deadline_from_now())
}

// The mark in each file of the folder, apart from hidden drafts.
fn marks() -> List<Text> {
  names = io.list_names(".").filter(name => not name.starts_with("."))
  names.map(name => mark_of(io.read_text("./{name}")))
}

test "a new game replaces the whole of the old one" {
  (before, after) = (each(1, 3, 12), each(1, 3, 12))
  save_game("old", before)
  save_game("new", after)
  expect io.list_names(".") == files_of_game(after) and marks().all(mark => mark == "new")
}

test "other files stay" {
  name =
    each("puzzle.svg", "xray.svg", "round-0.svg", "round-13.svg", "round-02.svg", "round-2.png")
  save_game("old", 3)
  io.save("./{name}", "mine")
  save_game("new", 1)
  expect io.read_text("./{name}") == "mine"
}

test "a save changes just the game's files, or is refused and changes nothing" {
  save_game("old", 3)

  // Two of these are to be replaced, and two are only to be removed.
  paths: List<Path> = ["card.svg", "round-2-xray.svg", "round-3.svg", "round-12-xray.svg"]
  (path, occupant) = (paths[each(0..4)], each(Occupant.all))
  io.remove(path)
  occupy(path, occupant)
  var expected = everything_in(".")

  // There's room for none of the five pictures, for all but the last, or for all.
  (picture, room) = ("n".repeat(10_000), each(0, 45_000, 55_000))
  Fs.free_bytes = room
  var is_saved = true
  save_game(picture, 2) catch _ { is_saved = false }

  if is_saved {
    expected.retain((name, _) => not files_of_game(12).has(name))
    for name in files_of_game(2) {
      is_private = occupant is :private and name == "{path}"
      expected[name] = (if is_private { 0o600 } else { 0o644 }, picture_of(picture))
    }
  }

  expect everything_in(".") == expected
  expect is_saved == (occupant.can_be_replaced and room > 50_000)
}

// The folder has one game's pictures at most, and the next run clears away whatever else was left.
fn expect_unmixed(is_saved: Bool, rounds: Int) {
  found = marks()
  expect found.all(mark => mark == "old") or found.all(mark => mark == "new")
  if is_saved { expect found == List<Text>.filled(2 * rounds + 1, "new") }

  save_game("next", 1)
  expect io.list_names(".") == files_of_game(1)
}

test "a power cut or a kill never leaves pictures of two games" {
  (before, after) = each((3, 2), (1, 2))
  save_game("old", before)

  changes = each(0..=60)
  Disk.power_loss_after = changes
  var is_saved = true
  save_game("new", after) catch _ { is_saved = false }
  Disk.restart(each(0..10))

  if changes == 0 { expect not is_saved }
  if changes == 60 { expect is_saved }
  expect_unmixed(is_saved, after)
}

test "a disk error never leaves pictures of two games, even after a power cut" {
  save_game("old", 3)

  changes = each(0..=60)
  Fs.failing_changes = [changes]
  var is_saved = true
  save_game("new", 2) catch _ { is_saved = false }
  Fs.failing_changes = []
  if each(none, some(0), some(1), some(2)) is some(way) { Disk.restart(way) }

  if changes == 0 { expect not is_saved }
  if changes == 60 { expect is_saved }
  expect_unmixed(is_saved, 2)
}

test "a run that never lets go of the folder doesn't hold a game up" {
  save_game("old", 1)
  _lock = io.lock("./")
  start = Clock.monotonic()
  expect save_game("new", 1) fails io.Error { reason: :busy, .. }
  expect 8s <= Clock.monotonic() - start < 9s
  expect marks() == ["old", "old", "old"]
}
