import system { FakeDisk }
import ./composer { deadline_from_now }
import ./helpers { Occupant, everything_in, mark_of, occupy, picture_of, round_of }
import ./score { Score }

with Fs, Disk, FileInfo, FileControl = FakeDisk.new()

test "each round is drawn under its own names" {
  puzzles = List.filled_by(2, place => Puzzle {
    round: round_of(3, [place], [:swap(0, 1)]),
    score: Score { speed: 2.0, clearance: 0.46 },
    seed: 7,
  })

  (first, second) = (Position { round: 1, rounds: 2 }, Position { round: 2, rounds: 2 })
  expect draw_game(puzzles, 1) == [
    Picture { name: "card.svg", svg: card_svg(2, 1) },
    Picture { name: "round-1.svg", svg: game_puzzle_svg(puzzles[0], first) },
    Picture { name: "round-1-xray.svg", svg: game_xray_svg(puzzles[0], first) },
    Picture { name: "round-2.svg", svg: game_puzzle_svg(puzzles[1], second) },
    Picture { name: "round-2-xray.svg", svg: game_xray_svg(puzzles[1], second) },
  ]
}

fn names_for(rounds: Int) -> List<Text> {
  var names: List<Text> = ["card.svg"]
  for round in 1..=rounds { names += ["round-{round}.svg", "round-{round}-xray.svg"] }
  names.sorted()
}

// Saves a game whose every picture has just `mark`.
fn save(mark: Str, rounds: Int) {
  names = all_names.filter(name => names_for(rounds).has("{name}"))
  save_game(".", names.map(name => Picture { name, svg: picture_of(mark) }), deadline_from_now())
}

// The mark in each file of the folder, apart from hidden drafts.
fn marks() -> List<Text> {
  names = io.list_names(".").filter(name => not name.starts_with("."))
  names.map(name => mark_of(io.read_text("./{name}")))
}

test "a new game replaces the whole of the old one" {
  (before, after) = (each(1, 3, 12), each(1, 3, 12))
  save("old", before)
  save("new", after)
  expect io.list_names(".") == names_for(after) and marks().all(mark => mark == "new")
}

test "other files stay" {
  name =
    each("puzzle.svg", "xray.svg", "round-0.svg", "round-13.svg", "round-02.svg", "round-2.png")
  save("old", 3)
  io.save("./{name}", "mine")
  save("new", 1)
  expect io.read_text("./{name}") == "mine"
}

test "a save changes just the game's files, or is refused and changes nothing" {
  save("old", 3)

  // Two of these are to be replaced, and two are only to be removed.
  paths: List<Path> = ["card.svg", "round-2-xray.svg", "round-3.svg", "round-12-xray.svg"]
  (path, occupant) = (paths[each(0..4)], each(Occupant.all))
  io.remove(path)
  occupy(path, occupant)
  var expected = everything_in(".")

  // There's room for none of the five pictures, for all but the last, or for all.
  (picture, room) = ("n".repeat(10_000), each(0, 45_000, 55_000))
  Fs.free_bytes = room
  var is_saved = true
  save(picture, 2) catch _ { is_saved = false }

  if is_saved {
    expected.retain((name, _) => not names_for(12).has(name))
    for name in names_for(2) {
      is_private = occupant is :private and name == "{path}"
      expected[name] = (if is_private { 0o600 } else { 0o644 }, picture_of(picture))
    }
  }

  expect everything_in(".") == expected
  expect is_saved == (occupant.can_be_replaced and room > 50_000)
}

// The folder has one game's pictures at most, and the next run clears away whatever else was left.
fn expect_unmixed(is_saved: Bool, rounds: Int) {
  found = marks()
  expect found.all(mark => mark == "old") or found.all(mark => mark == "new")
  if is_saved { expect found == List<Text>.filled(2 * rounds + 1, "new") }

  save("next", 1)
  expect io.list_names(".") == names_for(1)
}

test "a power cut or a kill never leaves pictures of two games" {
  (before, after) = each((3, 2), (1, 2))
  save("old", before)

  changes = each(0..=60)
  Disk.power_loss_after = changes
  var is_saved = true
  save("new", after) catch _ { is_saved = false }
  Disk.restart(each(0..10))

  if changes == 0 { expect not is_saved }
  if changes == 60 { expect is_saved }
  expect_unmixed(is_saved, after)
}

test "a disk error never leaves pictures of two games, even after a power cut" {
  save("old", 3)

  changes = each(0..=60)
  Fs.failing_changes = [changes]
  var is_saved = true
  save("new", 2) catch _ { is_saved = false }
  Fs.failing_changes = []
  if each(none, some(0), some(1), some(2)) is some(way) { Disk.restart(way) }

  if changes == 0 { expect not is_saved }
  if changes == 60 { expect is_saved }
  expect_unmixed(is_saved, 2)
}

test "a run that never lets go of the folder doesn't hold a game up" {
  save("old", 1)
  _lock = io.lock("./")
  start = Clock.monotonic()
  expect save("new", 1) fails io.Error { reason: :busy, .. }
  expect 8s <= Clock.monotonic() - start < 9s
  expect marks() == ["old", "old", "old"]
}
