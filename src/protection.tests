import system { FakeDisk }
import server/scenarios { CommandResult, read_file, run_command, write_file }
import ./deadline { deadline_from_now }
import ./helpers { all_files, drawing, files_of_game, picture_of }
import ./main { with_tool }

test "the first line may be of any length, and needn't be text"
    with Fs, Disk, FileInfo, FileControl = FakeDisk.new() {
  length = each(0, 4096, 65_536, 1 << 20) + each(0, 1, 4080, 4095, 65_520, 65_535)
  first_line = List.filled(length, u8(0xff))
  io.save("card.svg", concat([first_line, "\n<title>Follow the Hidden Key"]))
  check_not_protected("card.svg", deadline_from_now())

  io.save("card.svg", concat([first_line, each("", "\n", "<title>Follow the Hidden Key")]))
  expect check_not_protected("card.svg", deadline_from_now()) fails NotOurs { path: "card.svg" }
}

test "a file that can't be read isn't taken for a picture"
    with Fs, Disk, FileInfo, FileControl = FakeDisk.new() {
  io.save("card.svg", "\n<title>Follow the Hidden Key")
  Fs.denied = ["card.svg"]
  expect check_not_protected("card.svg", deadline_from_now()) fails io.Error { reason: :denied, .. }
}

test "once time is up, a picture is still known, but a long first line isn't read to its end"
    with Fs, Disk, FileInfo, FileControl = FakeDisk.new() {
  deadline = Clock.monotonic() - 1s
  io.save("card.svg", picture_of("old"))
  check_not_protected("card.svg", deadline)

  io.save("card.svg", " ".repeat(1 << 20) + picture_of("old"))
  expect check_not_protected("card.svg", deadline) fails NotOurs { .. }
}

test "the host's drawing is neither replaced nor removed" with scenarios {
  (arguments, path) = each(
    ("--rounds 2 --seed 1", "card.svg"),
    ("--rounds 2 --seed 1 --out party", "party/round-5.svg"),
    ("--seed 1", "xray.svg"),
  )

  with_tool(() => {
    write_file(path, drawing)
    before = all_files()
    result = run_command(arguments)
    expect result.exit_code == 3 and result.stdout == "" and result.stderr.contains(path)
    expect read_file(path) == drawing and all_files() == before
  })
}

test "a game replaces or removes edited pictures, and keeps a file of another name" with scenarios {
  edited = """
    <svg xmlns='http://www.w3.org/2000/svg'>
    <title>Follow the Hidden Key, edited by me</title>
    </svg>

    """

  with_tool(() => {
    write_file("party/card.svg", edited)
    write_file("party/round-5.svg", edited)
    write_file("party/round-13.svg", "mine\n")
    expect run_command("--rounds 2 --seed 9223372036853775807 --out party") == CommandResult {
      stdout: """
        Game of 2 rounds: 5 cups, 1 key, 15 seconds each, seed 9223372036853775807
        Round 1: difficulty 5.0, 17 moves
        Round 2: difficulty 4.9, 18 moves

        """,
    }

    expect (read_file("party/card.svg") else "").contains("One point for each key you find")
    expect read_file("party/round-5.svg") is none and read_file("party/round-13.svg") == "mine\n"
  })
}

table Contents | is_a_picture: Bool | text: Str {
  picture      | true               | "<svg>\n<title>Follow the Hidden Key</title>\n</svg>\n"
  edited       | true               | "<!-- mine -->\r\n<title>Follow the Hidden Key for Ann\r\n"
  just_a_title | true               | "\n<title>Follow the Hidden Key"
  other_title  | false              | "<svg>\n<title>Mine</title>\nFollow the Hidden Key\n"
  empty        | false              | ""
  first_line   | false              | "<title>Follow the Hidden Key</title>\n"
  third_line   | false              | "<?xml?>\n<svg>\n<title>Follow the Hidden Key</title>\n"
  indented     | false              | "<svg>\n <title>Follow the Hidden Key</title>\n"
  lower_case   | false              | "<svg>\n<title>Follow the hidden key</title>\n"
  cut_short    | false              | "<svg>\n<title>Follow the Hidden Ke"
}

const round_names: List<Text> = ["puzzle.svg", "xray.svg"]
const game_names = files_of_game(12)
const file_names = round_names + game_names + ["round-13.svg", "round-01.svg", "guests.txt"]

type NameIndex = Int where 0 <= it < 30

// Whatever is in the folder, the host keeps her files, and only one that's in the way stops a run.
fn expect_her_files_are_kept(is_game: Bool, files: [(NameIndex, Contents)]) {
  var hers = Map.of(files, ((n, contents)) => (file_names[n], contents))
  with_tool(() => {
    for name, contents in hers { write_file("party/{name}", contents.text) }
    write_file("party/.puzzle.svg.draft", "a refusal leaves even this")
    write_file("party/.card.svg.draft", "and this")
    before = all_files()
    result = run_command("-c 3 -l 6 -s 1 --out party" + if is_game { " --rounds 2" } else { "" })

    hers.retain((_, contents) => not contents.is_a_picture)
    for name, contents in hers { expect read_file("party/{name}") == contents.text }

    in_the_way = (if is_game { game_names } else { round_names }).filter(name => hers.has(name))
    if in_the_way.is_empty() {
      expect result.exit_code == 0
    } else {
      expect result.exit_code == 3 and result.stdout == "" and all_files() == before
      expect in_the_way.any(name => result.stderr.contains("party/{name}"))
    }
  })
}

test "the host's files are kept, whatever their name" with scenarios {
  expect_her_files_are_kept(each(false, true), [(each(0..30), :other_title)])
}

test "a file's second line says whose it is" with scenarios {
  contents = each(Contents.all)
  expect_her_files_are_kept(each(false, true), [(0, contents), (2, contents)])
}

test "the host's files are kept in any folder" (is_game: Bool, files: [(NameIndex, Contents)])
    with scenarios {
  expect_her_files_are_kept(is_game, files)
}

test "every picture that the program saves is one that it may replace" with scenarios {
  arguments = each("-s 1", "-s 1 --rounds 2") + each("", " --peek")
  with_tool(() => {
    expect run_command(arguments).exit_code == 0 and run_command(arguments).exit_code == 0
  })
}
