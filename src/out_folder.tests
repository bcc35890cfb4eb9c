import server/scenarios { CommandResult, read_file, run_command, write_file }
import ./helpers { all_files, drawing }
import ./main { with_tool }

test "the pictures are saved here, or in the folder that's named" with scenarios {
  with_tool(() => {
    expect run_command("-l 6 -s 1").exit_code == 0
    expect run_command("-l 6 -s 1 --out party/one").exit_code == 0
    expect (read_file("puzzle.svg") else "").starts_with("<svg ")
    expect read_file("party/one/puzzle.svg") == read_file("puzzle.svg")
    expect (read_file("xray.svg") else "").contains("X-ray replay")
    expect read_file("party/one/xray.svg") == read_file("xray.svg")
  })
}

test "a folder that can't be made is reported" with scenarios {
  with_tool(() => {
    write_file("taken", "a file")
    result = run_command("-l 6 --out taken")
    expect result.exit_code == 3 and result.stdout == "" and result.stderr.contains("taken")
  })
}

test "--out party/. saves both pictures in party" with scenarios {
  with_tool(() => {
    write_file("party/guests.txt", "twelve guests\n")
    expect run_command("--seed 1 --out party/.") == CommandResult {
      stdout: """
        5 cups, 1 key, 21 moves in 15 seconds, seed 1
        Difficulty 5.2
          speed 4.6: a key's cup covers 3.5 cup sizes a second
          closeness 5.7: decoys pass 0.26 of a cup size from it

        """,
    }

    expect all_files().keys().sorted() == ["party/guests.txt", "party/puzzle.svg", "party/xray.svg"]
    expect read_file("party/guests.txt") == "twelve guests\n"
  })
}

test "a dot at the end of --out changes nothing, even in a refusal" with scenarios {
  folder = each("party", "new", "new/game", ".", "party/..", "hers", "hers/card.svg")
  (ending, options) = (each("/.", "/./", "//.", "/./."), each("", "--rounds 1"))
  with_tool(() => {
    for path in ["party/guests.txt", "hers/card.svg", "hers/xray.svg"] { write_file(path, drawing) }
    dotted = run_command("-c 3 -l 6 -s 1 {options} --out {folder}{ending}")
    saved = all_files()
    expect run_command("-c 3 -l 6 -s 1 {options} --out {folder}") == dotted
    expect all_files().keys().sorted() == saved.keys().sorted()
  })
}
