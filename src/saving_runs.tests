// These run the whole command in a folder that's failing, blocked or busy.
import io
import server/scenarios {
  CommandResult, check_concurrent, main_host, read_file, run_command, set_disk_fault, start_command,
  write_file,
}
import ./helpers { all_files, files_of_game, picture_of }
import ./main { with_tool }

// The seed whose own folder has a copy of this picture, since a puzzle doesn't say.
fn seed_of(file: Str) -> Text {
  picture = read_file(file) else return "none"
  [seed] = ["1", "2"].filter(each => read_file("{each}/{file}") == picture) else {
    panic("a picture is from just one of the two rounds")
  }

  seed
}

test "a failing disk never leaves a puzzle beside another round's X-ray" with scenarios {
  operations = each(0..16)
  with_tool(() => {
    for seed in 1..=2 {
      expect run_command("-c 3 -l 6 -d 1 -s {seed} -o {seed}").exit_code == 0
    }

    expect run_command("-c 3 -l 6 -d 1 -s 1").exit_code == 0
    set_disk_fault(:error_after(operations), optional: true)
    result = run_command("-c 3 -l 6 -d 1 -s 2")
    set_disk_fault(:ok)

    saved = (seed_of("puzzle.svg"), seed_of("xray.svg"))
    expect saved.0 != "none" and (saved.1 == saved.0 or saved.1 == "none")
    if saved != ("2", "2") { expect result.exit_code == 3 }
  })
}

test "a refused game leaves the old one whole" with scenarios {
  with_tool(() => {
    for name in files_of_game(2) { write_file(name, picture_of("old")) }
    expect run_command("--rounds 3 -c 9 -k 5 -l 4 -d 1 -s 14") == CommandResult {
      exit_code: 1,
      stderr: "hidden-key: round 3: found no fair round of that difficulty in so short a time, so try a greater --length\n",
    }

    expect run_command("--rounds 13").exit_code == 2

    write_file("round-9.svg/inside", "a folder can't be removed")
    result = run_command("--rounds 1")
    expect result.exit_code == 3 and result.stdout == "" and result.stderr.contains("round-9.svg")
    expect files_of_game(2).all(name => read_file(name) == picture_of("old"))
  })
}

test "a folder with a picture's name stops a save, and nothing changes" with scenarios {
  (arguments, name) = each(("--rounds 2 --seed 1", "round-9.svg"), ("--seed 1", "xray.svg"))
  with_tool(() => {
    write_file("{name}/guests.txt", "twelve guests\n")
    before = all_files()
    result = run_command(arguments)
    expect result.exit_code == 3 and result.stdout == "" and result.stderr.contains(name)
    expect all_files() == before
  })
}

test "a game and a lone round leave each other's files alone" with scenarios {
  with_tool(() => {
    for name in files_of_game(2) { write_file(name, picture_of("old")) }
    expect run_command("-l 6 -s 1").exit_code == 0
    expect files_of_game(2).all(name => read_file(name) == picture_of("old"))

    lone = (read_file("puzzle.svg"), read_file("xray.svg"))
    expect run_command("--rounds 1").exit_code == 0
    expect (read_file("puzzle.svg"), read_file("xray.svg")) == lone
    expect read_file("round-2.svg") is none
  })
}

test "two runs at once leave one round's pictures" with scenarios {
  // The first is paused for so long that the second may give up, and is then run again.
  with_tool(() => check_concurrent("-c 3 -l 6 -d 1 -s 1", "-c 3 -l 6 -d 1 -s 2", busy: ["busy"]))
}

test "two games at once leave just one of them" with scenarios {
  with_tool(() => {
    // The first is paused for so long that the second may give up, and is then run again.
    check_concurrent("--rounds 2 -c 2 -l 3 -s 1", "--rounds 1 -c 2 -l 3 -s 3", busy: ["busy"])
  })
}

test "a busy folder is given up on after 8 seconds, and keeps what it had" with scenarios {
  options = each("", "--rounds 2")
  with_tool(() => {
    expect run_command("{options} --seed 1 --out party").exit_code == 0
    before = all_files()
    main_host().run_function(() => {
      _lock = io.lock("party/")
      run = start_command("{options} --seed 2 --out party")
      expect run.wait_for_exit(7900ms) is none and run.wait_for_exit(1s) == 3
      expect run.stdout() == "" and run.stderr() == "hidden-key: \"party/\": it's busy\n"
    })

    expect all_files() == before
  })
}

test "a folder that's let go in time is saved in" with scenarios {
  (options, name) = each(("", "xray.svg"), ("--rounds 2", "card.svg"))
  with_tool(() => main_host().run_function(() => {
    lock = io.lock("./")
    run = start_command("{options} --seed 2")
    expect run.wait_for_exit(7s) is none and read_file(name) is none
    _ = take lock
    expect run.wait_for_exit(2s) == 0 and read_file(name) is not none
  }))
}
