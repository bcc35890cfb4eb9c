// These run the real main on a simulated machine, to make lone rounds and then games.
import clock { FakeClock }
import system { FakeDisk }
import server/scenarios { CommandResult, read_file, run_command }
import ./helpers { all_files, files_of_game }

pub fn with_tool(scene: fn()) { scenarios.run(main, autostart: false, scene) }

test "the answer is printed only when it's asked for" with scenarios {
  with_tool(() => {
    plain = run_command("-c 4 -k 2 -l 8 -d 3 -s 1")
    expect plain.exit_code == 0 and plain.stdout.starts_with("4 cups, 2 keys, ")
    expect not plain.stdout.contains("under cup")

    told = run_command("-c 4 -k 2 -l 8 -d 3 -s 1 --answer")
    expect told.stdout.starts_with(plain.stdout)
    expect told.stdout.contains("The blue key B ends under cup ")
  })
}

test "the printed seed repeats the round" with scenarios {
  with_tool(() => {
    first = run_command("--answer")
    seed = first.stdout.lines()[0].cut_last(' ').1 else panic("the line ends with the seed")
    expect run_command("--answer --seed {seed}") == first
  })
}

test "the seed is in the summary and the X-ray, and nowhere in the puzzle" with scenarios {
  with_tool(() => {
    expect run_command("-s 918273645").stdout.contains("seed 918273645")
    expect (read_file("xray.svg") else "").contains("seed 918273645")
    puzzle = read_file("puzzle.svg") else panic("it was saved")
    expect not puzzle.contains("918273645") and not puzzle.contains("seed")
  })
}

test "a seed that a host has kept still makes its round" with scenarios {
  with_tool(() => {
    expect run_command("--cups 5 --difficulty 1 --seed 3 --answer").stdout == """
      5 cups, 1 key, 10 moves in 15 seconds, seed 3
      Difficulty 1.0
        speed 1.5: a key's cup covers 2.2 cup sizes a second
        closeness 0.4: decoys pass 0.48 of a cup size from it

      The gold key A starts under cup 4.
         0.0 s  swap 5 and 2
         1.5 s  swap 4 and 5
         3.0 s  hand off from 5 to 3
         4.5 s  swap 1 and 2
         6.0 s  swap 3 and 2
         7.5 s  turn 4 to 2 to 1
         8.9 s  feint 5 and 3
        10.6 s  turn 4 to 2 to 1
        12.1 s  turn 5 to 4 to 2
        13.6 s  turn 3 to 2 to 5
      The gold key A ends under cup 5.

      """

    expect run_command("--cups 50 --keys 2 --length 20 --seed 1").stdout == """
      50 cups, 2 keys, 261 moves in 20 seconds, seed 1
      Difficulty 5.2
        speed 5.5: a key's cup covers 4.0 cup sizes a second
        closeness 4.9: decoys pass 0.30 of a cup size from it

      """

    expect run_command("--length 600 --pause 600 --seed 1").stdout == """
      5 cups, 1 key, 851 moves in 600 seconds, seed 1
      Difficulty 5.0
        speed 5.5: a key's cup covers 4.0 cup sizes a second
        closeness 4.6: decoys pass 0.31 of a cup size from it

      """
  })
}

test "the answer sheet follows every key, even once their colors repeat" with scenarios {
  with_tool(() => {
    result = run_command("--cups 9 --keys 8 --length 6 --difficulty 6 --seed -5 --answer")
    expect result.exit_code == 0 and result.stdout == """
      9 cups, 8 keys, 20 moves in 6 seconds, seed -5
      Difficulty 5.9
        speed 5.6: a key's cup covers 4.0 cup sizes a second
        closeness 6.3: decoys pass 0.24 of a cup size from it

      The gold key A starts under cup 3.
      The blue key B starts under cup 7.
      The pink key C starts under cup 1.
      The white key D starts under cup 8.
      The orange key E starts under cup 9.
      The lime key F starts under cup 5.
      The violet key G starts under cup 4.
      The gold key H starts under cup 6.
         0.0 s  feint 2 and 6, feint 4 and 5, feint 9 and 8
         0.7 s  swap 7 and 2, turn 3 to 8 to 4, swap 1 and 6
         1.5 s  swap 5 and 9, swap 2 and 3, swap 8 and 4
         2.2 s  hand off from 3 to 7
         3.0 s  swap 1 and 6, feint 7 and 3
         3.7 s  swap 5 and 4, swap 9 and 8
         4.4 s  swap 2 and 3, swap 6 and 1, swap 7 and 8
         5.3 s  turn 4 to 3 to 8, swap 9 and 5, feint 6 and 7
      The gold key A ends under cup 9.
      The blue key B ends under cup 4.
      The pink key C ends under cup 6.
      The white key D ends under cup 5.
      The orange key E ends under cup 3.
      The lime key F ends under cup 7.
      The violet key G ends under cup 8.
      The gold key H ends under cup 1.

      """
  })
}

test "a round that can't be made is refused" with scenarios {
  with_tool(() => {
    expect run_command("-c 9 -k 9 -l 1 -d 1" + each("", " -s 1")) == CommandResult {
      exit_code: 1,
      stderr: "hidden-key: found no fair round of that difficulty in so short a time, so try a greater --length\n",
    }

    expect all_files().is_empty()
  })
}

test "a slow search counts toward the wait for a busy folder"
    with Fs, Disk, FileInfo, FileControl = FakeDisk.new(), Clock = FakeClock { step: 400 } {
  _lock = io.lock("./")
  start = Clock.ms

  // This seed takes ten drafts, and so 4 seconds by this clock.
  request = Request { cups: 9, keys: 5, seconds: 10, difficulty: 1 }
  expect make_round(request, seed: 2, pause: 10, folder: ".", tells_answer: false) == 3
  expect 8000 <= Clock.ms - start <= 10_000
}

test "a game's summary has a line for each round" with scenarios {
  with_tool(() => {
    expect run_command("--rounds 3 --difficulty 2 --final 7 --seed 42").stdout == """
      Game of 3 rounds: 5 cups, 1 key, 15 seconds each, seed 42
      Round 1: difficulty 2.2, 11 moves
      Round 2: difficulty 4.8, 19 moves
      Round 3: difficulty 6.9, 32 moves

      """

    expect run_command("--rounds 1 --seed 1").stdout == """
      Game of 1 round: 5 cups, 1 key, 15 seconds each, seed 1
      Round 1: difficulty 5.2, 21 moves

      """

    expect run_command(
      "--rounds 12 --cups 50 --keys 5 --length 60 --difficulty 1 --final 10 --seed 100"
    ).stdout == """
      Game of 12 rounds: 50 cups, 5 keys, 60 seconds each, seed 100
      Round 1: difficulty 1.1, 211 moves
      Round 2: difficulty 2.0, 338 moves
      Round 3: difficulty 3.0, 453 moves
      Round 4: difficulty 2.8, 440 moves
      Round 5: difficulty 4.1, 613 moves
      Round 6: difficulty 5.1, 832 moves
      Round 7: difficulty 6.1, 1,058 moves
      Round 8: difficulty 7.0, 1,313 moves
      Round 9: difficulty 8.1, 1,707 moves
      Round 10: difficulty 8.2, 1,586 moves
      Round 11: difficulty 9.0, 2,140 moves
      Round 12: difficulty 10.0, 2,686 moves

      """
  })
}

test "a game's answer sheets follow its summary" with scenarios {
  with_tool(() => {
    expect run_command(
      "--rounds 2 --cups 4 --keys 2 --length 8 --difficulty 1 --final 3 --seed 7 --answer"
    ).stdout == """
      Game of 2 rounds: 4 cups, 2 keys, 8 seconds each, seed 7
      Round 1: difficulty 1.0, 5 moves
      Round 2: difficulty 3.1, 7 moves

      Round 1
      The gold key A starts under cup 2.
      The blue key B starts under cup 1.
         0.0 s  feint 2 and 1
         1.7 s  feint 3 and 1
         3.3 s  swap 4 and 2
         5.0 s  swap 3 and 1
         6.6 s  turn 4 to 2 to 3
      The gold key A ends under cup 2.
      The blue key B ends under cup 4.

      Round 2
      The gold key A starts under cup 2.
      The blue key B starts under cup 1.
         0.0 s  swap 4 and 3
         1.1 s  turn 1 to 2 to 3
         2.3 s  turn 4 to 3 to 2
         3.5 s  swap 1 and 3
         4.6 s  swap 4 and 3
         5.8 s  turn 2 to 4 to 3
         6.9 s  swap 1 and 2
      The gold key A ends under cup 4.
      The blue key B ends under cup 1.

      """
  })
}

test "a game's printed seed repeats it" with scenarios {
  with_tool(() => {
    first = run_command("--rounds 2 --answer")
    seed = first.stdout.lines()[0].cut_last(' ').1 else panic("the line ends with the seed")
    expect first.exit_code == 0 and run_command("--rounds 2 --answer --seed {seed}") == first
  })
}

test "a game with the next seed has other rounds" with scenarios {
  with_tool(() => {
    expect run_command("--rounds 5 --seed 1").stdout == """
      Game of 5 rounds: 5 cups, 1 key, 15 seconds each, seed 1
      Round 1: difficulty 5.2, 21 moves
      Round 2: difficulty 4.8, 20 moves
      Round 3: difficulty 5.1, 20 moves
      Round 4: difficulty 4.8, 18 moves
      Round 5: difficulty 5.2, 21 moves

      """

    expect run_command("--rounds 5 --seed 2").stdout == """
      Game of 5 rounds: 5 cups, 1 key, 15 seconds each, seed 2
      Round 1: difficulty 5.2, 18 moves
      Round 2: difficulty 5.1, 18 moves
      Round 3: difficulty 4.9, 20 moves
      Round 4: difficulty 5.2, 23 moves
      Round 5: difficulty 5.0, 22 moves

      """
  })
}

test "a game is saved in the folder that's named, with no seed in it" with scenarios {
  with_tool(() => {
    expect run_command("--rounds 2 -l 8 -s 9223372036853775807 --out party").exit_code == 0
    for name in files_of_game(2) {
      picture = read_file("party/{name}") else panic("it was saved")
      expect not picture.contains("92233720") and not picture.contains("seed")
    }

    expect run_command("--rounds 2 -l 8 -s 1").exit_code == 0
    expect read_file("card.svg") == read_file("party/card.svg")
    expect read_file("puzzle.svg") is none and read_file("party/puzzle.svg") is none
  })
}
