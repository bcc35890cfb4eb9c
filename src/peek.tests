// These run the whole command with --peek.
import server/scenarios { read_file, run_command }
import ./helpers { files_of_game }
import ./main { with_tool }

test "a peek waits for the move that's under way at half time" with scenarios {
  with_tool(() => {
    result = run_command("--peek --cups 5 --keys 1 --length 15 --difficulty 2 --seed 2 --answer")
    expect result.exit_code == 0 and result.stderr == ""
    expect result.stdout == """
      5 cups, 1 key, 11 moves in 15 seconds, seed 2
      Difficulty 2.2
        speed 2.7: a key's cup covers 2.6 cup sizes a second
        closeness 1.7: decoys pass 0.43 of a cup size from it

      The gold key A starts under cup 1.
         0.0 s  swap 4 and 1
         1.3 s  turn 2 to 3 to 5
         2.6 s  hand off from 4 to 5
         4.1 s  turn 4 to 1 to 2
         5.3 s  turn 5 to 3 to 2
         6.7 s  swap 1 and 4
         8.1 s  peek
         8.1 s  swap 2 and 3
         9.4 s  turn 5 to 2 to 4
        10.7 s  swap 1 and 2
        12.2 s  swap 3 and 5
        13.8 s  swap 4 and 2
      The gold key A ends under cup 2.

      """
  })
}

test "a peek is at half time if a move ends just then" with scenarios {
  with_tool(() => {
    result = run_command("--peek --cups 3 --keys 1 --length 10 --difficulty 3 --seed 28 --answer")
    expect result.exit_code == 0 and result.stderr == ""
    expect result.stdout == """
      3 cups, 1 key, 8 moves in 10 seconds, seed 28
      Difficulty 3.0
        speed 3.6: a key's cup covers 3.0 cup sizes a second
        closeness 2.4: decoys pass 0.40 of a cup size from it

      The gold key A starts under cup 1.
         0.0 s  turn 1 to 2 to 3
         1.3 s  swap 3 and 2
         2.4 s  turn 1 to 3 to 2
         3.6 s  hand off from 2 to 3
         5.0 s  peek
         5.0 s  swap 3 and 1
         6.3 s  feint 2 and 3
         7.5 s  turn 1 to 2 to 3
         8.7 s  swap 1 and 3
      The gold key A ends under cup 2.

      """
  })
}

test "a peek can follow a handoff" with scenarios {
  with_tool(() => {
    result = run_command("--peek --cups 4 --keys 2 --length 12 --difficulty 2 --seed 5 --answer")
    expect result.exit_code == 0 and result.stderr == ""
    expect result.stdout == """
      4 cups, 2 keys, 9 moves in 12 seconds, seed 5
      Difficulty 2.0
        speed 2.0: a key's cup covers 2.4 cup sizes a second
        closeness 2.0: decoys pass 0.42 of a cup size from it

      The gold key A starts under cup 4.
      The blue key B starts under cup 1.
         0.0 s  feint 2 and 1
         1.4 s  swap 4 and 3
         2.6 s  feint 2 and 4
         3.9 s  swap 1 and 3
         5.2 s  hand off from 3 to 2
         6.4 s  peek
         6.4 s  swap 2 and 1
         7.9 s  swap 4 and 3
         9.2 s  swap 1 and 3
        10.7 s  swap 2 and 3
      The gold key A ends under cup 3.
      The blue key B ends under cup 2.

      """
  })
}

test "a peek comes before all the moves of its beat" with scenarios {
  with_tool(() => {
    result = run_command("--peek --cups 6 --keys 6 --length 8 --difficulty 5 --seed 2 --answer")
    expect result.exit_code == 0 and result.stderr == ""
    expect result.stdout == """
      6 cups, 6 keys, 15 moves in 8 seconds, seed 2
      Difficulty 4.8
        speed 4.5: a key's cup covers 3.4 cup sizes a second
        closeness 5.2: decoys pass 0.28 of a cup size from it

      The gold key A starts under cup 5.
      The blue key B starts under cup 1.
      The pink key C starts under cup 3.
      The white key D starts under cup 4.
      The orange key E starts under cup 6.
      The lime key F starts under cup 2.
         0.0 s  feint 6 and 3, swap 2 and 5
         0.9 s  swap 4 and 2
         1.9 s  swap 1 and 4, swap 5 and 6
         2.8 s  swap 3 and 6, swap 2 and 5
         3.7 s  swap 1 and 4, turn 2 to 3 to 5
         4.5 s  peek
         4.5 s  swap 6 and 5, turn 1 to 2 to 4
         5.3 s  swap 3 and 5, swap 4 and 1
         6.2 s  feint 2 and 4
         7.0 s  turn 6 to 5 to 3
      The gold key A ends under cup 4.
      The blue key B ends under cup 2.
      The pink key C ends under cup 6.
      The white key D ends under cup 1.
      The orange key E ends under cup 3.
      The lime key F ends under cup 5.

      """
  })
}

test "each round of a game has a peek" with scenarios {
  with_tool(() => {
    result = run_command(
      "--peek --rounds 2 --cups 4 --keys 1 --length 10 --difficulty 1 --final 3 --seed 1 --answer"
    )
    expect result.exit_code == 0 and result.stderr == ""
    expect result.stdout == """
      Game of 2 rounds: 4 cups, 1 key, 10 seconds each, seed 1
      Round 1: difficulty 0.9, 6 moves
      Round 2: difficulty 3.1, 9 moves

      Round 1
      The gold key A starts under cup 2.
         0.0 s  swap 1 and 3
         1.7 s  swap 2 and 1
         3.1 s  swap 4 and 3
         4.9 s  swap 1 and 3
         6.5 s  peek
         6.5 s  turn 2 to 3 to 4
         8.2 s  feint 1 and 3
      The gold key A ends under cup 4.

      Round 2
      The gold key A starts under cup 1.
         0.0 s  feint 2 and 1
         1.1 s  swap 4 and 3
         2.2 s  swap 1 and 3
         3.4 s  turn 2 to 4 to 3
         4.4 s  hand off from 2 to 4
         5.4 s  peek
         5.4 s  feint 1 and 2
         6.6 s  turn 4 to 3 to 2
         7.8 s  swap 1 and 2
         9.0 s  swap 4 and 3
      The gold key A ends under cup 4.

      """
  })
}

test "a peek leaves the summary as it was" with scenarios {
  with_tool(() => {
    result = run_command("--peek --cups 50 --keys 5 --length 60 --difficulty 7 --seed 1")
    expect result.exit_code == 0 and result.stderr == ""
    expect result.stdout == """
      50 cups, 5 keys, 1,328 moves in 60 seconds, seed 1
      Difficulty 7.0
        speed 7.3: a key's cup covers 5.3 cup sizes a second
        closeness 6.7: decoys pass 0.22 of a cup size from it

      """
  })
}

test "every puzzle and X-ray has the peek, and the card is unchanged" with scenarios {
  with_tool(() => {
    for options in ["-s 2", "-s 2 --rounds 2"] {
      expect run_command("{options} -o plain").exit_code == 0
      expect run_command("{options} -o peek --peek").exit_code == 0
    }

    for name in ["puzzle.svg", "xray.svg"] + files_of_game(2).filter(name => name != "card.svg") {
      expect read_file("plain/{name}")?.count("Take a peek!") == 0
      expect read_file("peek/{name}")?.count("Take a peek!") == 1
    }

    expect read_file("peek/card.svg") == read_file("plain/card.svg")
  })
}

test "the host is told when a peek needs another round" with scenarios {
  notice = "the peek would give away this seed's usual round, so here's another\n"
  with_tool(() => {
    usual = run_command("-d 2 -s 1 --answer")
    lone = run_command("-d 2 -s 1 --answer --peek")
    expect usual.exit_code == 0 and usual.stderr == ""
    expect lone.exit_code == 0 and lone.stderr == "hidden-key: {notice}"

    // A game's round is still the one that its options and seed make alone.
    game = run_command("--rounds 3 -d 2 -s -999999 --answer --peek")
    expect game.exit_code == 0 and game.stderr == "hidden-key: round 2: {notice}"
    sheet = lone.stdout.cut_text("\n\n").1 else panic("the sheet follows the summary")
    expect game.stdout.contains("Round 2\n{sheet}")
  })
}

test "a seed repeats the round that stands in for its usual one" with scenarios {
  with_tool(() => {
    result = run_command("--peek --difficulty 2 --seed 1 --answer")
    expect result.exit_code == 0 and result.stderr.contains("peek")
    expect result.stdout == """
      5 cups, 1 key, 11 moves in 15 seconds, seed 1
      Difficulty 2.0
        speed 2.5: a key's cup covers 2.5 cup sizes a second
        closeness 1.6: decoys pass 0.43 of a cup size from it

      The gold key A starts under cup 2.
         0.0 s  swap 3 and 2
         1.4 s  swap 5 and 3
         2.8 s  swap 1 and 2
         4.3 s  hand off from 5 to 2
         5.5 s  feint 4 and 2
         6.8 s  feint 3 and 5
         8.2 s  peek
         8.2 s  turn 1 to 4 to 2
         9.3 s  feint 3 and 2
        10.8 s  swap 5 and 4
        12.3 s  swap 1 and 2
        13.8 s  turn 3 to 2 to 5
      The gold key A ends under cup 5.

      """
  })
}
