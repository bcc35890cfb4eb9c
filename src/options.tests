import server/scenarios { CommandResult, read_file, run_command, write_file }
import ./helpers { all_files, picture_of }
import ./main { with_tool }

test "the help gives each limit" with scenarios {
  (option, most) = each(("--cups", 50), ("--length", 600), ("--pause", 600), ("--rounds", 12))
  with_tool(() => {
    help = run_command("--help").stdout
    expect help.lines().any(line => line.contains(option) and line.contains("(at most {most})"))
  })
}

test "the help explains games" with scenarios {
  words = each("--final", "5 keys and 60 seconds", "round-1.svg", "card.svg", "Start", "Reveal")
  with_tool(() => { expect run_command("--help").stdout.contains(words) })
}

test "the help has --peek, with no short form and no value" with scenarios {
  with_tool(() => {
    expect run_command("--help").stdout.lines().any(line => line.trim().starts_with("--peek  "))
    expect run_command(each("--peek 3", "--peek=3", "--peek=true")).exit_code == 2
  })
}

test "the pause is 10 seconds unless it's given" with scenarios {
  with_tool(() => {
    expect run_command("-s 1").exit_code == 0 and run_command("-s 1 -p 10 -o ten").exit_code == 0
    expect read_file("puzzle.svg") == read_file("ten/puzzle.svg")
  })
}

fn refused_with(message: Str) -> CommandResult {
  CommandResult { exit_code: 2, stderr: "hidden-key: {message} (see --help)\n" }
}

table Mistake | arguments: Str                      | message: Str {
  one_cup     | "-c 1"                              | "has to be at least 2"
  minus_cups  | "-c -1"                             | "has to be at least 2"
  no_keys     | "-k 0"                              | "has to be at least 1"
  many_cups   | "-c 51"                             | "--cups must be at most 50"
  too_long    | "-l 601"                            | "--length must be at most 600"
  long_pause  | "-p 601"                            | "--pause must be at most 600"
  many_keys   | "-c 3 -k 4"                         | "there can't be more keys than cups"
  no_length   | "-l 0"                              | "has to be at least 1"
  no_pause    | "-p 0"                              | "has to be at least 1"
  huge_pause  | "-p 4294967296"                     | "--pause must be at most 600"
  too_easy    | "-d 0"                              | "has to be from 1 to 10"
  too_hard    | "-d 11"                             | "has to be from 1 to 10"
  no_rounds   | "--rounds 0"                        | "has to be at least 1"
  many_rounds | "--rounds 13"                       | "--rounds must be at most 12"
  huge_rounds | "--rounds 99999999999999999999"     | "--rounds has to be from 1 to 12"
  game_keys   | "--rounds 2 -c 9 -k 6"              | "--keys must be at most 5"
  game_cups   | "--rounds 2 -k 6"                   | "--keys must be at most 5"
  game_length | "--rounds 1 -l 61"                  | "--length must be at most 60 "
  game_pause  | "--rounds 3 --pause 10"             | "--pause can't be used"
  lone_final  | "--final 5"                         | "--final needs"
  one_final   | "--rounds 1 --final 5"              | "--final needs"
  low_final   | "--rounds 3 -d 6 --final 5"         | "--final can't be lower"
  high_final  | "--rounds 3 --final 11"             | "--final"
  last_seed   | "--rounds 3 -s 9223372036854775806" | "--seed is too large"
  next_seed   | "--rounds 2 -s 9223372036853775808" | "--seed is too large"
}

test "a wrong option is refused" with scenarios {
  mistake = each(Mistake.all)
  with_tool(() => {
    result = run_command(mistake.arguments)
    expect result.exit_code == 2 and result.stdout == ""
    expect result.stderr.contains(mistake.message) and all_files().is_empty()
  })
}

test "any number that's too small is refused with the least that's allowed" (below: u32)
    with scenarios {
  (option, least) = each(("--cups", 2), ("--keys", 1), ("--length", 1), ("--pause", 1))
  with_tool(() => {
    result = run_command("{option} {least - 1 - Int(below)}")
    expect result.exit_code == 2 and result.stderr.contains(option)
    expect result.stderr.contains("has to be at least {least}")
  })
}

test "any number that's too large is refused at once, and the old round stays" (above: u32)
    with scenarios {
  (option, most) = each(("--cups", 50), ("--length", 600), ("--pause", 600))
  with_tool(() => {
    write_file("puzzle.svg", picture_of("old puzzle"))
    write_file("xray.svg", picture_of("old X-ray"))
    result = run_command("{option} {most + 1 + Int(above)}")
    expect result.exit_code == 2 and result.stdout == ""
    expect result.stderr.contains("{option} must be at most {most} ")
    expect read_file("puzzle.svg") == picture_of("old puzzle")
    expect read_file("xray.svg") == picture_of("old X-ray")
  })
}

test "a number with too many digits to read is refused with the limits too" with scenarios {
  (option, limits) = each(("--cups", "2 to 50"), ("--length", "1 to 600"), ("--pause", "1 to 600"))
  digits = each("9223372036854775808", "555555555555555555555555", "-555555555555555555555555")
  with_tool(() => {
    expect run_command("{option} {digits}") == refused_with("{option} has to be from {limits}")
  })
}

// A command line for a game, with an option before or after --rounds, in each way of writing them.
fn in_a_game(long: Str, short: Str, value: Str) -> Text {
  option = each("{long} {value}", "{long}={value}", "{short} {value}", "{short}{value}")
  rounds = each("--rounds 2", "--rounds=2")
  each("{rounds} {option}", "{option} {rounds}")
}

// Both sides of each limit that a number meets on its way in.
const over_sixty: List<Text> = [
  "61",
  "600",
  "601",
  "+601",
  "9223372036854775807",
  "9223372036854775808",
  "+9223372036854775808",
  "5".repeat(400),
]

const under_one: List<Text> = ["0", "-1", "-9223372036854775808", "-9223372036854775809"]

test "any length over 60 in a game is refused with a game's limit" with scenarios {
  arguments = in_a_game("--length", "-l", each(over_sixty))
  with_tool(() => {
    expect run_command(arguments) == refused_with("--length must be at most 60 in a game")
  })
}

test "any pause in a game is refused as a pause" with scenarios {
  arguments = in_a_game("--pause", "-p", each(over_sixty + under_one + ["10", "ten"]))
  with_tool(() => {
    expect run_command(arguments) == refused_with("--pause can't be used with --rounds")
  })
}

test "a host who tries a limit that she's told isn't refused again" with scenarios {
  (option, game) = (each("--cups", "--keys", "--length", "--pause"), each("", "--rounds 1"))
  value = each(over_sixty + under_one)
  with_tool(() => {
    told = run_command("{game} -s 1 {option} {value}").stderr
    for limit in told.words().filter_map(word => word.to_int()) {
      expect run_command("{game} -s 1 {option} {limit}").exit_code != 2
    }
  })
}

test "a length under 1 in a game is refused with the least that's allowed" with scenarios {
  arguments = in_a_game("--length", "-l", each(under_one))
  with_tool(() => {
    told = run_command(arguments).stderr
    expect told.contains("has to be at least 1 ") or told.contains("has to be from 1 to 60 ")
  })
}

test "a length in a game that isn't a number isn't said to be too long" with scenarios {
  length = each("", "''", "ten", "70.5", "-l70")
  with_tool(() => {
    result = run_command("--rounds 2 --length {length}")
    expect result.exit_code == 2 and result.stderr.contains("--length")
    expect not result.stderr.contains("at most")
  })
}
