// The command line: its options, their limits, and the words that a wrong one is refused in.
import cli
import system { Setting }
import ./composer { Difficulty }
import ./game { can_count_on, most_keys_in_game, most_rounds, most_seconds_in_game }

const tool: Literal = "hidden-key"
const most_cups = 50
const most_seconds = 600

// These aren't u32s, since a negative number would then be refused with advice to try 0.
type Count = Int where it >= 1, "has to be at least 1"
type Seconds = Count where it <= most_seconds
type Several = Int where it >= 2, "has to be at least 2"
type Cups = Several where it <= most_cups
type Rounds = Count where it <= most_rounds

// Makes a round of Follow the Hidden Key, as puzzle.svg and xray.svg.
// With --rounds it makes a game, of at most 5 keys and 60 seconds a round. That's round-N.svg and
// round-N-xray.svg for each round, and card.svg to print for the guests. Open round-1.svg in a
// browser, and click Start, Reveal and Next round when the room is ready.
pub data Options {
  cups: Cups = 5,              // how many cups
  keys: Count = 1,             // how many keys
  length: Seconds = 15,        // how long the cups are shuffled for
  difficulty: Difficulty = 5,  // from 1, slow and wide, to 10, fast and close
  rounds: Rounds?,             // make a game of this many rounds
  final: Difficulty?,          // the difficulty that a game rises to (--difficulty by default)
  pause: Seconds?,             // how long guests have to guess, if not in a game (10 by default)
  peek: Bool,                  // lift the cups halfway through, to show the keys again
  out: cli.File?,              // where to write, in place of this folder
  seed: Int?,                  // repeats an earlier round or game
  answer: Bool,                // also print the moves and the answer
}

pub Options is cli.Cli {
  cups as "-c --cups N",
  keys as "-k --keys N",
  length as "-l --length SECONDS",
  difficulty as "-d --difficulty LEVEL",
  rounds as "--rounds N",
  final as "--final LEVEL",
  pause as "-p --pause SECONDS",
  out as "-o --out FOLDER",
  seed as "-s --seed N"
}

// Options that don't go together. These aren't a `where` on Options, whose messages can't be built
// from the limits, or be shared with `reworded`.
table Clash   | message: LogLine {
  game_keys   | "--keys must be at most {most_keys_in_game} in a game"
  game_length | "--length must be at most {most_seconds_in_game} in a game"
  game_pause  | "--pause can't be used with --rounds"
  lone_final  | "--final needs a game of at least 2 --rounds"
  low_final   | "--final can't be lower than --difficulty"
  large_seed  | "--seed is too large to give each round its own"
  spare_keys  | "there can't be more keys than cups"
}

// If there are several, the host is told of the first.
fn Options.clash(self) -> Clash? {
  if @rounds is not none {
    if @keys > most_keys_in_game { return :game_keys }
    if @length > most_seconds_in_game { return :game_length }
    if @pause is not none { return :game_pause }
  }

  if @final is some(final) {
    if (@rounds else 1) < 2 { return :lone_final }
    if final < @difficulty { return :low_final }
  }

  if not can_count_on(@seed else 0, @rounds else 1) { return :large_seed }
  if @keys > @cups { return :spare_keys }
  none
}

pub fn read_options() -> Options {
  claim if succeeds and result.rounds is not none {
    result.keys <= 5 and result.length <= 60 and result.pause is none
  }

  claim if succeeds and result.final is some(final) {
    (result.rounds else 1) >= 2 and final >= result.difficulty
  }

  claim if succeeds {
    result.keys <= result.cups and can_count_on(result.seed else 0, result.rounds else 1)
  }

  options = cli.read<Options>(tool) catch e { fail reworded(e, Env.args()) }
  if options.clash() is some(clash) { fail cli.invalid(tool, clash.message) }
  options
}

// cli checks each number alone, against a lone round's limits, before it looks at a game's. And of
// a number that's too long for an Int, it only says that it's out of range. It gives no options
// back with a refusal, so only the arguments can say whether a game was meant.
fn reworded(take mistake: cli.Error, arguments: [Setting]) -> cli.Error {
  is_for_game = arguments.any(argument => argument.cut('=').0 == "--rounds")
  message: LogLine = match "{mistake.name}" {
    "--pause" if is_for_game => Clash.game_pause.message
    "--length" if is_for_game and is_too_long(mistake, arguments) => Clash.game_length.message
    _ if not "{mistake}".contains("is out of range") => return mistake
    "--cups" => "--cups has to be from 2 to {most_cups}"
    "--length" if is_for_game => "--length has to be from 1 to {most_seconds_in_game}"
    "--length" | "--pause" => "{mistake.name} has to be from 1 to {most_seconds}"
    "--rounds" => "--rounds has to be from 1 to {most_rounds}"
    else => return mistake
  }

  cli.invalid(tool, message)
}

// Whether the --length that cli refused is a positive number, which can then only be too large.
fn is_too_long(mistake: cli.Error, arguments: [Setting]) -> Bool {
  if mistake.reason is not :invalid | :bad_number { return false }
  argument = arguments[mistake.position else panic("cli says where a bad value is")]
  digits = argument.trim_prefix("--length=").trim_prefix("-l").trim_prefix("+").bytes
  digits.all(digit => digit.is_digit()) and digits.any(digit => digit != '0')
}
