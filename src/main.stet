import cli
import io
import ./composer { Difficulty, Puzzle, Request, TooSlow, compose, deadline_from_now }
import ./game { Plan, can_count_on, compose_game, most_rounds }
import ./out_folder { folder_named, has_empty_ending, is_behind_link }
import ./picture_files { draw_game, draw_round }
import ./pictures
import ./report
import ./saving { save }

const most_cups = 50
const most_seconds = 600
const most_seconds_in_game = 60
const usual_pause = 10

// These aren't u32s, since a negative number would then be refused with advice to try 0.
type Count = Int where it >= 1, "has to be at least 1"
type Seconds = Count where it <= most_seconds
type Several = Int where it >= 2, "has to be at least 2"
type Cups = Several where it <= most_cups
type Rounds = Count where it <= most_rounds

// Makes a round of Follow the Hidden Key, as puzzle.svg and xray.svg.
// With --rounds it makes a game, of at most 5 keys and 60 seconds a round. That's round-N.svg and
// round-N-xray.svg for each round, and card.svg to print for the guests. Open round-1.svg in a
// browser, and click Start, Reveal and Next round when the room is ready.
data Options {
  cups: Cups = 5,              // how many cups
  keys: Count = 1,             // how many keys
  length: Seconds = 15,        // how long the cups are shuffled for
  difficulty: Difficulty = 5,  // from 1, slow and wide, to 10, fast and close
  rounds: Rounds?,             // make a game of this many rounds
  final: Difficulty?,          // the difficulty that a game rises to (--difficulty by default)
  pause: Seconds?,             // how long guests have to guess, if not in a game (10 by default)
  peek: Bool,                  // lift the cups halfway through, to show the keys again
  out: cli.File?,              // where to write, in place of this folder
  seed: Int?,                  // repeats an earlier round or game
  answer: Bool,                // also print the moves and the answer
}
  where rounds is none or keys <= 5, "--keys must be at most 5 in a game",
    rounds is none or length <= most_seconds_in_game, "--length must be at most 60 in a game",
    rounds is none or pause is none, "--pause can't be used with --rounds",
    final is none or (rounds else 1) >= 2, "--final needs a game of at least 2 --rounds",
    (final else difficulty) >= difficulty, "--final can't be lower than --difficulty",
    can_count_on(seed else 0, rounds else 1), "--seed is too large to give each round its own",
    keys <= cups, "there can't be more keys than cups"

Options is cli.Cli {
  cups as "-c --cups N",
  keys as "-k --keys N",
  length as "-l --length SECONDS",
  difficulty as "-d --difficulty LEVEL",
  rounds as "--rounds N",
  final as "--final LEVEL",
  pause as "-p --pause SECONDS",
  out as "-o --out FOLDER",
  seed as "-s --seed N"
}

spec fn is_asked_for(request: Request, seed: Int, options: Options) -> Bool {
  request.cups == options.cups
    and request.keys == options.keys
    and request.seconds == options.length
    and request.difficulty == options.difficulty
    and request.has_peek == options.peek
    and (options.seed is none or options.seed == some(seed))
}

spec fn is_game() -> Bool {
  any cli.read<Options>(_, _, _, _, _) returned options { options.rounds is not none }
}

// Without --rounds, a run composes one round, and it's the one that the host asked for.
claim before compose(_, _) { is_game() or not compose called }

claim before compose(request, seed) {
  is_game() or any cli.read<Options>(_, _, _, _, _) returned options {
    is_asked_for(request, seed, options)
  }
}

// No work is begun on a request that's too large, so there's nothing to save over the old round.
claim before compose(request, _) {
  request.cups <= 50
    and request.seconds <= 600
    and any cli.read<Options>(_, _, _, _, _) returned options { (options.pause else 10) <= 600 }
}

// Both pictures, the summary and the answer sheet are made from that round, unchanged.
claim before pictures.puzzle_svg(drawn, pause) {
  (any compose(_, _) returned puzzle { identical(drawn, puzzle) })
    and any cli.read<Options>(_, _, _, _, _) returned options { pause == (options.pause else 10) }
}

claim before pictures.xray_svg(drawn) {
  any compose(_, _) returned puzzle { identical(drawn, puzzle) }
}

claim before report.summary(told) {
  any compose(_, _) returned puzzle { identical(told, puzzle) }
}

claim before report.answer_sheet(told, peek) {
  (is_game() or any compose(_, _) returned puzzle {
    identical(told, puzzle.round) and peek == puzzle.peek
  }) and any cli.read<Options>(_, _, _, _, _) returned options { options.answer }
}

// With --rounds, a run composes one game, and it's the one that the host asked for.
claim before compose_game(plan, _) {
  not compose_game called and any cli.read<Options>(_, _, _, _, _) returned options {
    is_asked_for(plan.first, plan.seed, options)
      and options.rounds == some(plan.rounds)
      and plan.final == (options.final else options.difficulty)
  }
}

claim before compose_game(plan, _) {
  plan.rounds <= 12 and plan.first.keys <= 5 and plan.first.seconds <= 60
}

// Its pictures, summary and answer sheets are made from those rounds, unchanged.
spec fn is_the_game(puzzles: [Puzzle]) -> Bool {
  any compose_game(_, _) returned composed { identical(puzzles, composed[..]) }
}

claim before draw_game(puzzles, key_count) {
  is_the_game(puzzles)
    and any cli.read<Options>(_, _, _, _, _) returned options { key_count == options.keys }
}

claim before report.game_summary(puzzles) { is_the_game(puzzles) }
claim before report.game_answer_sheets(puzzles) { is_the_game(puzzles) }

// Those pictures are all that it saves, and they go where the host asked.
claim never uses files except [save, is_behind_link]

spec fn is_out(folder: Path, options: Options) -> Bool {
  if options.out is some(out) {
    folder == if has_empty_ending(out.text()) { folder_named(out) } else { out.path() }
  }
}

claim before save(folder, _, _, _) {
  any cli.read<Options>(_, _, _, _, _) returned options { is_out(folder, options) }
}

claim before save(_, kind, saved, _) {
  match kind {
    :round => saved is [puzzle, xray]
      and puzzle.name == "puzzle.svg"
      and xray.name == "xray.svg"
      and (any pictures.puzzle_svg(_, _) returned drawn { puzzle.svg == drawn })
      and any pictures.xray_svg(_) returned drawn { xray.svg == drawn }
    :game => any draw_game(_, _) returned drawn { identical(saved, drawn[..]) }
  }
}

// A run saves a lone round or a game, and never both.
claim before save(_, kind, _, _) { (kind == :game) == is_game() }

// A run has one deadline, so the search's time counts too. It waits for no lock beyond that.
claim before deadline_from_now() { not deadline_from_now called }

claim before io.lock(_, wait, _) {
  any deadline_from_now() returned deadline {
    last Clock.monotonic() returned now and wait <= max(deadline - now, 0s)
  }
}

// cli checks each number alone, against a lone round's limits, before it looks at a game's. And of
// a number that's too long for an Int, it only says that it's out of range.
fn with_limits(mistake: cli.Error) -> cli.Error {
  is_for_game = Env.args().any(argument => argument.cut('=').0 == "--rounds")
  message: LogLine = match "{mistake.name}" {
    "--pause" if is_for_game => "--pause can't be used with --rounds"
    "--length" if is_for_game and is_too_long(mistake) => "--length must be at most 60 in a game"
    _ if not "{mistake}".contains("is out of range") => return mistake
    "--cups" => "--cups has to be from 2 to {most_cups}"
    "--length" if is_for_game => "--length has to be from 1 to {most_seconds_in_game}"
    "--length" | "--pause" => "{mistake.name} has to be from 1 to {most_seconds}"
    "--rounds" => "--rounds has to be from 1 to {most_rounds}"
    else => return mistake
  }

  cli.invalid("hidden-key", message)
}

// Whether the --length that cli refused is a positive number, which can then only be too large.
fn is_too_long(mistake: cli.Error) -> Bool {
  if mistake.reason is not :invalid | :bad_number { return false }
  argument = Env.args()[mistake.position else panic("cli says where a bad value is")]
  digits = argument.trim_prefix("--length=").trim_prefix("-l").trim_prefix("+").bytes
  digits.all(digit => digit.is_digit()) and digits.any(digit => digit != '0')
}

fn main() -> u8 {
  options = cli.read<Options>("hidden-key") catch e { return cli.report(with_limits(e)) }
  request = Request {
    cups: options.cups,
    keys: options.keys,
    seconds: options.length,
    difficulty: options.difficulty,
    has_peek: options.peek,
  }

  seed = options.seed else Random.below(1_000_000)
  folder: Path = if options.out is some(out) { folder_named(out) } else { "." }
  exit_code = if options.rounds is some(rounds) {
    plan = Plan { first: request, rounds, final: options.final else options.difficulty, seed }
    make_game(plan, folder, options.answer)
  } else {
    make_round(request, seed, options.pause else usual_pause, folder, options.answer)
  }

  if exit_code == 3 and options.out is some(out) and is_behind_link(out) {
    Log.line("hidden-key: {folder.display()} is reached through a link, so give its real path")
  }

  exit_code
}

fn make_round(request: Request, seed: Int, pause: Int, folder: Path, tells_answer: Bool) -> u8 {
  deadline = deadline_from_now()
  puzzle = compose(request, seed, deadline) catch e {
    return io.report(1, "hidden-key: {refusal(is_out_of_time: e is TooSlow(_))}")
  }

  save(folder, :round, draw_round(puzzle, pause), deadline) catch e {
    return io.report(3, "hidden-key: {e}")
  }

  if puzzle.is_substitute { Log.line("hidden-key: {substitution()}") }

  var text = report.summary(puzzle)
  if tells_answer {
    text.add("\n{report.answer_sheet(puzzle.round, puzzle.peek)}")
  }

  print(text)
}

fn make_game(plan: Plan, folder: Path, tells_answer: Bool) -> u8 {
  deadline = deadline_from_now()
  puzzles = compose_game(plan, deadline) catch e {
    return io.report(1, "hidden-key: round {e.round}: {refusal(e.is_out_of_time)}")
  }

  save(folder, :game, draw_game(puzzles, plan.first.keys), deadline) catch e {
    return io.report(3, "hidden-key: {e}")
  }

  for n, puzzle in puzzles {
    if puzzle.is_substitute { Log.line("hidden-key: round {n + 1}: {substitution()}") }
  }

  var text = report.game_summary(puzzles)
  if tells_answer { text.add(report.game_answer_sheets(puzzles)) }
  print(text)
}

table refusal(is_out_of_time: Bool) -> LogLine {
  false => "found no fair round of that difficulty in so short a time, so try a greater --length"
  true  => "took too long to find a fair round, so try another --seed or a smaller round"
}

fn substitution() -> LogLine {
  "the peek would give away this seed's usual round, so here's another"
}

fn print(text: Str) -> u8 {
  io.write_stdout(text) catch e { return io.report(3, "hidden-key: output was lost: {e}") }
  0
}
