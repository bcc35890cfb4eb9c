import cli
import io
import ./composer { Difficulty, Puzzle, Request, TooSlow, compose, deadline_from_now }
import ./game { Plan, can_count_on, compose_game, most_rounds }
import ./game_files { draw_game, save_game }
import ./out_folder { folder_named, has_empty_ending, is_behind_link }
import ./pictures
import ./protection { check_not_protected }
import ./report

const most_cups = 50
const most_seconds = 600
const most_seconds_in_game = 60
const usual_pause = 10

// These aren't u32s, since a negative number would then be refused with advice to try 0.
type Count = Int where it >= 1, "has to be at least 1"
type Seconds = Count where it <= most_seconds
type Several = Int where it >= 2, "has to be at least 2"
type Cups = Several where it <= most_cups
type Rounds = Count where it <= most_rounds

// Makes a round of Follow the Hidden Key, as puzzle.svg and xray.svg.
// With --rounds it makes a game, of at most 5 keys and 60 seconds a round. That's round-N.svg and
// round-N-xray.svg for each round, and card.svg to print for the guests. Open round-1.svg in a
// browser, and click Start, Reveal and Next round when the room is ready.
data Options {
  cups: Cups = 5,              // how many cups
  keys: Count = 1,             // how many keys
  length: Seconds = 15,        // how long the cups are shuffled for
  difficulty: Difficulty = 5,  // from 1, slow and wide, to 10, fast and close
  rounds: Rounds?,             // make a game of this many rounds
  final: Difficulty?,          // the difficulty that a game rises to (--difficulty by default)
  pause: Seconds?,             // how long guests have to guess, if not in a game (10 by default)
  peek: Bool,                  // lift the cups halfway through, to show the keys again
  out: cli.File?,              // where to write, in place of this folder
  seed: Int?,                  // repeats an earlier round or game
  answer: Bool,                // also print the moves and the answer
}
  where rounds is none or keys <= 5, "--keys must be at most 5 in a game",
    rounds is none or length <= most_seconds_in_game, "--length must be at most 60 in a game",
    rounds is none or pause is none, "--pause can't be used with --rounds",
    final is none or (rounds else 1) >= 2, "--final needs a game of at least 2 --rounds",
    (final else difficulty) >= difficulty, "--final can't be lower than --difficulty",
    can_count_on(seed else 0, rounds else 1), "--seed is too large to give each round its own",
    keys <= cups, "there can't be more keys than cups"

Options is cli.Cli {
  cups as "-c --cups N",
  keys as "-k --keys N",
  length as "-l --length SECONDS",
  difficulty as "-d --difficulty LEVEL",
  rounds as "--rounds N",
  final as "--final LEVEL",
  pause as "-p --pause SECONDS",
  out as "-o --out FOLDER",
  seed as "-s --seed N"
}

spec fn is_asked_for(request: Request, seed: Int, options: Options) -> Bool {
  request.cups == options.cups
    and request.keys == options.keys
    and request.seconds == options.length
    and request.difficulty == options.difficulty
    and request.has_peek == options.peek
    and (options.seed is none or options.seed == some(seed))
}

spec fn is_game() -> Bool {
  any cli.read<Options>(_, _, _, _, _) returned options { options.rounds is not none }
}

// Without --rounds, a run composes one round, and it's the one that the host asked for.
claim before compose(_, _) { is_game() or not compose called }

claim before compose(request, seed) {
  is_game() or any cli.read<Options>(_, _, _, _, _) returned options {
    is_asked_for(request, seed, options)
  }
}

// No work is begun on a request that's too large, so there's nothing to save over the old round.
claim before compose(request, _) {
  request.cups <= 50
    and request.seconds <= 600
    and any cli.read<Options>(_, _, _, _, _) returned options { (options.pause else 10) <= 600 }
}

// Both pictures, the summary and the answer sheet are made from that round, unchanged.
claim before pictures.puzzle_svg(drawn, pause) {
  (any compose(_, _) returned puzzle { identical(drawn, puzzle) })
    and any cli.read<Options>(_, _, _, _, _) returned options { pause == (options.pause else 10) }
}

claim before pictures.xray_svg(drawn) {
  any compose(_, _) returned puzzle { identical(drawn, puzzle) }
}

claim before report.summary(told) {
  any compose(_, _) returned puzzle { identical(told, puzzle) }
}

claim before report.answer_sheet(told, peek) {
  (is_game() or any compose(_, _) returned puzzle {
    identical(told, puzzle.round) and peek == puzzle.peek
  }) and any cli.read<Options>(_, _, _, _, _) returned options { options.answer }
}

// With --rounds, a run composes one game, and it's the one that the host asked for.
claim before compose_game(plan, _) {
  not compose_game called and any cli.read<Options>(_, _, _, _, _) returned options {
    is_asked_for(plan.first, plan.seed, options)
      and options.rounds == some(plan.rounds)
      and plan.final == (options.final else options.difficulty)
  }
}

claim before compose_game(plan, _) {
  plan.rounds <= 12 and plan.first.keys <= 5 and plan.first.seconds <= 60
}

// Its pictures, summary and answer sheets are made from those rounds, unchanged.
spec fn is_the_game(puzzles: [Puzzle]) -> Bool {
  any compose_game(_, _) returned composed { identical(puzzles, composed[..]) }
}

claim before draw_game(puzzles, key_count) {
  is_the_game(puzzles)
    and any cli.read<Options>(_, _, _, _, _) returned options { key_count == options.keys }
}

claim before report.game_summary(puzzles) { is_the_game(puzzles) }
claim before report.game_answer_sheets(puzzles) { is_the_game(puzzles) }

// Those pictures are all that it saves, and they go where the host asked.
claim never uses files except [save_pictures, save_game, is_behind_link]

spec fn is_out(folder: Path, options: Options) -> Bool {
  if options.out is some(out) {
    folder == if has_empty_ending(out.text()) { folder_named(out) } else { out.path() }
  }
}

claim before save_pictures(_, puzzle_svg, xray_svg, _) {
  (any pictures.puzzle_svg(_, _) returned drawn { puzzle_svg == drawn })
    and any pictures.xray_svg(_) returned drawn { xray_svg == drawn }
}

claim before save_pictures(folder, _, _, _) {
  any cli.read<Options>(_, _, _, _, _) returned options { is_out(folder, options) }
}

claim before save_game(folder, saved, _) {
  (any draw_game(_, _) returned drawn { identical(saved, drawn[..]) })
    and any cli.read<Options>(_, _, _, _, _) returned options { is_out(folder, options) }
}

// A run saves a lone round or a game, and never both.
claim before save_pictures(_, _, _, _) { not is_game() }
claim before save_game(_, _, _) { is_game() }

// A run has one deadline, so the search's time counts too. It waits for no lock beyond that.
claim before deadline_from_now() { not deadline_from_now called }

claim before io.lock(_, wait, _) {
  any deadline_from_now() returned deadline {
    last Clock.monotonic() returned now and wait <= max(deadline - now, 0s)
  }
}

fn puzzle_file(folder: Path) -> Path { "{folder}/puzzle.svg" }
fn xray_file(folder: Path) -> Path { "{folder}/xray.svg" }

// Where each picture is written, before it takes its name.
fn puzzle_draft(folder: Path) -> Path { "{folder}/.puzzle.svg.draft" }
fn xray_draft(folder: Path) -> Path { "{folder}/.xray.svg.draft" }

// If either picture can't be written, the folder keeps the round that it had. However this is
// interrupted, it never leaves a puzzle beside another round's X-ray. It waits for another run
// until `deadline`.
fn save_pictures(folder: Path, puzzle_svg: Str, xray_svg: Str, deadline: MonotonicTime) {
  claim never uses files except [
    files.read,
    io.make_folders,
    io.lock,
    io.open_to_write,
    io.stage,
    io.remove,
    io.rename,
  ]

  claim before io.open_to_write(_, creates, _) { not creates }
  claim before io.stage(path, contents, draft, _) {
    (path == puzzle_file(folder) and contents == puzzle_svg.bytes and draft == puzzle_draft(folder))
      or (path == xray_file(folder) and contents == xray_svg.bytes and draft == xray_draft(folder))
  }

  // A picture's name is checked before it's touched, and a refusal comes before any change.
  claim before io.remove(path, _) {
    path == puzzle_draft(folder)
      or path == xray_draft(folder)
      or check_not_protected(path, _) returned _
  }

  claim before io.rename(_, to, _) { check_not_protected(to, _) returned _ }
  claim before check_not_protected(_, _) { not io.remove called and not io.stage called }

  // Nothing of the old round is lost until all of the new one has been written.
  claim before io.remove(path, is_durable) {
    path == puzzle_draft(folder)
      or path == xray_draft(folder)
      or (path == xray_file(folder)
        and is_durable
        and io.stage(puzzle_file(folder), _, _, true) returned _
        and io.stage(xray_file(folder), _, _, true) returned _
        and not io.rename called)
  }

  // The old X-ray is gone before the puzzle changes, and the new one comes only after it has.
  claim before io.rename(from, to, is_durable) {
    is_durable
      and if io.rename called {
        io.rename returned _ and from == xray_draft(folder) and to == xray_file(folder)
      } else {
        io.remove(xray_file(folder), _) returned _
          and from == puzzle_draft(folder)
          and to == puzzle_file(folder)
      }
  }

  claim if succeeds { io.rename(_, xray_file(folder), _) returned _ }

  io.make_folders(folder)
  _lock = io.lock("{folder}/", wait: max(deadline - Clock.monotonic(), 0s))
  check_not_protected(puzzle_file(folder), deadline)
  check_not_protected(xray_file(folder), deadline)
  remove_drafts(folder)  // A run that was killed may have left them.
  {
    io.stage(puzzle_file(folder), puzzle_svg, at: puzzle_draft(folder))
    io.stage(xray_file(folder), xray_svg, at: xray_draft(folder))
    io.remove(xray_file(folder))
    io.rename(puzzle_draft(folder), puzzle_file(folder))
    io.rename(xray_draft(folder), xray_file(folder))
  } catch e {
    remove_drafts(folder) catch _ {}  // The first failure is the one to report.
    fail e
  }
}

fn remove_drafts(folder: Path) {
  io.remove(puzzle_draft(folder), durable: false)
  io.remove(xray_draft(folder), durable: false)
}

// cli checks each number alone, against a lone round's limits, before it looks at a game's. And of
// a number that's too long for an Int, it only says that it's out of range.
fn with_limits(mistake: cli.Error) -> cli.Error {
  is_for_game = Env.args().any(argument => argument.cut('=').0 == "--rounds")
  message: LogLine = match "{mistake.name}" {
    "--pause" if is_for_game => "--pause can't be used with --rounds"
    "--length" if is_for_game and is_too_long(mistake) => "--length must be at most 60 in a game"
    _ if not "{mistake}".contains("is out of range") => return mistake
    "--cups" => "--cups has to be from 2 to {most_cups}"
    "--length" if is_for_game => "--length has to be from 1 to {most_seconds_in_game}"
    "--length" | "--pause" => "{mistake.name} has to be from 1 to {most_seconds}"
    "--rounds" => "--rounds has to be from 1 to {most_rounds}"
    else => return mistake
  }

  cli.invalid("hidden-key", message)
}

// Whether the --length that cli refused is a positive number, which can then only be too large.
fn is_too_long(mistake: cli.Error) -> Bool {
  if mistake.reason is not :invalid | :bad_number { return false }
  argument = Env.args()[mistake.position else panic("cli says where a bad value is")]
  digits = argument.trim_prefix("--length=").trim_prefix("-l").trim_prefix("+").bytes
  digits.all(digit => digit.is_digit()) and digits.any(digit => digit != '0')
}

fn main() -> u8 {
  options = cli.read<Options>("hidden-key") catch e { return cli.report(with_limits(e)) }
  request = Request {
    cups: options.cups,
    keys: options.keys,
    seconds: options.length,
    difficulty: options.difficulty,
    has_peek: options.peek,
  }

  seed = options.seed else Random.below(1_000_000)
  folder: Path = if options.out is some(out) { folder_named(out) } else { "." }
  exit_code = if options.rounds is some(rounds) {
    plan = Plan { first: request, rounds, final: options.final else options.difficulty, seed }
    make_game(plan, folder, options.answer)
  } else {
    make_round(request, seed, options.pause else usual_pause, folder, options.answer)
  }

  if exit_code == 3 and options.out is some(out) and is_behind_link(out) {
    Log.line("hidden-key: {folder.display()} is reached through a link, so give its real path")
  }

  exit_code
}

fn make_round(request: Request, seed: Int, pause: Int, folder: Path, tells_answer: Bool) -> u8 {
  deadline = deadline_from_now()
  puzzle = compose(request, seed, deadline) catch e {
    return io.report(1, "hidden-key: {refusal(is_out_of_time: e is TooSlow(_))}")
  }

  save_pictures(
    folder,
    pictures.puzzle_svg(puzzle, pause),
    pictures.xray_svg(puzzle),
    deadline,
  ) catch e {
    return io.report(3, "hidden-key: {e}")
  }

  if puzzle.is_substitute { Log.line("hidden-key: {substitution()}") }

  var text = report.summary(puzzle)
  if tells_answer {
    text.add("\n{report.answer_sheet(puzzle.round, puzzle.peek)}")
  }

  print(text)
}

fn make_game(plan: Plan, folder: Path, tells_answer: Bool) -> u8 {
  deadline = deadline_from_now()
  puzzles = compose_game(plan, deadline) catch e {
    return io.report(1, "hidden-key: round {e.round}: {refusal(e.is_out_of_time)}")
  }

  save_game(folder, draw_game(puzzles, plan.first.keys), deadline) catch e {
    return io.report(3, "hidden-key: {e}")
  }

  for n, puzzle in puzzles {
    if puzzle.is_substitute { Log.line("hidden-key: round {n + 1}: {substitution()}") }
  }

  var text = report.game_summary(puzzles)
  if tells_answer { text.add(report.game_answer_sheets(puzzles)) }
  print(text)
}

table refusal(is_out_of_time: Bool) -> LogLine {
  false => "found no fair round of that difficulty in so short a time, so try a greater --length"
  true  => "took too long to find a fair round, so try another --seed or a smaller round"
}

fn substitution() -> LogLine {
  "the peek would give away this seed's usual round, so here's another"
}

fn print(text: Str) -> u8 {
  io.write_stdout(text) catch e { return io.report(3, "hidden-key: output was lost: {e}") }
  0
}
