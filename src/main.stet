// The command, which composes a round or a game, saves its pictures and prints its summary.
import cli
import io
import ./composer { Puzzle, Request, SearchError, compose }
import ./deadline { deadline_from_now }
import ./game { Plan, compose_game }
import ./options { Options, read_options }
import ./out_folder { folder_named, has_empty_ending, is_behind_link }
import ./picture_files { draw_game, draw_round }
import ./pictures
import ./report
import ./saving { save }

const usual_pause = 10

fn main() -> u8 {
  options = read_options() catch e { return cli.report(e) }
  request = Request {
    cups: options.cups,
    keys: options.keys,
    seconds: options.length,
    difficulty: options.difficulty,
    has_peek: options.peek,
  }

  seed = options.seed else Random.below(1_000_000)
  folder: Path = if options.out is some(out) { folder_named(out) } else { "." }
  exit_code = if options.rounds is some(rounds) {
    plan = Plan { first: request, rounds, final: options.final else options.difficulty, seed }
    make_game(plan, folder, options.answer)
  } else {
    make_round(request, seed, options.pause else usual_pause, folder, options.answer)
  }

  if exit_code == 3 and options.out is some(out) and is_behind_link(out) {
    Log.line("hidden-key: {folder.display()} is reached through a link, so give its real path")
  }

  exit_code
}

fn make_round(request: Request, seed: Int, pause: Int, folder: Path, tells_answer: Bool) -> u8 {
  deadline = deadline_from_now()
  puzzle = compose(request, seed, deadline) catch e {
    return io.report(1, "hidden-key: {refusal(e)}")
  }

  save(folder, :round, draw_round(puzzle, pause), deadline) catch e {
    return io.report(3, "hidden-key: {e}")
  }

  if puzzle.is_substitute { Log.line("hidden-key: {substitution()}") }

  var text = report.summary(puzzle)
  if tells_answer {
    text.add("\n{report.answer_sheet(puzzle.round, puzzle.beats_before_peek)}")
  }

  print(text)
}

fn make_game(plan: Plan, folder: Path, tells_answer: Bool) -> u8 {
  deadline = deadline_from_now()
  puzzles = compose_game(plan, deadline) catch e {
    return io.report(1, "hidden-key: round {e.round}: {refusal(e.reason)}")
  }

  save(folder, :game, draw_game(puzzles, plan.first.keys), deadline) catch e {
    return io.report(3, "hidden-key: {e}")
  }

  for n, puzzle in puzzles {
    if puzzle.is_substitute { Log.line("hidden-key: round {n + 1}: {substitution()}") }
  }

  var text = report.game_summary(puzzles)
  if tells_answer { text.add(report.game_answer_sheets(puzzles)) }
  print(text)
}

table refusal(reason: SearchError) -> LogLine {
  :too_short => "found no fair round of that difficulty in so short a time, so try a greater --length"
  :too_slow  => "took too long to find a fair round, so try another --seed or a smaller round"
}

fn substitution() -> LogLine {
  "the peek would give away this seed's usual round, so here's another"
}

fn print(text: Str) -> u8 {
  io.write_stdout(text) catch e { return io.report(3, "hidden-key: output was lost: {e}") }
  0
}

// The rest of this file is what's proved of a whole run, which Stet accepts only in main's file.

spec fn is_asked_for(request: Request, seed: Int, options: Options) -> Bool {
  request.cups == options.cups
    and request.keys == options.keys
    and request.seconds == options.length
    and request.difficulty == options.difficulty
    and request.has_peek == options.peek
    and (options.seed is none or options.seed == some(seed))
}

spec fn is_game() -> Bool {
  any cli.read<Options>(_, _, _, _, _) returned options { options.rounds is not none }
}

// Without --rounds, a run composes one round, and it's the one that the host asked for.
claim before compose(_, _) { is_game() or not compose called }

claim before compose(request, seed) {
  is_game() or any cli.read<Options>(_, _, _, _, _) returned options {
    is_asked_for(request, seed, options)
  }
}

// No work is begun on a request that's too large, so there's nothing to save over the old round.
claim before compose(request, _) {
  request.cups <= 50
    and request.seconds <= 600
    and any cli.read<Options>(_, _, _, _, _) returned options { (options.pause else 10) <= 600 }
}

// Both pictures, the summary and the answer sheet are made from that round, unchanged.
claim before pictures.puzzle_svg(drawn, pause) {
  (any compose(_, _) returned puzzle { identical(drawn, puzzle) })
    and any cli.read<Options>(_, _, _, _, _) returned options { pause == (options.pause else 10) }
}

claim before pictures.xray_svg(drawn) {
  any compose(_, _) returned puzzle { identical(drawn, puzzle) }
}

claim before report.summary(told) {
  any compose(_, _) returned puzzle { identical(told, puzzle) }
}

claim before report.answer_sheet(told, beats_before_peek) {
  (is_game() or any compose(_, _) returned puzzle {
    identical(told, puzzle.round) and beats_before_peek == puzzle.beats_before_peek
  }) and any cli.read<Options>(_, _, _, _, _) returned options { options.answer }
}

// With --rounds, a run composes one game, and it's the one that the host asked for.
claim before compose_game(plan, _) {
  not compose_game called and any cli.read<Options>(_, _, _, _, _) returned options {
    is_asked_for(plan.first, plan.seed, options)
      and options.rounds == some(plan.rounds)
      and plan.final == (options.final else options.difficulty)
  }
}

claim before compose_game(plan, _) {
  plan.rounds <= 12 and plan.first.keys <= 5 and plan.first.seconds <= 60
}

// Its pictures, summary and answer sheets are made from those rounds, unchanged.
spec fn is_the_game(puzzles: [Puzzle]) -> Bool {
  any compose_game(_, _) returned composed { identical(puzzles, composed[..]) }
}

claim before draw_game(puzzles, key_count) {
  is_the_game(puzzles)
    and any cli.read<Options>(_, _, _, _, _) returned options { key_count == options.keys }
}

claim before report.game_summary(puzzles) { is_the_game(puzzles) }
claim before report.game_answer_sheets(puzzles) { is_the_game(puzzles) }

// Those pictures are all that it saves, and they go where the host asked.
claim never uses files except [save, is_behind_link]

spec fn is_out(folder: Path, options: Options) -> Bool {
  if options.out is some(out) {
    folder == if has_empty_ending(out.text()) { folder_named(out) } else { out.path() }
  }
}

claim before save(folder, _, _, _) {
  any cli.read<Options>(_, _, _, _, _) returned options { is_out(folder, options) }
}

claim before save(_, kind, saved, _) {
  match kind {
    :round => saved is [puzzle, xray]
      and puzzle.name == "puzzle.svg"
      and xray.name == "xray.svg"
      and (any pictures.puzzle_svg(_, _) returned drawn { puzzle.svg == drawn })
      and any pictures.xray_svg(_) returned drawn { xray.svg == drawn }
    :game => any draw_game(_, _) returned drawn { identical(saved, drawn[..]) }
  }
}

// A run saves a lone round or a game, and never both.
claim before save(_, kind, _, _) { (kind == :game) == is_game() }

// A run has one deadline, so the search's time counts too. It waits for no lock beyond that.
claim before deadline_from_now() { not deadline_from_now called }

claim before compose(_, _, given) {
  any deadline_from_now() returned deadline { given == deadline }
}

claim before io.lock(_, wait, _) {
  any deadline_from_now() returned deadline {
    last Clock.monotonic() returned now and wait <= max(deadline - now, 0s)
  }
}
