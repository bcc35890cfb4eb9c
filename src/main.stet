import cli
import io
import ./composer { Difficulty, Request, TooShort, TooSlow, compose }
import ./pictures
import ./protection { check_not_protected }
import ./report

const most_cups = 50
const most_seconds = 600

// These aren't u32s, since a negative number would then be refused with advice to try 0.
type Count = Int where it >= 1, "has to be at least 1"
type Seconds = Count where it <= most_seconds
type Several = Int where it >= 2, "has to be at least 2"
type Cups = Several where it <= most_cups

// Makes a round of Follow the Hidden Key, as puzzle.svg and xray.svg.
data Options {
  cups: Cups = 5,              // how many cups
  keys: Count = 1,             // how many keys
  length: Seconds = 15,        // how long the cups are shuffled for
  difficulty: Difficulty = 5,  // from 1, slow and wide, to 10, fast and close
  pause: Seconds = 10,         // how long guests have to guess
  out: cli.File?,              // where to write, in place of this folder
  seed: Int?,                  // repeats an earlier round
  answer: Bool,                // also print the moves and the answer
} where keys <= cups, "there can't be more keys than cups"

Options is cli.Cli {
  cups as "-c --cups N",
  keys as "-k --keys N",
  length as "-l --length SECONDS",
  difficulty as "-d --difficulty LEVEL",
  pause as "-p --pause SECONDS",
  out as "-o --out FOLDER",
  seed as "-s --seed N"
}

// A run composes one round, and it's the one that the host asked for.
claim before compose(_, _) { not compose called }

claim before compose(request, seed) {
  any cli.read<Options>(_, _, _, _, _) returned options {
    request.cups == options.cups
      and request.keys == options.keys
      and request.seconds == options.length
      and request.difficulty == options.difficulty
      and (options.seed is none or options.seed == some(seed))
  }
}

// No work is begun on a request that's too large, so there's nothing to save over the old round.
claim before compose(request, _) {
  request.cups <= 50
    and request.seconds <= 600
    and any cli.read<Options>(_, _, _, _, _) returned options { options.pause <= 600 }
}

// Both pictures, the summary and the answer sheet are made from that round, unchanged.
claim before pictures.puzzle_svg(drawn, pause) {
  (any compose(_, _) returned puzzle { identical(drawn, puzzle) })
    and any cli.read<Options>(_, _, _, _, _) returned options { pause == options.pause }
}

claim before pictures.xray_svg(drawn) {
  any compose(_, _) returned puzzle { identical(drawn, puzzle) }
}

claim before report.summary(told) {
  any compose(_, _) returned puzzle { identical(told, puzzle) }
}

claim before report.answer_sheet(told) {
  (any compose(_, _) returned puzzle { identical(told, puzzle.round) })
    and any cli.read<Options>(_, _, _, _, _) returned options { options.answer }
}

// Those pictures are all that it saves, and they go where the host asked.
claim never uses files except [save_pictures]

claim before save_pictures(_, puzzle_svg, xray_svg) {
  (any pictures.puzzle_svg(_, _) returned drawn { puzzle_svg == drawn })
    and any pictures.xray_svg(_) returned drawn { xray_svg == drawn }
}

claim before save_pictures(folder, _, _) {
  any cli.read<Options>(_, _, _, _, _) returned options {
    if options.out is some(out) { folder == out.path() }
  }
}

fn puzzle_file(folder: Path) -> Path { "{folder}/puzzle.svg" }
fn xray_file(folder: Path) -> Path { "{folder}/xray.svg" }

// Where each picture is written, before it takes its name.
fn puzzle_draft(folder: Path) -> Path { "{folder}/.puzzle.svg.draft" }
fn xray_draft(folder: Path) -> Path { "{folder}/.xray.svg.draft" }

// If either picture can't be written, the folder keeps the round that it had. However this is
// interrupted, it never leaves a puzzle beside another round's X-ray.
fn save_pictures(folder: Path, puzzle_svg: Str, xray_svg: Str) {
  claim never uses files except [
    io.make_folders,
    io.lock,
    io.stat_no_follow,
    io.open_to_write,
    io.stage,
    io.remove,
    io.rename,
  ]

  claim before io.open_to_write(_, creates, _) { not creates }
  claim before io.stage(path, contents, draft, _) {
    (path == puzzle_file(folder) and contents == puzzle_svg.bytes and draft == puzzle_draft(folder))
      or (path == xray_file(folder) and contents == xray_svg.bytes and draft == xray_draft(folder))
  }

  // Nothing of the old round is lost until all of the new one has been written.
  claim before io.remove(path, is_durable) {
    path == puzzle_draft(folder)
      or path == xray_draft(folder)
      or (path == xray_file(folder)
        and is_durable
        and io.stage(puzzle_file(folder), _, _, true) returned _
        and io.stage(xray_file(folder), _, _, true) returned _
        and not io.rename called)
  }

  // The old X-ray is gone before the puzzle changes, and the new one comes only after it has.
  claim before io.rename(from, to, is_durable) {
    is_durable
      and if io.rename called {
        io.rename returned _ and from == xray_draft(folder) and to == xray_file(folder)
      } else {
        io.remove(xray_file(folder), _) returned _
          and from == puzzle_draft(folder)
          and to == puzzle_file(folder)
      }
  }

  claim if succeeds { io.rename(_, xray_file(folder), _) returned _ }

  io.make_folders(folder)
  _lock = io.lock("{folder}/")
  check_not_protected(puzzle_file(folder))
  check_not_protected(xray_file(folder))
  remove_drafts(folder)  // A run that was killed may have left them.
  {
    io.stage(puzzle_file(folder), puzzle_svg, at: puzzle_draft(folder))
    io.stage(xray_file(folder), xray_svg, at: xray_draft(folder))
    io.remove(xray_file(folder))
    io.rename(puzzle_draft(folder), puzzle_file(folder))
    io.rename(xray_draft(folder), xray_file(folder))
  } catch e {
    remove_drafts(folder) catch _ {}  // The first failure is the one to report.
    fail e
  }
}

fn remove_drafts(folder: Path) {
  io.remove(puzzle_draft(folder), durable: false)
  io.remove(xray_draft(folder), durable: false)
}

// Of a number that's too long for an Int, cli only says that it's out of range.
fn with_limits(mistake: cli.Error) -> cli.Error {
  if not "{mistake}".contains("is out of range") { return mistake }
  (least, most) = match "{mistake.name}" {
    "--cups" => (2, most_cups)
    "--length" | "--pause" => (1, most_seconds)
    else => return mistake
  }

  cli.invalid("hidden-key", "{mistake.name} has to be from {least} to {most}")
}

fn main() -> u8 {
  options = cli.read<Options>("hidden-key") catch e { return cli.report(with_limits(e)) }
  request = Request {
    cups: options.cups,
    keys: options.keys,
    seconds: options.length,
    difficulty: options.difficulty,
  }

  puzzle = compose(request, options.seed else Random.below(1_000_000)) catch e {
    return io.report(1, match e {
      TooShort(_) => "hidden-key: found no fair round of that difficulty in so short a time, so try a greater --length"
      TooSlow(_) =>
        "hidden-key: took too long to find a fair round, so try another --seed or a smaller round"
    })
  }

  folder: Path = if options.out is some(out) { out.path() } else { "." }
  save_pictures(
    folder,
    pictures.puzzle_svg(puzzle, options.pause),
    pictures.xray_svg(puzzle),
  ) catch e {
    return io.report(3, "hidden-key: {e}")
  }

  var text = report.summary(puzzle)
  if options.answer { text.add("\n{report.answer_sheet(puzzle.round)}") }
  io.write_stdout(text) catch e { return io.report(3, "hidden-key: output was lost: {e}") }
  0
}
