import cli
import io
import ./composer { Difficulty, Request, TooShort, compose }
import ./pictures
import ./report

type Cups = u32 where it >= 2, "has to be at least 2"
type Count = u32 where it >= 1, "has to be at least 1"

// Makes a round of Follow the Hidden Key, as puzzle.svg and xray.svg.
data Options {
  cups: Cups = 5,              // how many cups
  keys: Count = 1,             // how many keys
  length: Count = 15,          // how long the cups are shuffled for
  difficulty: Difficulty = 5,  // from 1, slow and wide, to 10, fast and close
  pause: Count = 10,           // how long guests have to guess
  out: cli.File?,              // where to write, in place of this folder
  seed: Int?,                  // repeats an earlier round
  answer: Bool,                // also print the moves and the answer
} where keys <= cups, "there can't be more keys than cups"

Options is cli.Cli {
  cups as "-c --cups N",
  keys as "-k --keys N",
  length as "-l --length SECONDS",
  difficulty as "-d --difficulty LEVEL",
  pause as "-p --pause SECONDS",
  out as "-o --out FOLDER",
  seed as "-s --seed N"
}

// However this is interrupted, it never leaves a puzzle beside another round's X-ray.
fn save_pictures(folder: Path, puzzle_svg: Str, xray_svg: Str) {
  io.make_folders(folder)
  _lock = io.lock("{folder}/")
  io.remove("{folder}/xray.svg")
  io.save("{folder}/puzzle.svg", puzzle_svg)
  io.save("{folder}/xray.svg", xray_svg)
}

fn main() -> u8 {
  options = cli.read<Options>("hidden-key") catch e { return cli.report(e) }
  request = Request {
    cups: options.cups,
    keys: options.keys,
    seconds: options.length,
    difficulty: options.difficulty,
  }

  puzzle = compose(request, options.seed else Random.below(1_000_000)) catch TooShort(_) {
    return io.report(
      1,
      "hidden-key: found no fair round of that difficulty in so short a time, so try a greater --length",
    )
  }

  folder: Path = if options.out is some(out) { out.path() } else { "." }
  save_pictures(
    folder,
    pictures.puzzle_svg(puzzle, options.pause),
    pictures.xray_svg(puzzle),
  ) catch e {
    return io.report(3, "hidden-key: {e}")
  }

  var text = report.summary(puzzle)
  if options.answer { text.add("\n{report.answer_sheet(puzzle.round)}") }
  io.write_stdout(text) catch e { return io.report(3, "hidden-key: output was lost: {e}") }
  0
}
