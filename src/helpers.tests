// Builds rounds by hand, and sets up and inspects folders.
import file_details
import io
import server/scenarios { main_host }
import ./beat { Beat }
import ./motion { Style }
import ./moves { Move }
import ./round { Round }
import ./stage { Stage }

// A round with one move in each beat.
pub fn round_of(
  cups: Int,
  start: [Int],
  moves: [Move],
  ticks: Int = 40,
  gap: F64 = 150.0,
) -> Round {
  var round = Round(Stage(cups), start)
  for move in moves {
    var beat = Beat(round.stage, ticks)
    expect beat.add(move, Style { gap, is_clockwise: true })
    round.add(beat)
  }

  round
}

pub fn mode_of(file: Path) -> Int? { (try file_details.metadata(file, follow: true)).mode & 0o777 }

// Stands for one of the program's pictures, which a save may replace.
pub fn picture_of(mark: Str) -> Text { "<svg>\n<title>Follow the Hidden Key</title>\n{mark}" }

pub fn mark_of(picture: Str) -> Text {
  picture.strip_prefix(picture_of("")) else panic("picture_of made it")
}

// A file of the host's own, which a save may not replace.
pub const drawing = """
  <svg xmlns='http://www.w3.org/2000/svg'>
  <title>My own drawing</title>
  <text y='20'>Come and play Follow the Hidden Key!</text>
  </svg>

  """

// The names of a game's pictures, in sorted order.
pub fn files_of_game(rounds: Int) -> List<Text> {
  var names: List<Text> = ["card.svg"]
  for round in 1..=rounds { names += ["round-{round}.svg", "round-{round}-xray.svg"] }
  names.sorted()
}

// What may already have a picture's name.
pub table Occupant | can_be_replaced: Bool {
  nothing          | true
  plain            | true
  private          | true
  link             | true
  drawing          | false
  read_only        | false
  folder           | false
}

pub fn occupy(file: Path, occupant: Occupant) {
  elsewhere: Path = "{file}.other"
  io.save(elsewhere, "another picture")
  if occupant is :plain | :private | :read_only { io.save(file, picture_of("old")) }
  match occupant {
    :nothing | :plain => {}
    :drawing => io.save(file, "the host's own")
    :private => file_details.chmod(file, 0o600)
    :read_only => file_details.chmod(file, 0o444)
    :link => file_details.make_symlink(elsewhere, at: file)
    :folder => io.make_folders(file)
  }
}

// The permissions and contents of everything in a folder and below it.
pub fn everything_in(folder: Path) -> Map<Text, (Int?, Text)> {
  var found = Map<Text, (Int?, Text)>()
  for entry in io.walk(folder, _ => true) {
    file = folder.inside(entry.name) else panic("it was listed")
    found[entry.name] =
      (mode_of(file), if entry.stat.kind is :folder { "" } else { io.read_text(file) })
  }

  found
}

// Every file on the machine of a test that runs main.
pub fn all_files() -> Map<Text, List<u8>> { main_host().edit_disk(disk => disk.files) }
