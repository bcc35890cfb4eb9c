// Draws a round as two animated pictures, the puzzle and the X-ray, at the times in a Schedule.
import ./art
import ./beat { Beat }
import ./composer { Puzzle }
import ./controls
import ./game { Position }
import ./geometry { Point }
import ./keys
import ./motion { lift_height, straight_track }
import ./round { Round }
import ./schedule { Peek, Schedule, lift_ticks }
import ./score { Score, level_text }
import ./stage { Stage }
import ./svg { Time, follow, placed, shown_between, shown_for, shown_from, shown_until, tick_ms }

// How much a headline has room for.
const most_named_keys = 2
const most_named_moves = 2
const most_answers = 5

const raised = Point { x: 0, y: -lift_height }
const lowered = Point { x: 0, y: 0 }

pub fn puzzle_svg(puzzle: Puzzle, pause_seconds: Int) -> Text {
  pause_ms = pause_seconds * 1000
  schedule = Schedule(puzzle, :timed(pause_ms))
  asking = shown_for(schedule.rest, pause_ms, art.headline(question(puzzle.round)))
    + art.countdown(schedule.rest, pause_ms)
  draw_puzzle(puzzle.round, puzzle.score, schedule, asking, none)
}

pub fn game_puzzle_svg(puzzle: Puzzle, position: Position) -> Text {
  schedule = Schedule(puzzle, :hosts)
  asking = shown_between(schedule.rest, schedule.reveal, art.headline(question(puzzle.round)))
  strip = controls.for_puzzle(position, asked: schedule.rest, lifted: schedule.lifted())
  draw_puzzle(puzzle.round, puzzle.score, schedule, asking, strip)
}

// `asking` is the captions of the pause for guesses.
fn draw_puzzle(round: Round, score: Score, schedule: Schedule, asking: Str, strip: Str?) -> Text {
  on_table = art.mats(round.stage)
    + glimpses_of_keys(round, schedule)
    + cups(round.stage, round.beats, schedule)

  opening = art.headline("Follow {the_keys(round)}")
  following = match schedule.peek {
    some(peek) => shown_until(peek.rise, opening) + peek_captions(peek, opening, schedule.rest)
    none => shown_until(schedule.rest, opening)
  }

  captions = following
    + asking
    + shown_from(schedule.lifted(), art.headline(answer(round)))
    + art.footnote("Follow the Hidden Key · {label(score)}")
  art.document(subtitle: none, art.solid_cup, round.stage, on_table, captions, strip)
}

// With the program, the seed gives the answer. So a round's puzzle is the same whatever its seed.
pub proof fn seed_is_private(puzzle: Puzzle, seed: Int, pause_seconds: Int) {
  claim puzzle_svg(Puzzle { ..puzzle, seed }, pause_seconds) == puzzle_svg(puzzle, pause_seconds)
}

pub proof fn game_seed_is_private(puzzle: Puzzle, seed: Int, position: Position) {
  spec reseeded = Puzzle { ..puzzle, seed }
  claim game_puzzle_svg(reseeded, position) == game_puzzle_svg(puzzle, position)
  claim game_xray_svg(reseeded, position) == game_xray_svg(puzzle, position)
}

pub fn xray_svg(puzzle: Puzzle) -> Text {
  schedule = Schedule(puzzle, :replay)
  draw_xray(puzzle.round, schedule, "{label(puzzle.score)} · seed {puzzle.seed}", none)
}

// Guests see this between rounds, and one round's seed would give them all the rest.
pub fn game_xray_svg(puzzle: Puzzle, position: Position) -> Text {
  schedule = Schedule(puzzle, :replay)
  strip = controls.for_xray(position, lifted: schedule.lifted())
  draw_xray(puzzle.round, schedule, label(puzzle.score), strip)
}

fn draw_xray(round: Round, schedule: Schedule, details: Str, strip: Str?) -> Text {
  on_table = art.mats(round.stage)
    + keys_throughout(round, schedule)
    + cups(round.stage, round.beats, schedule)

  opening = art.headline("X-ray replay")
  captions = shown_until(schedule.first_look.shuffle, opening)
    + (schedule.peek.map(peek => peek_captions(peek, opening, peek.look.shuffle)) else "")
    + commentary(round, schedule)
    + shown_from(schedule.rest, art.headline(answer(round)))
    + art.footnote("X-ray replay · {details}")
  art.document(subtitle: "X-ray", art.glass_cup, round.stage, on_table, captions, strip)
}

// Once the cups are down again, the picture's opening headline is back until `end`.
fn peek_captions(peek: Peek, opening: Str, end: Time) -> Text {
  shown_between(peek.rise, peek.look.covered, art.headline("Take a peek!"))
    + shown_between(peek.look.covered, end, opening)
}

// This isn't told where the keys are, so a cup can't look any different for hiding one.
//
// Each drawing of a cup belongs to a place, and is back there the instant that a beat ends. That
// can't be seen, as the cups are identical and a beat ends with one at every place.
fn cups(stage: Stage, beats: [Beat], schedule: Schedule) -> Text {
  falling = straight_track(raised, lowered, lift_ticks)
  rising = straight_track(lowered, raised, lift_ticks)
  var drawing = follow(falling, schedule.first_look.lower, :stay)
  if schedule.peek is some(peek) {
    drawing.add(follow(rising, peek.rise, :stay) + follow(falling, peek.look.lower, :stay))
  }

  drawing.add(follow(rising, schedule.reveal, :stay))
  for place, spot in stage.spots {
    var cup = "{art.cup}"
    for n, beat in beats {
      if beat.involves(place) {
        cup.add(follow(beat.tracks[place], schedule.beats[n], :go_back))
      }
    }

    drawing.add(placed(spot, cup))
  }

  placed(raised, drawing)
}

// While a key is hidden it isn't drawn at all, so that no edge of it can peek out.
fn glimpses_of_keys(round: Round, schedule: Schedule) -> Text {
  spots = round.stage.spots
  var drawing = shown_until(schedule.first_look.covered, keys_at(round.stage, round.start()))
  for n, beat in round.beats {
    if beat.handoff() is some((from, _)) {
      now = schedule.beats[n]
      key = round.hidings[n].find(from) else panic("a handoff has a key")
      slide = follow(round.key_track(n, key), now, :stay)
      drawing.add(shown_for(now, beat.ticks * tick_ms, placed(spots[from], art.key(key) + slide)))
    }
  }

  if schedule.peek is some(peek) {
    hiding = round.hidings[peek.beats_before]
    drawing.add(shown_between(peek.rise, peek.look.covered, keys_at(round.stage, hiding)))
  }

  drawing + shown_from(schedule.reveal, keys_at(round.stage, round.answer()))
}

fn keys_throughout(round: Round, schedule: Schedule) -> Text {
  var trails = "", drawing = ""
  for key, start in round.start() {
    var moving_key = art.key(key)
    for n, beat in round.beats {
      if beat.involves(round.hidings[n][key]) {
        now = schedule.beats[n]
        track = round.key_track(n, key)
        moving_key.add(follow(track, now, :stay))
        trails.add(shown_for(now, beat.ticks * tick_ms, art.trail(key, track)))
      }
    }

    drawing.add(placed(round.stage.spots[start], moving_key))
  }

  trails + drawing
}

// Names the moves that involve a key, as they happen.
fn commentary(round: Round, schedule: Schedule) -> Text {
  var captions = ""
  for n, beat in round.beats {
    moves = beat.moves.filter(move => round.hidings[n].any(place => move.involves(place)))
    words = match moves.size {
      0 => "only decoys move"
      count if count <= most_named_moves => moves.map(move => move.description()).join(" · ")
      else => "{moves.size} moves with keys"
    }

    captions.add(shown_for(schedule.beats[n], beat.ticks * tick_ms, art.headline(words)))
  }

  captions
}

fn keys_at(stage: Stage, hiding: [Int]) -> Text {
  var drawing = ""
  for key, place in hiding { drawing.add(placed(stage.spots[place], art.key(key))) }
  drawing
}

fn the_keys(round: Round) -> Text {
  count = round.start().size
  if count > most_named_keys { return "all {count} keys" }
  List.filled_by(count, key => "the {keys.name(key)}").join(" and ")
}

fn question(round: Round) -> Text {
  if round.start().size == 1 { "Which cup hides the key?" } else { "Which cup hides each key?" }
}

fn answer(round: Round) -> Text {
  hiding = round.answer()
  if hiding.size == 1 { return "The key is under cup {hiding[0] + 1}" }
  if hiding.size > most_answers { return "Here they are!" }
  List.filled_by(hiding.size, key => "{keys.letter(key)}: cup {hiding[key] + 1}").join(" · ")
}

fn label(score: Score) -> Text { "difficulty {level_text(score.level())}" }
