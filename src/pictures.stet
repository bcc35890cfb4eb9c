// Turns a round into an animated picture. The keys are shown, the cups come down and are shuffled,
// and at the end they rise again.
import ./art
import ./beat { Beat }
import ./composer { Puzzle }
import ./geometry { Point }
import ./keys
import ./motion { lift_height, slide_track }
import ./round { Round }
import ./stage { Stage }
import ./svg { follow, placed, shown_for, shown_from, shown_until, tick_ms }

// How long all the cups take to come down or to rise, and how long they rest before the shuffle.
const lift_ticks = 20
const settle_ms = 600

// A headline has room to name this many keys.
const most_named_keys = 2

const raised = Point { x: 0, y: -lift_height }
const lowered = Point { x: 0, y: 0 }

// When each part of the picture begins, in milliseconds.
data Schedule { lower: Int, covered: Int, shuffle: Int, rest: Int, reveal: Int }

fn Schedule.new(round: Round, pause_ms: Int) -> Schedule {
  lower = 2500 + 500 * round.start().size  // Each key takes a moment to memorize.
  covered = lower + lift_ticks * tick_ms
  shuffle = covered + settle_ms
  rest = shuffle + round.ticks() * tick_ms
  Schedule { lower, covered, shuffle, rest, reveal: rest + pause_ms }
}

pub fn puzzle_svg(puzzle: Puzzle, pause_seconds: Int) -> Text {
  round = puzzle.round
  schedule = Schedule(round, pause_seconds * 1000)
  on_table = art.mats(round.stage)
    + glimpses_of_keys(round, schedule)
    + cups(round.stage, round.beats, schedule)

  pause_ms = schedule.reveal - schedule.rest
  captions = shown_until(schedule.rest, art.headline("Follow {the_keys(round)}"))
    + shown_for(schedule.rest, pause_ms, art.headline(question(round)))
    + art.countdown(schedule.rest, pause_ms)
    + shown_from(schedule.reveal + lift_ticks * tick_ms, art.headline(answer(round)))
    + art.footnote("Follow the Hidden Key · {label(puzzle)}")
  art.document("Follow the Hidden Key", art.solid_cup, round.stage, on_table, captions)
}

// This isn't told where the keys are, so a cup can't look any different for hiding one.
//
// Each drawing of a cup belongs to a place, and is back there the instant that a beat ends. That
// can't be seen, as the cups are identical and a beat ends with one at every place.
fn cups(stage: Stage, beats: [Beat], schedule: Schedule) -> Text {
  var drawing = follow(slide_track(raised, lowered, lift_ticks), schedule.lower, :stay)
    + follow(slide_track(lowered, raised, lift_ticks), schedule.reveal, :stay)
  for place, spot in stage.spots {
    var cup = "{art.cup}", now = schedule.shuffle
    for beat in beats {
      if beat.involves(place) { cup.add(follow(beat.tracks[place], now, :go_back)) }
      now += beat.ticks * tick_ms
    }

    drawing.add(placed(spot, cup))
  }

  placed(raised, drawing)
}

// While a key is hidden it isn't drawn at all, so that no edge of it can peek out.
fn glimpses_of_keys(round: Round, schedule: Schedule) -> Text {
  spots = round.stage.spots
  var drawing = shown_until(schedule.covered, keys_at(round.stage, round.start()))
  var now = schedule.shuffle
  for n, beat in round.beats {
    if beat.handoff() is some((from, to)) {
      key = round.hidings[n].find(from) else panic("a handoff has a key")
      slide = follow(slide_track(spots[from], spots[to], beat.ticks), now, :stay)
      drawing.add(shown_for(now, beat.ticks * tick_ms, placed(spots[from], art.key(key) + slide)))
    }

    now += beat.ticks * tick_ms
  }

  drawing + shown_from(schedule.reveal, keys_at(round.stage, round.answer()))
}

fn keys_at(stage: Stage, hiding: [Int]) -> Text {
  var drawing = ""
  for key, place in hiding { drawing.add(placed(stage.spots[place], art.key(key))) }
  drawing
}

fn the_keys(round: Round) -> Text {
  count = round.start().size
  if count > most_named_keys { return "all {count} keys" }
  List.filled_by(count, key => "the {keys.name(key)}").join(" and ")
}

fn question(round: Round) -> Text {
  if round.start().size == 1 { "Which cup hides the key?" } else { "Which cup hides each key?" }
}

fn answer(round: Round) -> Text {
  hiding = round.answer()
  if hiding.size == 1 { return "The key is under cup {hiding[0] + 1}" }
  if hiding.size > 5 { return "Here they are!" }
  List.filled_by(hiding.size, key => "{keys.letter(key)}: cup {hiding[key] + 1}").join(" · ")
}

fn label(puzzle: Puzzle) -> Text {
  "difficulty {puzzle.score.level().to_fixed(1)} · seed {puzzle.seed}"
}
