// When each part of a picture happens. The keys are shown, the cups come down and are shuffled, and
// at the end they rise again. In a peek they also rise halfway through.
import ./beat { Beat }
import ./composer { Puzzle }
import ./svg { Time, tick_ms }

// How long all the cups take to come down or to rise.
pub const lift_ticks = 20
const lift_ms = lift_ticks * tick_ms

// How long they rest between that and a shuffle.
const settle_ms = 600

// What starts a picture, and what lifts its cups at the end.
pub type Pace =
  | timed(pause_ms: Int)  // It starts when it's opened, and pauses for guesses.
  | hosts                 // It waits for a click on "Start", and then for one on "Reveal".
  | replay                // It starts when it's opened, and nobody has to guess.

// When each part of the picture begins.
pub data Schedule { first_look: Look, beats: List<Time>, peek: Peek?, rest: Time, reveal: Time }

// A look at the keys ends with the cups coming down, resting, and being shuffled.
pub data Look { lower: Time, covered: Time, shuffle: Time }

// The cups rise for another look.
pub data Peek { beats_before: Int, rise: Time, look: Look }

// `up` is when the cups are fully raised.
fn Look.new(up: Time, key_count: Int) -> Look {
  lower = up.plus(2500 + 500 * key_count)  // Each key takes a moment to memorize.
  covered = lower.plus(lift_ms)
  Look { lower, covered, shuffle: covered.plus(settle_ms) }
}

// The beats that the peek follows are over before its cups rise, and the others wait for it to end.
// So for all of it, the keys are at `round.hidings[peek.beats_before]`.
spec fn stops_for(peek: Peek, beats: [Beat], begins: [Time]) -> Bool {
  look = peek.look
  peek.rise.ms < look.lower.ms < look.covered.ms < look.shuffle.ms and every n in 0..begins.size {
    n < beats.size
      and if n < peek.beats_before {
        begins[n].ms + beats[n].ticks * tick_ms <= peek.rise.ms
      } else {
        begins[n].ms >= look.shuffle.ms
      }
  }
}

pub fn Schedule.new(puzzle: Puzzle, pace: Pace) -> Schedule {
  claim result.beats.size == puzzle.round.beats.size
  claim if puzzle.beats_before_peek is some(count) and 0 <= count < puzzle.round.beats.size {
    result.peek is some(peek)
      and peek.beats_before == count
      and stops_for(peek, puzzle.round.beats, result.beats)
  } else {
    result.peek is none
  }

  key_count = puzzle.round.start().size
  first_look = Look(pace.start(), key_count)
  var beats = List<Time>(), now = first_look.shuffle
  var peek: Peek? = none
  for n, beat in puzzle.round.beats {
    if puzzle.beats_before_peek == n {
      look = Look(now.plus(lift_ms), key_count)
      peek = Peek { beats_before: n, rise: now, look }
      now = look.shuffle
    }

    beats.push(now)
    now = now.plus(beat.ticks * tick_ms)
  }

  Schedule { first_look, beats, peek, rest: now, reveal: pace.reveal(rest: now) }
}

// When the cups are up again.
pub fn Schedule.lifted(self) -> Time { @reveal.plus(lift_ms) }

fn Pace.start(self) -> Time {
  match self {
    :timed(_) | :replay => Time { cue: :opening, ms: 0 }
    :hosts => Time { cue: :start, ms: 0 }
  }
}

// `rest` is when the shuffle ends.
fn Pace.reveal(self, rest: Time) -> Time {
  match self {
    :timed(pause_ms) => rest.plus(pause_ms)
    :hosts => Time { cue: :reveal, ms: 0 }
    :replay => rest.plus(settle_ms)
  }
}
