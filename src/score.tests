import random
import ./choreography { draft }
import ./helpers { round_of }
import ./stage { Stage }

fn score_of_swap(ticks: Int, gap: F64) -> Score {
  measure(round_of(3, [0], [:swap(0, 1)], ticks, gap)) else panic("the key moves")
}

fn is_near(a: F64, b: F64) -> Bool { (a - b).abs() < 0.02 }

expect is_near(Score { speed: 2.0, clearance: 0.46 }.level(), 1.0)
expect is_near(Score { speed: 8.0, clearance: 0.08 }.level(), 10.0)
expect is_near(Score { speed: 8.0, clearance: 0.46 }.level(), 5.5)

test "a swap along a true half circle has the speed that geometry gives it" {
  score = measure(round_of(2, [0], [:swap(0, 1)], 40, 260.0)) else panic("the key moves")
  expect is_near(score.speed, 3.14159 * 1.3)
  expect is_near(score.clearance, 1.6)
}

test "faster is harder, and so is closer" {
  base = score_of_swap(40, 140.0)
  expect score_of_swap(20, 140.0).level() > base.level() + 2.0
  expect score_of_swap(40, 110.0).level() > base.level() + 2.0
}

test "a cup that's standing by is a decoy too" {
  // The key's cup passes 190 from its partner, but only 130 from the cup in front.
  score = measure(round_of(3, [1], [:swap(0, 1)], 40, 190.0)) else panic("the key moves")
  expect is_near(score.clearance, 0.3)
}

test "handoffs, and moves away from the keys, don't count" {
  expect measure(round_of(5, [0], [:swap(2, 4), :handoff(0, 1)])) is none
  expect measure(round_of(5, [0], [:swap(0, 1), :swap(2, 4)]))
    == measure(round_of(5, [0], [:swap(0, 1)]))
}

test "cups that are closest between two ticks are scored as that close" {
  // A swap of 15 ticks is halfway after seven and a half.
  expect score_of_swap(15, 108.0).clearance.to_fixed(2) == "0.08"
}

const frames_per_tick = 32

// Where the picture has a cup, when it's played in slow motion.
fn filmed(track: [Point]) -> List<(F64, F64)> {
  List.filled_by((track.size - 1) * frames_per_tick, frame => {
    (from, to) = (track[frame / frames_per_tick], track[frame / frames_per_tick + 1])
    share = F64(frame % frames_per_tick) / F64(frames_per_tick)
    (F64(from.x) + F64(to.x - from.x) * share, F64(from.y) + F64(to.y - from.y) * share)
  })
}

fn filmed_clearance(tracks: [Track], place: Place) -> F64 {
  own = filmed(tracks[place])
  var gaps = List<F64>()
  for other, track in tracks {
    if other == place { continue }
    for frame, (x, y) in filmed(track) { gaps.push((x - own[frame].0).hypot(y - own[frame].1)) }
  }

  ((gaps.min() else panic("there's a decoy")) - 100.0) / 100.0
}

type FewCups = Int where 2 <= it <= 7
type Intensity = Int where 1 <= it <= 10

test "the clearance is the least that any frame of the picture shows" (
  cups: FewCups,
  intensity: Intensity,
  seed: u16,
) {
  var rng = random.new(seed)
  round = draft(Stage(cups), cups, 80, F64(intensity), edit rng) else panic("it isn't too fast")
  var clearances = List<F64>()
  for beat in round.beats {
    for place in beat.moves.flat_map(move => move.places()) {
      clearances.push(filmed_clearance(beat.tracks, place))
    }
  }

  score = measure(round) else panic("every cup has a key")
  expect (score.clearance - clearances.sum() / F64(clearances.size)).abs() < 0.0001
}
