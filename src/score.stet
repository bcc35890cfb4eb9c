// Measures how hard a round is, from the tracks that guests will see.
import ./geometry { Point, Track, closest_approach, cup_size }
import ./motion { ticks_per_second }
import ./round { Round }
import ./stage { Place }

// What levels 1 and 10 mean. Both are measured in cup sizes.
const easiest_speed = 2.0
const hardest_speed = 8.0
const easiest_clearance = 0.46
const hardest_clearance = 0.08

// Averages over every swap, turn and feint that moves a key's cup. What happens among the other
// cups doesn't count, since a guest needn't watch them.
pub data Score {
  speed: F64,      // of the key's cup, in cup sizes a second
  clearance: F64,  // between it and the nearest decoy, at their closest, in cup sizes
}

// Returns none if no key's cup ever moves.
pub fn measure(round: Round) -> Score? {
  var speeds = List<F64>(), clearances = List<F64>()
  for n, beat in round.beats {
    if beat.handoff() is not none { continue }
    for place in round.hidings[n] {
      if not beat.involves(place) { continue }
      speeds.push(speed_along(beat.tracks[place]))
      clearances.push(clearance_around(beat.tracks, place))
    }
  }

  if speeds.is_empty() { return none }
  Score { speed: mean(speeds), clearance: mean(clearances) }
}

// Each level is faster than the last by the same factor, which is how speed is felt.
pub fn Score.speed_level(self) -> F64 {
  1.0 + 9.0 * (@speed / easiest_speed).ln() / (hardest_speed / easiest_speed).ln()
}

pub fn Score.closeness_level(self) -> F64 {
  1.0 + 9.0 * (easiest_clearance - @clearance) / (easiest_clearance - hardest_clearance)
}

pub fn Score.level(self) -> F64 { (@speed_level() + @closeness_level()) / 2.0 }

// Without the rounding, a level just below zero would be written as -0.0.
pub fn level_text(level: F64) -> Text { level.round_to(1).to_fixed(1) }

fn speed_along(track: [Point]) -> F64 {
  var distance = 0.0
  for tick in 1..track.size { distance += track[tick - 1].distance_to(track[tick]) }
  seconds = F64(track.size - 1) / F64(ticks_per_second)
  distance / F64(cup_size) / seconds
}

// Every other cup is a decoy for this key, even one that hides another.
fn clearance_around(tracks: [Track], place: Place) -> F64 {
  var nearest = F64.infinity()
  for other, decoy in tracks {
    if other != place {
      nearest = min(nearest, closest_approach(tracks[place], decoy))
    }
  }

  nearest / F64(cup_size) - 1.0
}

fn mean(values: [F64]) -> F64 { values.sum() / F64(values.size) }
