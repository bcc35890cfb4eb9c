// Makes up rounds at random. It can propose any move, since beats refuse the unfair ones.
import random { Rng }
import ./beat { Beat, shortest_handoff }
import ./motion { Style }
import ./moves { Move }
import ./round { Round }
import ./stage { Place, Stage }

// A handoff shows where its key is, so a late one would give the answer away.
const handoff_deadline_percent = 60

// Any narrower and fast cups might touch. Any wider and they'd be nearer to those standing by.
const narrowest_gap = 108.0
const widest_gap = 151.0

// How to shuffle, at an intensity that's on the same scale as difficulty.
data Manner {
  pace: F64,         // ticks in a beat
  gap: F64,          // between the centers of cups that pass each other
  busy_share: F64,   // of the cups that move in a beat
  feint_share: F64,  // of the moves
}

fn Manner.new(intensity: F64, edit rng: Rng) -> Manner {
  heat = (intensity - 1.0) / 9.0

  // A short round has only a few possible speeds, so the gap has to vary by itself for every score
  // to be within reach.
  gap = 147.0 - 39.0 * heat + F64(rng.between(-4, 4))
  Manner {
    pace: 63.0 * 0.25.pow(heat),
    gap: gap.clamp(narrowest_gap, widest_gap),
    busy_share: 0.3 + 0.6 * heat,
    feint_share: 0.12 + 0.15 * heat,
  }
}

// What has been shuffled lately, which the next beat tries to differ from.
data History {
  last_moved: List<Int>,           // for each place, when its last move ended
  last_groups: List<List<Place>>,  // the places of each move in the last beat, sorted
}

fn History.record(edit self, beat: Beat, now: Int) {
  @last_groups = beat.moves.map(move => move.places().sorted())
  for group in @last_groups {
    for place in group { @last_moved[place] = now }
  }
}

fn History.is_repeat(self, move: Move) -> Bool { @last_groups.has(move.places().sorted()) }

// Every handoff ends within the first 60% of a shuffle that lasts for `ticks`.
pub spec fn hands_off_early(beats: [Beat], ticks: Int) -> Bool {
  every n in 0..beats.size {
    if beats[n].moves is [:handoff(_, _)] {
      beats[..n + 1].sum(beat => beat.ticks) * 100 <= ticks * 60
    }
  }
}

// Returns none if the intensity is so high that no move can be followed.
pub fn draft(stage: Stage, keys: Size, ticks: Int, intensity: F64, edit rng: Rng) -> Round? {
  require keys <= stage.cups(), ticks >= 1
  claim if result is some(round) { hands_off_early(round.beats, ticks) }
  claim if result is some(round) {
    round.stage == stage
      and round.hidings[0].size == keys
      and round.beats.sum(beat => beat.ticks) == ticks
  }

  manner = Manner(intensity, edit rng)
  var round = Round(stage, rng.sample(stage.places(), keys))
  var history = History { last_moved: List.filled(stage.cups(), 0), last_groups: [] }
  var now = 0, shuffles_to_handoff = rng.between(2, 4)
  while now < ticks {
    invariant now == round.beats.sum(beat => beat.ticks) and hands_off_early(round.beats, ticks)
    invariant now <= ticks and round.stage == stage and round.hidings[0].size == keys

    length = beat_length(ticks - now, manner.pace, edit rng)
    handoff_length = max(length, shortest_handoff)
    is_early = (now + handoff_length) * 100 <= ticks * handoff_deadline_percent
    if shuffles_to_handoff <= 0 and is_early and keys < stage.cups() {
      round.add(handoff_beat(round, handoff_length, edit rng))
      now += handoff_length
      shuffles_to_handoff = rng.between(5, 9)
    } else {
      beat = try shuffle_beat(stage, length, manner, history, edit rng)
      now += length
      history.record(beat, now)
      round.add(beat)
      shuffles_to_handoff -= 1
    }
  }

  round
}

// Shares the time that's left among beats of about `pace`, with a slightly uneven rhythm.
fn beat_length(ticks_left: Int, pace: F64, edit rng: Rng) -> Int {
  beats_left = (F64(ticks_left) / pace).round().to_int_clamped(1, ticks_left)
  even = ticks_left / beats_left
  if beats_left == 1 { even } else { even + rng.between(-(even / 8), even / 8) }
}

// This isn't told where the keys are, so a guest can't learn that from which cups are moved.
fn shuffle_beat(
  stage: Stage,
  ticks: Int,
  manner: Manner,
  history: History,
  edit rng: Rng,
) -> Beat? {
  claim if result is some(beat) { beat.ticks == ticks and beat.handoff() is none }

  // Cups that have rested longest go first, which keeps every key in play.
  var leaders = stage.places()
  rng.shuffle(edit leaders)
  leaders.sort_by(place => history.last_moved[place])

  cups_per_move = 2.3
  wanted = (F64(stage.cups()) * manner.busy_share / cups_per_move + rng.float()).floor()
  var beat = Beat(stage, ticks)
  for leader in leaders {
    invariant beat.ticks == ticks and every move in beat.moves { move is not :handoff(_, _) }

    proposals = List
      .filled_by(4, _ => propose_move(beat, leader, manner, edit rng))
      .filter_map(proposal => proposal)
    fresh = proposals.filter(proposal => not history.is_repeat(proposal))

    // With few cups there may be no way to avoid a repeat, and the beat can't be left empty.
    if fresh.is_empty() and not beat.moves.is_empty() { continue }
    move = fresh.first() else proposals.first() else continue
    is_added = beat.add(move, Style { gap: manner.gap, is_clockwise: rng.chance(0.5) })
    if is_added and F64(beat.moves.size) >= wanted { break }
  }

  if beat.moves.is_empty() { none } else { beat }
}

// Returns none if the leader is busy, or all its neighbors are.
fn propose_move(beat: Beat, leader: Place, manner: Manner, edit rng: Rng) -> Move? {
  claim result is not some(:handoff(_, _))

  if beat.involves(leader) { return none }
  free = beat.stage.neighbors(leader).filter(place => not beat.involves(place))
  partner = try rng.choice(free)
  if rng.chance(manner.feint_share) { return :feint(leader, partner) }

  thirds = free.filter(place => beat.stage.are_neighbors(place, partner))
  if rng.chance(0.4) and rng.choice(thirds) is some(third) { return :turn(leader, partner, third) }
  :swap(leader, partner)
}

fn handoff_beat(round: Round, ticks: Int, edit rng: Rng) -> Beat {
  claim result.ticks == ticks

  handoffs = round.answer().flat_map(from => {
    empty = round.stage.neighbors(from).filter(to => round.can_hand_off(from, to))
    empty.map(to => Move.handoff(from, to))
  })

  move = rng.choice(handoffs) else panic("some key is next to an empty cup")

  var beat = Beat(round.stage, ticks)
  if not beat.add(move, Style { gap: 0.0, is_clockwise: true }) {
    panic("a key can always be handed to a neighbor")
  }

  beat
}
