// A round is its beats, and where every key is between them.
import ./beat { Beat, cups_end_apart, passes_in_view }
import ./geometry { Track, never_jumps, stay_apart }
import ./stage { Place, Stage }

// The place of each key.
pub type Hiding = List<Place>

// `hidings[n]` says where the keys are after n beats.
pub type Round {
  pub readonly stage: Stage,
  pub readonly beats: List<Beat>,
  pub readonly hidings: List<Hiding>,
}
  claim @hidings.size == @beats.size + 1
  claim every beat in @beats { beat.stage == @stage }

  // Between beats, no key is lost or added, and each has a cup to itself.
  claim every hiding in @hidings {
    hiding.size == @hidings[0].size and is_hidden(hiding, @stage)
  }

  // A key never moves in a way that guests aren't shown.
  claim every n in 0..@beats.size, key in 0..@hidings[n].size {
    is_shown(@beats[n], @hidings[n][key], @hidings[n + 1][key])
  }

  // A handoff always has a key to show.
  claim every n in 0..@beats.size {
    if @beats[n].handoff() is some((from, _)) { @hidings[n].has(from) }
  }

spec fn is_hidden(hiding: [Place], stage: Stage) -> Bool {
  (every place in hiding { 0 <= place < stage.spots.size })
    and every a in 0..hiding.size, b in 0..hiding.size {
      if a != b { hiding[a] != hiding[b] }
    }
}

// What a guest concludes about a key that was at `before`: it went where it was seen to slide, or
// else to where the cup that covered it came to rest.
spec fn is_shown(beat: Beat, before: Place, after: Place) -> Bool {
  if beat.moves is [:handoff(from, to)] and from == before {
    after == to
  } else {
    beat.tracks[before][beat.ticks] == beat.stage.spots[after]
  }
}

pub fn Round.new(stage: Stage, start: [Place]) -> Round {
  require every place in start { 0 <= place < stage.spots.size }
  require every a in 0..start.size, b in 0..start.size {
    if a != b { start[a] != start[b] }
  }

  claim result.stage == stage and result.beats.is_empty() and result.hidings[0] == start

  Round { stage, beats: [], hidings: [start] }
}

pub fn Round.start(self) -> [Place] { @hidings[0] }

// Where the keys are after the last beat.
pub fn Round.answer(self) -> [Place] { @hidings[@beats.size] }

pub fn Round.ticks(self) -> Int { @beats.sum(beat => beat.ticks) }

// Half of `ticks` has passed after `count` beats, and not after any fewer.
pub spec fn is_halfway(beats: [Beat], count: Int, ticks: Int) -> Bool {
  0 <= count <= beats.size
    and 2 * beats[..count].sum(beat => beat.ticks) >= ticks
    and every fewer in 0..count { 2 * beats[..fewer].sum(beat => beat.ticks) < ticks }
}

// How many beats it takes for at least half of the shuffle to pass.
pub fn Round.halfway(self) -> Int {
  claim is_halfway(@beats, result, @beats.sum(beat => beat.ticks))

  ticks = @ticks()
  var passed = 0
  for n, beat in @beats {
    if 2 * passed >= ticks { return n }
    passed += beat.ticks
  }

  @beats.size
}

// Where a key is at each tick of beat n.
pub fn Round.key_track(self, n: Int, key: Int) -> Track {
  require 0 <= n < @beats.size, 0 <= key < @hidings[0].size

  spec beat = @beats[n]
  spec place = @hidings[n][key]

  // It goes from one hiding place to the next without jumping.
  claim result.size == beat.ticks + 1 and never_jumps(result)
  claim result[0] == @stage.spots[place]
    and result[beat.ticks] == @stage.spots[@hidings[n + 1][key]]

  // It's under exactly one cup, or visibly passing between two.
  claim if beat.moves is [:handoff(from, to)] and from == place {
    passes_in_view(result, beat.tracks, from, to)
  } else {
    result == beat.tracks[place] and every other in 0..beat.tracks.size {
      if other != place { stay_apart(result, beat.tracks[other]) }
    }
  }

  if @beats[n].handoff() is some((from, _)) and from == @hidings[n][key] {
    @beats[n].slide
  } else {
    @beats[n].tracks[@hidings[n][key]]
  }
}

// Whether there's a key to hand off at `from`, and room for it at `to`.
pub fn Round.can_hand_off(self, from: Place, to: Place) -> Bool {
  @answer().has(from) and not @answer().has(to)
}

pub fn Round.add(edit self, take beat: Beat) {
  require beat.stage == @stage
  require if beat.handoff() is some((from, to)) { @can_hand_off(from, to) }
  claim @beats == old @beats + [old beat] and @stage == old @stage
  claim @hidings[0] == (old @hidings)[0]

  next = @answer().map(place => key_after(beat, place))
  prove every a in 0..next.size, b in 0..next.size {
    if a != b { next[a] != next[b] }
  } by {
    cups_end_apart(beat, @answer()[a], @answer()[b])
  }

  @hidings.push(next)
  @beats.push(beat)
}

fn key_after(beat: Beat, place: Place) -> Place {
  if beat.handoff() is some((from, to)) and place == from { to } else { beat.ends[place] }
}
