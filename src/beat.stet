// A beat is a set of moves that happen at the same time. It refuses any move that a guest couldn't
// follow, so the composer can propose whatever it likes.
import ./geometry { Point, Track, are_apart, are_clear, is_smooth, never_jumps, stay_apart }
import ./motion { Style, Ticks, cup_track, straight_track }
import ./moves { Move }
import ./stage { Place, Stage }

// A handoff lasts at least 0.8 seconds at any difficulty, so that the key can be seen.
pub const shortest_handoff = 32

// `tracks` and `ends` have an item for the cup that starts at each place, even if it stands still.
pub type Beat {
  pub readonly stage: Stage,
  pub readonly ticks: Ticks,
  pub readonly moves: List<Move>,
  pub readonly tracks: List<Track>,
  pub readonly ends: List<Place>,
  pub readonly slide: Track = [],  // of the key, if this is a handoff
}
  claim @tracks.size == @stage.spots.size and @ends.size == @stage.spots.size

  // Each cup travels from its place to its end, without jumping.
  claim every place in 0..@tracks.size {
    @tracks[place].size == @ticks + 1
      and 0 <= @ends[place] < @stage.spots.size
      and @tracks[place][0] == @stage.spots[place]
      and @tracks[place][@ticks] == @stage.spots[@ends[place]]
      and never_jumps(@tracks[place])
  }

  // No two cups overlap.
  claim every a in 0..@tracks.size, b in 0..@tracks.size {
    if a != b { stay_apart(@tracks[a], @tracks[b]) }
  }

  // The cups go where the moves say, and the others stay.
  claim every move in @moves { move.fits(@stage) }
  claim every move in @moves, place in 0..@ends.size {
    if move.involves(place) { @ends[place] == move.cup_after(place) }
  }
  claim every place in 0..@ends.size {
    @ends[place] == place or any move in @moves { move.involves(place) }
  }

  // A cup that isn't in a move stands still throughout, which is how the pictures draw it.
  claim every place in 0..@tracks.size {
    (any move in @moves { move.involves(place) })
      or every at in @tracks[place] { at == @stage.spots[place] }
  }

  // No cup is in two moves, so reading them one after another gives the same answer.
  claim every a in 0..@moves.size, b in 0..a, place in 0..@tracks.size {
    not (@moves[a].involves(place) and @moves[b].involves(place))
  }

  // Nothing else happens during a handoff, so nothing can cover the key or distract from it.
  claim every move in @moves {
    if move is :handoff(_, _) { @moves.size == 1 }
  }

  // A key that's handed off is seen passing between the two cups, over at least 0.8 seconds.
  claim every move in @moves {
    if move is :handoff(from, to) {
      @ticks * 10 >= 8 * 40
        and @slide.size == @ticks + 1
        and @slide[0] == @stage.spots[from]
        and @slide[@ticks] == @stage.spots[to]
        and passes_in_view(@slide, @tracks, from, to)
    }
  }

// A key fits in a cup's circle. It doesn't jump or touch a third cup, and at some tick it's clear
// of the other two as well.
pub spec fn passes_in_view(slide: [Point], tracks: [Track], from: Place, to: Place) -> Bool {
  never_jumps(slide)
    and (every other in 0..tracks.size {
      if other != from and other != to { stay_apart(slide, tracks[other]) }
    })
    and any tick in 0..slide.size { is_in_the_open(slide, tracks, tick) }
}

spec fn is_in_the_open(slide: [Point], tracks: [Track], tick: Int) -> Bool {
  every track in tracks { tick < track.size and are_apart(slide[tick], track[tick]) }
}

// Two cups that ended at the same place would overlap there.
pub proof fn cups_end_apart(beat: Beat, a: Place, b: Place) {
  require 0 <= a < beat.ends.size, 0 <= b < beat.ends.size
  claim if a != b { beat.ends[a] != beat.ends[b] }

  prove if a != b {
    are_apart(beat.tracks[a][beat.ticks], beat.tracks[b][beat.ticks])
  }
}

// A beat in which every cup stands still.
pub fn Beat.new(stage: Stage, ticks: Ticks) -> Beat {
  claim result.stage == stage and result.ticks == ticks and result.moves.is_empty()

  tracks = stage.spots.map(spot => List.filled(ticks + 1, spot))
  Beat { stage, ticks, moves: [], tracks, ends: stage.places() }
}

pub fn Beat.involves(self, place: Place) -> Bool { @moves.any(move => move.involves(place)) }

// The places that a key leaves and reaches, if this beat is a handoff.
pub fn Beat.handoff(self) -> (Place, Place)? {
  if @moves is [:handoff(from, to)] { (from, to) } else { none }
}

// Returns false if the move needs a cup that's busy, would make cups overlap or jump, or
// hands off a key that wouldn't be seen.
pub fn Beat.add(edit self, move: Move, style: Style) -> Bool {
  require move.fits(@stage)
  claim @stage == old @stage and @ticks == old @ticks
  claim if result { @moves == old @moves + [move] } else { self == old self }

  if not @moves.is_empty() and (move is :handoff(_, _) or @handoff() is not none) { return false }
  if move.places().any(place => @involves(place)) { return false }

  tracks = List.filled_by(@tracks.size, place => {
    if move.involves(place) {
      cup_track(@stage, move, style, @ticks, place)
    } else {
      @tracks[place]
    }
  })

  if not move.places().all(place => can_be_followed(tracks, place)) { return false }

  if move is :handoff(from, to) {
    slide = straight_track(@stage.spots[from], @stage.spots[to], @ticks)
    if @ticks < shortest_handoff or not can_be_seen(slide, tracks, from, to) { return false }
    @slide = slide
  }

  @ends = List.filled_by(@ends.size, place => {
    if move.involves(place) { move.cup_after(place) } else { @ends[place] }
  })

  @tracks = tracks
  @moves.push(move)
  true
}

fn can_be_followed(tracks: [Track], place: Place) -> Bool {
  claim if result { never_jumps(tracks[place]) }
  claim if result {
    every other in 0..tracks.size {
      if other != place {
        stay_apart(tracks[place], tracks[other]) and stay_apart(tracks[other], tracks[place])
      }
    }
  }

  for other, track in tracks {
    if other != place and not are_clear(tracks[place], track) { return false }
  }

  is_smooth(tracks[place])
}

fn can_be_seen(slide: [Point], tracks: [Track], from: Place, to: Place) -> Bool {
  claim if result { passes_in_view(slide, tracks, from, to) }

  if not is_smooth(slide) { return false }
  for other, track in tracks {
    if other != from and other != to and not are_clear(slide, track) { return false }
  }

  for tick, key in slide {
    if tracks.all(track => key.is_apart_from(track[tick])) { return true }
  }

  false
}
