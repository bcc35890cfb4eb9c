// A beat is a set of moves that happen at the same time. It refuses any move that a guest couldn't
// follow, so the composer can propose whatever it likes.
import ./geometry { Track, are_apart, are_clear, is_smooth, never_jumps, stay_apart }
import ./motion { Style, Ticks, cup_track }
import ./moves { Move }
import ./stage { Place, Stage }

// `tracks` and `ends` have an item for the cup that starts at each place, even if it stands still.
pub type Beat {
  pub readonly stage: Stage,
  pub readonly ticks: Ticks,
  pub readonly moves: List<Move>,
  pub readonly tracks: List<Track>,
  pub readonly ends: List<Place>,
}
  claim @tracks.size == @stage.spots.size and @ends.size == @stage.spots.size

  // Each cup travels from its place to its end, without jumping.
  claim every place in 0..@tracks.size {
    @tracks[place].size == @ticks + 1
      and 0 <= @ends[place] < @stage.spots.size
      and @tracks[place][0] == @stage.spots[place]
      and @tracks[place][@ticks] == @stage.spots[@ends[place]]
      and never_jumps(@tracks[place])
  }

  // No two cups overlap.
  claim every a in 0..@tracks.size, b in 0..@tracks.size {
    if a != b { stay_apart(@tracks[a], @tracks[b]) }
  }

  // The cups go where the moves say, and the others stay.
  claim every move in @moves { move.fits(@stage) }
  claim every move in @moves, place in 0..@ends.size {
    if move.involves(place) { @ends[place] == move.cup_after(place) }
  }
  claim every place in 0..@ends.size {
    @ends[place] == place or any move in @moves { move.involves(place) }
  }

  // Nothing else happens during a handoff, so nothing can cover the key or distract from it.
  claim every move in @moves {
    if move is :handoff(_, _) { @moves.size == 1 }
  }

// Two cups that ended at the same place would overlap there.
pub proof fn cups_end_apart(beat: Beat, a: Place, b: Place) {
  require 0 <= a < beat.ends.size, 0 <= b < beat.ends.size
  claim if a != b { beat.ends[a] != beat.ends[b] }

  prove if a != b {
    are_apart(beat.tracks[a][beat.ticks], beat.tracks[b][beat.ticks])
  }
}

// A beat in which every cup stands still.
pub fn Beat.new(stage: Stage, ticks: Ticks) -> Beat {
  claim result.stage == stage and result.ticks == ticks and result.moves.is_empty()

  tracks = stage.spots.map(spot => List.filled(ticks + 1, spot))
  Beat { stage, ticks, moves: [], tracks, ends: stage.places() }
}

pub fn Beat.involves(self, place: Place) -> Bool { @moves.any(move => move.involves(place)) }

// The places that a key leaves and reaches, if this beat is a handoff.
pub fn Beat.handoff(self) -> (Place, Place)? {
  if @moves is [:handoff(from, to)] { (from, to) } else { none }
}

// Returns false if the move needs a cup that's busy, or would make cups overlap or jump.
pub fn Beat.add(edit self, move: Move, style: Style) -> Bool {
  require move.fits(@stage)
  claim @stage == old @stage and @ticks == old @ticks
  claim if result { @moves == old @moves + [move] } else { self == old self }

  if not @moves.is_empty() and (move is :handoff(_, _) or @handoff() is not none) { return false }
  if move.places().any(place => @involves(place)) { return false }

  tracks = List.filled_by(@tracks.size, place => {
    if move.involves(place) {
      cup_track(@stage, move, style, @ticks, place)
    } else {
      @tracks[place]
    }
  })

  if not move.places().all(place => can_be_followed(tracks, place)) { return false }

  @ends = List.filled_by(@ends.size, place => {
    if move.involves(place) { move.cup_after(place) } else { @ends[place] }
  })

  @tracks = tracks
  @moves.push(move)
  true
}

fn can_be_followed(tracks: [Track], place: Place) -> Bool {
  claim if result { never_jumps(tracks[place]) }
  claim if result {
    every other in 0..tracks.size {
      if other != place {
        stay_apart(tracks[place], tracks[other]) and stay_apart(tracks[other], tracks[place])
      }
    }
  }

  for other, track in tracks {
    if other != place and not are_clear(tracks[place], track) { return false }
  }

  is_smooth(tracks[place])
}
