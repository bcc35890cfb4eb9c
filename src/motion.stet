// How each move looks: the tracks of its cups, and of a key that's handed off.
import math { pi, tau }
import ./geometry { Point, Track }
import ./moves { Move }
import ./stage { Place, Stage, spacing }

pub const ticks_per_second = 40

// How high a cup rises to show what's under it.
pub const lift_height = 58

// The part of a handoff that the cups spend rising, and again falling.
const lifting_share = 0.2

pub type Ticks = Int where it >= 1

// The choices that change how a move looks, but not what it does.
pub data Style {
  gap: F64,  // how near each other the cups' centers come
  is_clockwise: Bool,
}

// The track of the cup that starts at `place`, which is one of the move's.
pub fn cup_track(stage: Stage, move: Move, style: Style, ticks: Ticks, place: Place) -> Track {
  require move.fits(stage), 0 <= place < stage.cups()
  claim result.size == ticks + 1
  claim result[0] == stage.spots[place]
  claim result[ticks] == stage.spots[move.cup_after(place)]

  start = stage.spots[place]
  center = middle(move.places().map(each => stage.spots[each]))
  half_turn = if style.is_clockwise { pi } else { -pi }
  track_between(start, stage.spots[move.cup_after(place)], ticks, time => {
    progress = ease(time)
    match move {
      :swap(_, _) => swirl(start, center, half_turn, style.gap, progress)
      // It follows a swap's curve to the halfway point, so that the track doesn't give it away.
      :feint(_, _) => swirl(start, center, half_turn, style.gap, 2.0 * progress * (1.0 - progress))
      :turn(a, b, c) => {
        sweep = turn_angle(stage.spots[a], stage.spots[b], stage.spots[c], style.is_clockwise)
        swirl(start, center, sweep, style.gap, progress)
      }
      :handoff(_, _) => {
        height = F64(lift_height) * ease(min(1.0, min(time, 1.0 - time) / lifting_share))
        Point { x: start.x, y: start.y - nearest(height) }
      }
    }
  })
}

// A straight line, with a wait at each end. A key that's handed off follows one, and so moves only
// while its two cups are fully raised. So do all the cups, when they rise or come down together.
pub fn straight_track(from: Point, to: Point, ticks: Ticks) -> Track {
  claim result.size == ticks + 1 and result[0] == from and result[ticks] == to

  track_between(from, to, ticks, time => {
    progress = ease(((time - lifting_share) / (1.0 - 2.0 * lifting_share)).clamp(0.0, 1.0))
    Point {
      x: from.x + nearest(F64(to.x - from.x) * progress),
      y: from.y + nearest(F64(to.y - from.y) * progress),
    }
  })
}

// Samples a curve at times between 0 and 1. The two ends are exact, whatever the rounding.
fn track_between(start: Point, end: Point, ticks: Ticks, curve: fn(F64) -> Point) -> Track {
  claim result.size == ticks + 1 and result[0] == start and result[ticks] == end

  var track: Track = [start]
  for tick in 1..ticks { track.push(curve(F64(tick) / F64(ticks))) }
  track.push(end)
  track
}

// Carries a cup around `center`, and draws it inward so that halfway it's `gap` from its partners.
fn swirl(start: Point, center: (F64, F64), sweep: F64, gap: F64, progress: F64) -> Point {
  (x, y) = (F64(start.x) - center.0, F64(start.y) - center.1)
  angle = sweep * progress
  scale = 1.0 - (1.0 - gap / F64(spacing)) * (pi * progress).sin()
  Point {
    x: nearest(center.0 + scale * (x * angle.cos() - y * angle.sin())),
    y: nearest(center.1 + scale * (x * angle.sin() + y * angle.cos())),
  }
}

// The angle that takes a to b around the middle of the triangle. In one direction that's a third
// of a circle, and in the other it's two thirds.
fn turn_angle(a: Point, b: Point, c: Point, is_clockwise: Bool) -> F64 {
  are_in_clockwise_order = (b.x - a.x) * (c.y - a.y) > (b.y - a.y) * (c.x - a.x)
  clockwise_angle = if are_in_clockwise_order { tau / 3.0 } else { 2.0 * tau / 3.0 }
  if is_clockwise { clockwise_angle } else { clockwise_angle - tau }
}

fn middle(points: [Point]) -> (F64, F64) {
  count = F64(points.size)
  (F64(points.sum(point => point.x)) / count, F64(points.sum(point => point.y)) / count)
}

fn ease(time: F64) -> F64 { (1.0 - (pi * time).cos()) / 2.0 }

fn nearest(value: F64) -> Int { value.round().to_int() else panic("a coordinate is finite") }
