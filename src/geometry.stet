// Points in the picture, and the rules that keep moving cups distinguishable.

// Each cup is drawn inside a circle of this diameter, so cups whose centers are this far apart
// can't overlap.
pub const cup_size = 100

// The furthest that a cup may travel in one tick. It's less than half of `cup_size`, so after a
// tick each cup is nearer to where it was than any other cup is.
pub const longest_step = 49

// x grows to the right, and y grows downward.
pub data Point { x: Int, y: Int }

// Where something is at each tick. Between ticks it moves steadily, in a straight line.
pub type Track = List<Point>

pub fn Point.distance_to(self, other: Point) -> F64 { F64(dot(self, other, self, other)).sqrt() }

// The least distance between two things that follow these tracks, which may be between ticks.
pub fn closest_approach(a: [Point], b: [Point]) -> F64 {
  require a.size == b.size, a.size >= 2

  var least = F64.infinity()
  for tick in 1..a.size {
    // Their offset goes steadily from u to v, so its squared length follows a parabola.
    uu = dot(a[tick - 1], b[tick - 1], a[tick - 1], b[tick - 1])
    uv = dot(a[tick - 1], b[tick - 1], a[tick], b[tick])
    vv = dot(a[tick], b[tick], a[tick], b[tick])
    squared = if uv >= min(uu, vv) {
      F64(min(uu, vv))  // It's lowest at one end of the tick.
    } else {
      F64(uu) - F64(uu - uv).powi(2) / F64(uu - 2 * uv + vv)
    }

    least = min(least, squared)
  }

  least.sqrt()
}

// The dot product of the offset from a to b and the offset from c to d.
fn dot(a: Point, b: Point, c: Point, d: Point) -> Int {
  (b.x - a.x) * (d.x - c.x) + (b.y - a.y) * (d.y - c.y)
}

spec fn exact_dot(a: Point, b: Point, c: Point, d: Point) -> Int {
  (b.x - a.x) * (d.x - c.x) + (b.y - a.y) * (d.y - c.y)
}

pub spec fn are_apart(a: Point, b: Point) -> Bool { exact_dot(a, b, a, b) >= cup_size * cup_size }

pub fn Point.is_apart_from(self, other: Point) -> Bool {
  claim result == are_apart(self, other)

  dot(self, other, self, other) >= cup_size * cup_size
}

// Two cups are apart at both ends of the tick that leads up to `tick`, and haven't swung around
// each other so far that they could have touched in between.
spec fn is_safe_tick(a: [Point], b: [Point], tick: Int) -> Bool {
  are_apart(a[tick - 1], b[tick - 1])
    and exact_dot(a[tick - 1], b[tick - 1], a[tick], b[tick]) >= cup_size * cup_size
    and are_apart(a[tick], b[tick])
}

pub spec fn stay_apart(a: [Point], b: [Point]) -> Bool {
  a.size == b.size and every tick in 1..a.size { is_safe_tick(a, b, tick) }
}

pub fn are_clear(a: [Point], b: [Point]) -> Bool {
  require a.size == b.size
  claim result == stay_apart(a, b)

  for tick in 1..a.size {
    invariant every done in 1..tick { is_safe_tick(a, b, done) }

    if dot(a[tick - 1], b[tick - 1], a[tick - 1], b[tick - 1]) < cup_size * cup_size
        or dot(a[tick - 1], b[tick - 1], a[tick], b[tick]) < cup_size * cup_size
        or dot(a[tick], b[tick], a[tick], b[tick]) < cup_size * cup_size {
      return false
    }
  }

  true
}

// Cups that `stay_apart` don't overlap at any instant, even between ticks. The instant splits the
// tick in the ratio `gone` to `left`, and all lengths are multiplied by `gone + left`.
pub proof fn never_overlap(a: [Point], b: [Point], tick: Int, gone: Int, left: Int) {
  require stay_apart(a, b), 1 <= tick < a.size, gone >= 0, left >= 0

  spec across = left * (b[tick - 1].x - a[tick - 1].x) + gone * (b[tick].x - a[tick].x)
  spec down = left * (b[tick - 1].y - a[tick - 1].y) + gone * (b[tick].y - a[tick].y)
  spec diameter = (gone + left) * cup_size
  claim across * across + down * down >= diameter * diameter

  blend_is_long(
    b[tick - 1].x - a[tick - 1].x,
    b[tick - 1].y - a[tick - 1].y,
    b[tick].x - a[tick].x,
    b[tick].y - a[tick].y,
    left,
    gone,
  )
}

// The squared length of s·u + t·v is a weighted sum of u·u, u·v and v·v, so their bound carries
// over.
proof fn blend_is_long(ux: Int, uy: Int, vx: Int, vy: Int, s: Int, t: Int) {
  spec bound = cup_size * cup_size
  spec uu = ux * ux + uy * uy
  spec uv = ux * vx + uy * vy
  spec vv = vx * vx + vy * vy

  require uu >= bound, uv >= bound, vv >= bound, s >= 0, t >= 0

  spec x = s * ux + t * vx
  spec y = s * uy + t * vy
  claim x * x + y * y >= ((t + s) * cup_size) * ((t + s) * cup_size)
}

pub spec fn never_jumps(track: [Point]) -> Bool {
  every tick in 1..track.size {
    exact_dot(track[tick - 1], track[tick], track[tick - 1], track[tick])
      <= longest_step * longest_step
  }
}

pub fn is_smooth(track: [Point]) -> Bool {
  claim result == never_jumps(track)

  for tick in 1..track.size {
    (from, to) = (track[tick - 1], track[tick])
    if dot(from, to, from, to) > longest_step * longest_step { return false }
  }

  true
}

// After a tick, the cup that's nearest to where a cup was is that same cup, so that a guest can
// always tell which is which.
pub proof fn never_mistaken(a: [Point], b: [Point], tick: Int) {
  require stay_apart(a, b), never_jumps(a), 1 <= tick < a.size

  spec was = a[tick - 1]
  claim exact_dot(was, a[tick], was, a[tick]) < exact_dot(was, b[tick], was, b[tick])

  sum_is_short(was.x - a[tick].x, was.y - a[tick].y, b[tick].x - was.x, b[tick].y - was.y)
}

// The squared length of u + v is at most twice the sum of theirs.
proof fn sum_is_short(ux: Int, uy: Int, vx: Int, vy: Int) {
  claim (ux + vx) * (ux + vx) + (uy + vy) * (uy + vy) <= 2 * (ux * ux + uy * uy + vx * vx + vy * vy)
}
