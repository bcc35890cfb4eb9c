// The places where cups stand between moves. They're in staggered rows, so that any three mutual
// neighbors form an equilateral triangle that can turn without meeting the cups around it.
import ./geometry { Point, are_apart }

// The distance between neighboring places.
pub const spacing = 260
const row_height = 225

// How far a cup's center may go outside the box around the spots. The pictures leave room for it.
pub const leeway = 80

// A place's index, in reading order from 0. Guests see them numbered from 1.
pub type Place = Int

pub type Stage { pub readonly spots: List<Point> }
  // Cups that are standing still don't overlap.
  claim every a in 0..@spots.size, b in 0..@spots.size {
    if a != b { are_apart(@spots[a], @spots[b]) }
  }

pub fn Stage.new(cups: Int) -> Stage {
  require cups >= 2
  claim result.spots.size == cups

  // The layout is about twice as wide as it's deep, to suit a screen.
  rows = max(2, ((2 * cups).isqrt() + 1) / 2)
  columns = max(2, cups.ceil_div(rows))
  var spots = List<Point>()
  for place in 0..cups {
    invariant spots.size == place
    invariant every done in 0..place { is_at(spots[done], done / columns, done % columns) }

    (row, column) = (place / columns, place % columns)
    spots.push(Point { x: column * spacing + row % 2 * (spacing / 2), y: row * row_height })
  }

  prove every a in 0..cups, b in 0..cups {
    if a != b { are_apart(spots[a], spots[b]) }
  } by {
    cells_are_apart(spots[a], a / columns, a % columns, spots[b], b / columns, b % columns)
  }

  Stage { spots }
}

spec fn is_at(spot: Point, row: Int, column: Int) -> Bool {
  spot.x == column * spacing + row % 2 * (spacing / 2) and spot.y == row * row_height
}

proof fn cells_are_apart(a: Point, a_row: Int, a_column: Int, b: Point, b_row: Int, b_column: Int) {
  require is_at(a, a_row, a_column), is_at(b, b_row, b_column)
  claim if a_row != b_row or a_column != b_column { are_apart(a, b) }
}

pub fn Stage.cups(self) -> Int { @spots.size }

pub fn Stage.are_neighbors(self, a: Place, b: Place) -> Bool {
  a != b and @spots[a].distance_to(@spots[b]) <= F64(spacing)
}

pub fn Stage.neighbors(self, place: Place) -> List<Place> {
  @places().filter(other => @are_neighbors(place, other))
}

pub fn Stage.places(self) -> List<Place> { List.filled_by(@cups(), place => place) }

// The bottom right corner of the box around the spots. Its top left corner is the origin.
pub fn Stage.far_corner(self) -> Point {
  claim result.x >= 0 and result.y >= 0
  claim every at in @spots { at.x <= result.x and at.y <= result.y }
  claim result.x == 0 or any at in @spots { at.x == result.x }
  claim result.y == 0 or any at in @spots { at.y == result.y }

  var corner = Point { x: 0, y: 0 }
  for at in @spots {
    corner = Point { x: max(corner.x, at.x), y: max(corner.y, at.y) }
  }

  corner
}
