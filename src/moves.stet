// What each move does to the cups, leaving aside how it looks.
import ./stage { Place, Stage }

pub type Move =
  | swap(Place, Place)
  | turn(Place, Place, Place)  // Each cup goes to the next place, and the last to the first.
  | feint(Place, Place)        // It starts like a swap, but the cups go back.
  | handoff(Place, Place)      // Both cups lift, and a key slides from the first to the second.

pub fn Move.places(self) -> List<Place> {
  match self {
    :swap(a, b) | :feint(a, b) | :handoff(a, b) => [a, b]
    :turn(a, b, c) => [a, b, c]
  }
}

pub fn Move.involves(self, place: Place) -> Bool {
  match self {
    :swap(a, b) | :feint(a, b) | :handoff(a, b) => place == a or place == b
    :turn(a, b, c) => place == a or place == b or place == c
  }
}

// Where the cup that starts at `place` ends up.
pub fn Move.cup_after(self, place: Place) -> Place {
  match self {
    :swap(a, b) => if place == a { b } else if place == b { a } else { place }
    :turn(a, b, c) => if place == a {
      b
    } else if place == b {
      c
    } else if place == c {
      a
    } else {
      place
    }
    :feint(_, _) | :handoff(_, _) => place
  }
}

// Whether the move's places are on the stage, and are all different.
pub fn Move.fits(self, stage: Stage) -> Bool {
  are_different = match self {
    :swap(a, b) | :feint(a, b) | :handoff(a, b) => a != b
    :turn(a, b, c) => a != b and b != c and c != a
  }

  are_different and @places().all(place => 0 <= place < stage.cups())
}

pub fn Move.description(self) -> Text {
  match self {
    :swap(a, b) => "swap {a + 1} and {b + 1}"
    :turn(a, b, c) => "turn {a + 1} to {b + 1} to {c + 1}"
    :feint(a, b) => "feint {a + 1} and {b + 1}"
    :handoff(from, to) => "hand off from {from + 1} to {to + 1}"
  }
}

test "each move takes the cups where its name says" {
  expect [0, 1, 2, 3].map(place => Move.swap(0, 2).cup_after(place)) == [2, 1, 0, 3]
  expect [0, 1, 2, 3].map(place => Move.turn(0, 2, 1).cup_after(place)) == [2, 0, 1, 3]
  expect [0, 1, 2, 3].map(place => Move.feint(0, 2).cup_after(place)) == [0, 1, 2, 3]
  expect Move.handoff(0, 2).cup_after(0) == 0
}

expect Move.turn(0, 1, 2).fits(Stage.new(3))
expect not Move.turn(0, 1, 0).fits(Stage.new(3))
expect not Move.swap(0, 3).fits(Stage.new(3))
expect Move.turn(0, 3, 1).description() == "turn 1 to 4 to 2"
