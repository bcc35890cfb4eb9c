// How guests tell the keys apart. Each has a letter as well as a color, for those who can't tell
// the colors apart and for rounds with more keys than colors.

table Color | fill: Str {
  gold      | "#ffd23f"
  blue      | "#5cc8ff"
  pink      | "#ff9ad5"
  white     | "#f4f4f0"
  orange    | "#ff9440"
  lime      | "#b8f050"
  violet    | "#c0a0ff"
}

fn color(key: Int) -> Color { Color.all[key % Color.all.size] }

pub fn fill(key: Int) -> Str { color(key).fill }

pub fn color_name(key: Int) -> Str { color(key).name }

// A to Z, and then AA, AB and so on.
pub fn letter(key: Int) -> Text {
  last = Char(u8(Int('A') + key % 26))
  if key < 26 { "{last}" } else { "{letter(key / 26 - 1)}{last}" }
}

pub fn name(key: Int) -> Text { "{color_name(key)} key {letter(key)}" }

expect [0, 25, 26, 27, 701, 702].map(key => letter(key)) == ["A", "Z", "AA", "AB", "ZZ", "AAA"]
expect name(1) == "blue key B"
expect name(7) == "gold key H"
