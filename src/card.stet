// The card that each guest fills in. It's measured in millimeters, for a page of A4.
import ./keys
import ./svg { first_lines }

const page_width = 210
const page_height = 297
const margin = 15

// These leave room for twelve rounds and the total.
const grid_top = 88
const row_height = 14

// This isn't told the seed, or anything else that could give a round away.
pub fn card_svg(rounds: Int, key_count: Int) -> Text {
  attributes = "width='{page_width}mm' height='{page_height}mm' "
    + "viewBox='0 0 {page_width} {page_height}' "
    + "font-family='Verdana, DejaVu Sans, sans-serif' text-anchor='middle'"

  // The page has no margin of its own, or a browser would spill the card onto a second one.
  """
    {first_lines(attributes, subtitle: "card")}
    <style>@page\{size:A4;margin:0}</style>
    <rect width='{page_width}' height='{page_height}' fill='#fff'/>
    {heading()}{grid(rounds, key_count)}</svg>

    """
}

fn heading() -> Text {
  center = page_width / 2
  words("Follow the Hidden Key", center, 27, size: 10)
    + words("Name", margin + 10, 46)
    + "<path d='M{margin + 22} 47H{page_width - margin}' stroke='#000' stroke-width='.4'/>\n"
    + words("Write the number of each key's cup", center, 58, size: 5)
    + words("One point for each key you find", center, 66, size: 5)
}

// There's a column for the round's number, one for each key, and one for the points.
fn grid(rounds: Int, key_count: Int) -> Text {
  width = (page_width - 2 * margin) / (key_count + 2)
  lefts = List.filled_by(key_count + 2, column => margin + column * width)
  middles = lefts.map(left => left + width / 2)
  points = key_count + 1

  var drawing = words("Round", middles[0], grid_top - 3)
  for key in 0..key_count {
    drawing.add(words(keys.letter(key), middles[key + 1], grid_top - 11, size: 7))
    drawing.add(words(keys.color_name(key), middles[key + 1], grid_top - 3))
  }

  drawing.add(words("Points", middles[points], grid_top - 3))

  var top = grid_top
  for round in 1..=rounds {
    drawing.add(words("{round}", middles[0], top + 9))
    for left in lefts[1..] { drawing.add(empty_box(left, top, width)) }
    top += row_height
  }

  drawing + words("Total", middles[points - 1], top + 9) + empty_box(lefts[points], top, width)
}

fn words(text: Str, x: Int, y: Int, size: Int = 6) -> Text {
  "<text x='{x}' y='{y}' font-size='{size}'>{text}</text>\n"
}

fn empty_box(left: Int, top: Int, width: Int) -> Text {
  "<rect x='{left}' y='{top}' width='{width}' height='{row_height}' fill='none' stroke='#000' stroke-width='.4'/>\n"
}
