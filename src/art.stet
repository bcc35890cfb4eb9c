// The drawings of the cups, the keys and the table.
import ./geometry { Point, cup_size }
import ./keys
import ./stage { Stage, leeway }
import ./svg { Time, first_lines, placed }

const width = 1280
const height = 720
const headline_width = 1240

// A game's pictures are taller by a strip for their controls, which then can't cover anything.
const strip_height = 80

// The part of the picture that the stage is scaled to fit, and the room that moves need around it.
const felt_center = Point { x: 640, y: 384 }
const felt_width = 1160
const felt_height = 544
const stage_margin = leeway + cup_size / 2

// How far below its cup's center a key lies.
const key_middle = 14

const paints = """
  <radialGradient id='felt' r='.7'><stop stop-color='#1f8562'/><stop offset='1' stop-color='#0b4435'/></radialGradient>
  <linearGradient id='lacquer'><stop stop-color='#8f1420'/><stop offset='.3' stop-color='#f2503f'/><stop offset='.55' stop-color='#d42a2c'/><stop offset='1' stop-color='#6e0e1c'/></linearGradient>
  <linearGradient id='brass'><stop stop-color='#a8741f'/><stop offset='.3' stop-color='#ffe9a3'/><stop offset='1' stop-color='#8a5a14'/></linearGradient>
  """

// All of this has to lie inside a circle of `geometry.cup_size` around the origin.
pub const solid_cup = """
  <path d='M-27 -39L-41 26A41 13 0 0 0 41 26L27 -39Z' fill='url(#lacquer)'/>
  <path d='M-39 17L-41 26A41 13 0 0 0 41 26L39 17A39 12 0 0 1 -39 17Z' fill='url(#brass)'/>
  <path d='M-30 -25L-31 -21A31 10 0 0 0 31 -21L30 -25A30 10 0 0 1 -30 -25Z' fill='url(#brass)'/>
  <ellipse cy='-39' rx='27' ry='9' fill='#f4705a'/>
  <ellipse cy='-39' rx='20' ry='6' fill='#c9302f'/>
  """

// The same outline, for the X-ray.
pub const glass_cup = """
  <g fill='#cdefff' fill-opacity='.16' stroke='#dff6ff' stroke-width='2' stroke-linejoin='round'>
  <path d='M-27 -39L-41 26A41 13 0 0 0 41 26L27 -39A27 9 0 0 1 -27 -39Z'/>
  <ellipse cy='-39' rx='27' ry='9' fill-opacity='.35'/>
  </g>
  """

// Draws whichever cup was given to `document`.
pub const cup = "<use href='#cup'/>"

// A key is small enough to be covered by a cup at the same point.
pub fn key(number: Int) -> Text {
  letter = keys.letter(number)
  size = 22 / letter.size + 2 * (letter.size - 1)
  shape = "M-3 9H35V27H29V19H25V25H19V19H-3A16 16 0 1 1 -3 9Z"
  "<g class='key'><path d='{shape}' fill='{keys.fill(number)}' stroke='#20242c' stroke-width='1.5'/>"
    + "<text x='-18' y='{key_middle + size / 3}' font-size='{size}' fill='#20242c'>{letter}</text></g>"
}

// The way that a key goes in one beat.
pub fn trail(number: Int, track: [Point]) -> Text {
  points = track.map(at => "{at.x},{at.y + key_middle}").join(" ")
  pen = "stroke='{keys.fill(number)}' stroke-width='6' stroke-linecap='round' opacity='.45'"
  "<polyline points='{points}' fill='none' {pen}/>"
}

// A mat and a number for each place.
pub fn mats(stage: Stage) -> Text {
  var drawing = ""
  for place, spot in stage.spots {
    mat = "<ellipse cy='26' rx='56' ry='22' fill='#000' opacity='.2'/>"
    number = "<text y='82' font-size='30' fill='#bfe8d2' opacity='.8'>{place + 1}</text>"
    drawing.add(placed(spot, mat + number))
  }

  drawing
}

// A long one is set smaller, to fit. A character averages less than 0.6 of the font's size in
// width.
pub fn headline(words: Str) -> Text {
  require not words.is_empty()

  size = min(38, headline_width * 10 / (6 * words.char_count()))
  "<text x='{width / 2}' y='60' font-size='{size}' fill='#fff4dc'>{words}</text>"
}

pub fn footnote(words: Str) -> Text {
  "<text x='{width / 2}' y='704' font-size='17' font-weight='normal' fill='#a9a3b8'>{words}</text>\n"
}

// A bar above the table that runs out over the given time.
pub fn countdown(start: Time, length: Int) -> Text {
  shrink =
    "<animate attributeName='width' values='480;0' begin='{start.offset()}' dur='{length}ms'/>"
  "<rect x='400' y='76' width='0' height='7' rx='3.5' fill='#ffd23f'>{shrink}</rect>\n"
}

// Words in the strip.
pub fn notice(words: Str, center: Int, color: Str = "#fff4dc") -> Text {
  "<text x='{center}' y='{height + 49}' font-size='36' fill='{color}'>{words}</text>"
}

pub fn button(words: Str, left: Int, button_width: Int) -> Text {
  "<rect x='{left}' y='{height + 4}' width='{button_width}' height='64' rx='16' fill='#ffd23f'/>"
    + notice(words, left + button_width / 2, color: "#17131f")
}

// Without the style, a double click anywhere would highlight some words.
fn strip(controls: Str) -> Text {
  "<style>text\{-webkit-user-select:none;user-select:none}</style>\n<g id='controls'>{controls}</g>\n"
}

fn scale_to_fit(corner: Point) -> F64 {
  require corner.x >= 0, corner.y >= 0

  // A cup reaches 50 from its center, which `compose` keeps within 80 of the box around the spots.
  spec across = F64(corner.x + 2 * 130) * result
  spec down = F64(corner.y + 2 * 130) * result

  // All of that fits inside the table's gold line, and nearly fills it one way or the other.
  claim 0.0 < across <= 1196.0 and 0.0 < down <= 554.0
  claim across >= 1100.0 or down >= 500.0

  min(
    F64(felt_width) / F64(corner.x + 2 * stage_margin),
    F64(felt_height) / F64(corner.y + 2 * stage_margin),
  )
}

// `on_table` is in the stage's coordinates, and `captions` and `controls` are in the picture's.
pub fn document(
  subtitle: Str?,
  cup_drawing: Str,
  stage: Stage,
  on_table: Str,
  captions: Str,
  controls: Str?,
) -> Text {
  corner = stage.far_corner()
  scale = scale_to_fit(corner)
  fit = "translate({felt_center.x} {felt_center.y}) scale({scale.to_fixed(5)}) "
    + "translate({-corner.x / 2} {-corner.y / 2})"
  (full_height, below) = match controls {
    some(drawing) => (height + strip_height, strip(drawing))
    none => (height, "")
  }

  attributes = "viewBox='0 0 {width} {full_height}' style='background:#17131f' "
    + "font-family='Verdana, DejaVu Sans, sans-serif' font-weight='bold' text-anchor='middle'"
  """
    {first_lines(attributes, subtitle)}
    <defs>
    {paints}
    <g id='cup'>
    {cup_drawing}
    </g>
    </defs>
    <rect width='{width}' height='{full_height}' fill='#17131f'/>
    <rect x='34' y='101' width='1212' height='570' rx='64' fill='url(#felt)' stroke='#6b4021' stroke-width='16'/>
    <rect x='42' y='109' width='1196' height='554' rx='56' fill='none' stroke='#d9ac55' stroke-width='2'/>
    <g transform='{fit}'>
    {on_table}</g>
    {captions}{below}</svg>

    """
}
