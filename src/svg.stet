// The pieces of SVG that the pictures are built from. Lengths are in milliseconds.
//
// This builds Text, because Html allows no values in an animation's attributes. Nothing needs
// escaping, since only numbers and the program's own words go in.
import ./geometry { Point }
import ./motion { ticks_per_second }

pub const tick_ms = 1000 / ticks_per_second

// Every picture's second line begins with this, which is how protection.stet tells them from the
// host's own files. If it changed, the pictures that were saved before could no longer be replaced.
pub const signature = "<title>Follow the Hidden Key"

// The first two lines of every picture. `attributes` has to fit on the first.
pub fn first_lines(attributes: Str, subtitle: Str?) -> Text {
  ending = if subtitle is some(words) { ": {words}" } else { "" }
  "<svg xmlns='http://www.w3.org/2000/svg' {attributes}>\n{signature}{ending}</title>"
}

// What a time counts from: the picture being opened, or a click on that cue's `cue_button`.
pub type Cue = opening | start | reveal

// A time in a picture's animation. It never comes unless its cue does.
pub data Time { cue: Cue, ms: Int }

pub fn after_opening(ms: Int) -> Time { Time { cue: :opening, ms } }

pub fn Time.plus(self, ms: Int) -> Time { Time { ..self, ms: @ms + ms } }

// As an animation's `begin` attribute has it.
pub fn Time.offset(self) -> Text {
  if @cue is :opening { "{@ms}ms" } else { "{@cue.name}.begin+{@ms}ms" }
}

pub fn placed(at: Point, content: Str) -> Text {
  "<g transform='translate({at.x} {at.y})'>{content}</g>\n"
}

pub fn shown_until(end: Time, content: Str) -> Text {
  "<g><set attributeName='visibility' to='hidden' begin='{end.offset()}'/>{content}</g>\n"
}

pub fn shown_from(start: Time, content: Str) -> Text {
  "<g visibility='hidden'><set attributeName='visibility' to='visible' begin='{start.offset()}'/>{content}</g>\n"
}

pub fn shown_for(start: Time, length: Int, content: Str) -> Text {
  show = "<set attributeName='visibility' to='visible' begin='{start.offset()}' dur='{length}ms'/>"
  "<g visibility='hidden'>{show}{content}</g>\n"
}

// `end` may have another cue, and so leave the length unknown. It mustn't come before `start`.
pub fn shown_between(start: Time, end: Time, content: Str) -> Text {
  shown_from(start, "<set attributeName='visibility' to='hidden' begin='{end.offset()}'/>{content}")
}

// It can be clicked from `start` on, and then vanishes. Times count from that vanishing and not
// from the click, since it happens only once however many clicks there are.
pub fn cue_button(cue: Cue, start: Time, content: Str) -> Text {
  button = "{cue.name}Button"
  show = "<set attributeName='visibility' to='visible' begin='{start.offset()}'/>"
  vanish = "<set id='{cue.name}' attributeName='visibility' to='hidden' begin='{button}.click' restart='never'/>"
  "<g id='{button}' visibility='hidden' cursor='pointer'>{show}{vanish}{content}</g>\n"
}

// Opens a picture in the same folder, wherever that has been moved to.
pub fn link(name: Str, content: Str) -> Text { "<a href='{name}'>{content}</a>" }

// What an element does at the end of its track: it stays there, or is back where it was `placed`.
pub table Ending | fill: Str {
  stay           | "freeze"
  go_back        | "remove"
}

// Moves the element that this is put in, by one point of the track at each tick.
pub fn follow(track: [Point], start: Time, ending: Ending) -> Text {
  timing = "begin='{start.offset()}' dur='{(track.size - 1) * tick_ms}ms' fill='{ending.fill}'"
  values = track.map(at => "{at.x} {at.y}").join(";")
  "\n<animateTransform attributeName='transform' type='translate' {timing} values='{values}'/>"
}

test "a track of three points takes two ticks" {
  track = [Point { x: 0, y: 0 }, Point { x: 5, y: -1 }, Point { x: 9, y: 0 }]
  expect follow(track, after_opening(300), :stay)
    .ends_with("begin='300ms' dur='50ms' fill='freeze' values='0 0;5 -1;9 0'/>")
}
