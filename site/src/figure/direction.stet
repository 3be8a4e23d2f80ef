// A right-to-left name would pull the numbers and signs beside it into its own direction. So it's
// set apart by Unicode's invisible marks, which the page, an SVG and a canvas all obey.
import unicode
import unicode/wrapping

// What's between these goes in the direction of its first letter, and moves nothing outside them.
const opening = "\u{2068}"
const closing = "\u{2069}"

// The ranges that Unicode keeps for such scripts.
fn is_right_to_left(c: Char) -> Bool {
  c is '\u{590}'..='\u{8ff}' | '\u{fb1d}'..='\u{fdff}' | '\u{fe70}'..='\u{fefc}'
    | '\u{10800}'..='\u{10fff}' | '\u{1e800}'..='\u{1efff}'
}

// It may be a path such as "Port[0].Gain", whose names each stay in their place. So does an = that
// was typed, as in a `when` that has a mistake. A name with no right-to-left letter is left as it
// is.
pub fn set_apart(name: Str) -> Text {
  if not name.chars.any(is_right_to_left) { return name }
  name.split_text("].").list().map(step => step_set_apart(step)).join("].")
}

fn step_set_apart(step: Str) -> Text {
  (head, tail) = unicode.split_suffix_where(step, c => not is_right_to_left(c))
  if head.is_empty() { return step }
  end = head.size + tail.cut('[').0.cut_text(" = ").0.size
  "{opening}{step[..end]}{closing}{step[end..]}"
}

// For what's copied as text. No name has marks of its own, since those are read as blanks.
pub fn without_marks(text: Str) -> Text { text.replace(opening, "").replace(closing, "") }

// Each line is drawn by itself, so a name that's broken across two is set apart on both.
pub fn wrapped(text: Str, room: Int) -> List<Text> {
  var lines = wrapping.at_spaces(text, F64(room), word => F64(unicode.display_width(word)))
  for i in 1..lines.size {
    if lines[i - 1].count(opening) == lines[i - 1].count(closing) { continue }
    lines[i - 1].add(closing)
    lines[i] = "{opening}{lines[i]}"
  }

  lines
}
