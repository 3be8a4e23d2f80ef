// A browser only reorders a left-to-right line around right-to-left letters that aren't set apart.
// So this holds every line that's shown to the same figure's with Latin names, and looks for those.
import ../language/analysis { Variant }
import ../language/sketches { Sketch, SketchPair }
import ./drawing
import ./field_list
import ./format { Format }
import ./key
import ./markdown { markdown_of }
import ./typed
import ./whereabouts
import ./wording

// The drawing, its SVG and its PNG all have the same marks. The rest is in the table or the
// readout.
fn lines_shown(variant: Variant, format: Format) -> List<Text> {
  layout = variant.layout
  var lines = List<Text>()
  for mark in drawing.drawing_of("", variant, format).marks() {
    if mark is :words(_, _, text, _) { lines.push(text) }
  }

  lines.append(field_list.entries_of(layout, format).map(entry => entry.width))
  lines.append(key.notes_for(variant, format.margin).map(note => note.text))
  for i, piece in layout.pieces {
    lines.append(whereabouts.of(layout, piece, format).details + [wording.width(layout, piece)])
    lines.append(key.bounds_on(variant, i).map(entry => entry.text))
  }

  lines
}

fn in_latin(text: Str) -> Text { text.replace("ש", "W").replace("ع", "Z") }

// What a line says, from left to right. No sign or bracket may be set apart along with a name.
fn as_read(line: Str) -> Text {
  var read = "", is_apart = false
  for c in line.chars {
    if c is '\u{2068}' | '\u{2069}' {
      expect (line, is_apart) == (line, c == '\u{2069}')
      is_apart = not is_apart
      continue
    }

    is_misplaced = if is_apart { c is '*' | '+' | '=' | '(' | '[' } else { c is 'ש' | 'ع' }
    expect (line, is_misplaced) == (line, false)
    read.push_char(c)
  }

  expect (line, is_apart) == (line, false)
  in_latin(read)
}

// The names have spaces, so that some are broken across lines.
fn expect_same_order(sketch: Sketch, format: Format, which: u8) {
  pinned = sketch.with_pins(line => 8 * line)
  text = pinned.replace("F", "ששש שש ש").replace("G", "عع ع")
  (all, latin) = (analysis.analyze(text).variants, analysis.analyze(in_latin(text)).variants)
  (variant, twin) = (all[Int(which) % all.size], latin[Int(which) % all.size])
  expect lines_shown(variant, format).map(line => as_read(line)) == lines_shown(twin, format)
  expect in_latin(typed.text_of("", variant, format)) == typed.text_of("", twin, format)
  expect in_latin(markdown_of("", variant, format)) == markdown_of("", twin, format)
}

test "a figure reads the same with right-to-left names, and its text and Markdown have no marks" (
  pair: SketchPair,
  format: Format,
  which: u8,
) {
  for sketch in pair.both() { expect_same_order(sketch, format, which) }
}

test "an index, or an = and what follows it, isn't set apart with the name before it" {
  expect set_apart("ש[0].ע[i]") == "\u{2068}ש\u{2069}[0].\u{2068}ע\u{2069}[i]"
  expect set_apart("when ש = x") == "\u{2068}when ש\u{2069} = x"
}
