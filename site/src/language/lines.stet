// Splits the text into lines, and tells what kind each is.
import unicode

pub data Line {
  number: Int,
  indent: Size,
  code: Text,
  note: Text,
  // Whether the very next line of the text is a field, whichever block that's in.
  is_above_a_field: Bool = false,
}

const tab_width = 4

// The lines that say something, with their notes set apart.
pub fn lines_of(text: Str) -> List<Line> {
  var lines = List<Line>()
  for index, line in text.lines() {
    (code, note) = line.cut('#')
    indentation = indentation_of(code)
    if indentation.size == code.size { continue }
    (indent, words) = (columns_in(indentation), tidied(code))
    if edit lines.last() is some(above) and above.number == index {
      above.is_above_a_field = is_field(words)
    }

    lines.push(Line { number: index + 1, indent, code: words, note: tidied(note else "") })
  }

  lines
}

// The blanks that a line begins with, which decide its block.
pub fn indentation_of(line: Str) -> Str { unicode.split_prefix_where(line, is_blank).0 }

// A tab runs to the next tab stop, as it does in the editor.
fn columns_in(indentation: Str) -> Size {
  var column: Size = 0
  for c in indentation.chars {
    column += if c == '\t' { tab_width - column % tab_width } else { unicode.char_width(c) }
  }

  column
}

// Text that's pasted from a document has all kinds of spaces, and no figure can show a control
// character.
fn is_blank(c: Char) -> Bool {
  c == ' ' or unicode.trim("{c}").is_empty() or c.is_unsafe_to_print()
}

fn tidied(text: Str) -> Text {
  unicode.split_where(text, is_blank).filter(word => not word.is_empty()).join(" ")
}

// The word that says what kind of line this is, and the rest of it. A field has no such word. Its
// colon marks it, so that one can still be called "pad length" or "repeat count".
pub fn keyword_of(code: Str) -> (Str, Str) {
  (word, after) = code.cut(' ')
  rest = after else ""
  may_have_colon = word == "title" or (word == "when" and rest.has('='))
  if code.has(':') and not may_have_colon { ("", code) } else { (word, rest) }
}

pub fn is_field(code: Str) -> Bool { keyword_of(code).0 == "" }
