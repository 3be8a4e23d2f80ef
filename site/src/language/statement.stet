// Reads one line of the text, knowing only which fields it can refer to.
import unicode
import ../rules/part { Unit }
import ../rules/span { Boundary }
import ./message { Count, Length, Measure }
import ./mistake { Mistake }
import ./numbers
import ./products
import ./scope { Scope }
import ./until
import ./widths

// The value of a type field that leads to a variant. `other` stands for all that aren't listed.
pub type Value = number(Size) | other

pub type Statement =
  | title(Text)
  | field(name: Text, length: Length, unit: Unit, pin: Size?)
  | pad(Size, Unit)
  | pad_to(Size)
  | pad_until(Measure, Unit)
  | align(Boundary)
  | repeat(name: Text, count: Count)
  | when(field: Text, value: Value, name: Text)

pub fn Statement.unit(self) -> Unit {
  if self is :field(_, _, unit, _) | :pad(_, unit) | :pad_until(_, unit) { unit } else { :bits }
}

pub data Line { number: Int, indent: Size, code: Text, note: Text }

const tab_width = 4

// The lines that say something, with their notes set apart.
pub fn lines_of(text: Str) -> List<Line> {
  var lines = List<Line>()
  for index, line in text.lines() {
    (code, note) = line.cut('#')
    margin = margin_of(code)
    if margin.size == code.size { continue }
    indent = columns_in(margin)
    lines.push(Line { number: index + 1, indent, code: tidied(code), note: tidied(note else "") })
  }

  lines
}

// The blanks that a line begins with, which decide its block.
pub fn margin_of(line: Str) -> Str { unicode.split_prefix_where(line, is_blank).0 }

// A tab runs to the next tab stop, as it does in the editor.
fn columns_in(margin: Str) -> Size {
  var column: Size = 0
  for c in margin.chars {
    column += if c == '\t' { tab_width - column % tab_width } else { unicode.char_width(c) }
  }

  column
}

// Text that's pasted from a document has all kinds of spaces, and no figure can show a control
// character.
fn is_blank(c: Char) -> Bool {
  c == ' ' or unicode.trim("{c}").is_empty() or c.is_unsafe_to_print()
}

fn tidied(text: Str) -> Text {
  unicode.split_where(text, is_blank).filter(word => not word.is_empty()).join(" ")
}

// The word that says what kind of line this is, and the rest of it. A field has no such word. Its
// colon marks it, so that one can still be called "pad length" or "repeat count".
fn keyword_of(code: Str) -> (Str, Str) {
  (word, after) = code.cut(' ')
  rest = after else ""
  may_have_colon = word == "title" or (word == "when" and rest.has('='))
  if code.has(':') and not may_have_colon { ("", code) } else { (word, rest) }
}

pub fn is_field(code: Str) -> Bool { keyword_of(code).0 == "" }

// A field such as "repeat Beam: 4" was meant for a group, if it has lines indented under it.
pub fn opens_block(code: Str) -> Bool {
  keyword_of(code).0 is "repeat" | "when" or code.cut_last(':').0.cut(' ').0 == "repeat"
}

pub fn read(code: Str, scope: Scope) -> Statement {
  match keyword_of(code) {
    ("", _) => read_field(code, scope)
    ("title", rest) if not rest.is_empty() => :title(rest)
    ("pad", rest) => read_pad(rest, scope)
    ("align", rest) => read_align(rest)
    ("repeat", rest) => read_repeat(rest, scope)
    ("when", rest) => read_when(rest)
    else => fail Mistake("Write a field as its name, a colon and its width, as in “Version: 4”.")
  }
}

fn read_field(code: Str, scope: Scope) -> Statement {
  (name, rest) = code.cut_last(':')
  (width, pin) = (rest else "").cut('@')
  if name.is_blank() { fail Mistake("This field needs a name before the colon.") }
  check_name(name, "Give each field its own line, as in “Version: 4”.")
  if name.trim() == "align" {
    fail Mistake("Write align with no colon, as in “align 32”, or give this field another name.")
  }

  if width.is_blank() {
    fail Mistake("{name.trim()} needs a width, such as 4 or 2 bytes.")
  }

  (length, unit) = read_width(width, scope)
  :field(name.trim(), length, unit, read_pin(pin))
}

// What follows a colon and a space was most likely meant for a width.
fn check_name(name: Str, advice: Str) {
  if name.trim().contains(": ") {
    fail Mistake("A name can't have a colon and a space. {advice}")
  }
}

// A field's name may begin with "until", so that's only taken for the keyword if it has to be.
fn read_width(text: Str, scope: Scope) -> (Length, Unit) {
  length = widths.read(text, scope) catch mistake {
    (measure, unit) = until.read(until.after_keyword(text) else fail mistake, scope)
    return (:measured(measure), unit)
  }

  (length, numbers.unit_of(text))
}

fn read_count(text: Str, scope: Scope) -> Count {
  widths.read_count(text, scope) catch mistake {
    :measured(until.read(until.after_keyword(text) else fail mistake, scope).0)
  }
}

fn read_pin(text: Str?) -> Size? {
  numbers.offset_in(try text) else fail Mistake("Follow @ with an offset, such as 32 or 4 bytes.")
}

fn read_pad(rest: Str, scope: Scope) -> Statement {
  if until.after_keyword(rest) is some(length) {
    (measure, unit) = until.read(length, scope)
    return :pad_until(measure, unit)
  }

  if rest.strip_prefix("to ") is some(offset) {
    return :pad_to(numbers.bits_in(offset) else fail Mistake("Give an offset, as in “pad to 64”."))
  }

  bits = numbers.bits_in(rest) else fail Mistake("Say how much padding, as in “pad 3”.")
  :pad(bits, numbers.unit_of(rest))
}

fn read_align(rest: Str) -> Statement {
  boundary = Boundary.of(numbers.bits_in(rest) else 0)
  :align(boundary else fail Mistake("Align to a power of two up to 1024 bits, as in “align 32”."))
}

// A name ends at the first *, and may have a × in it. But that × may be what ends it, if the * is
// part of the count.
fn read_repeat(rest: Str, scope: Scope) -> Statement {
  (name, count) = products.factors(rest)
  read_group(name, count, scope) catch mistake {
    if not name.contains("×") { fail mistake }
    (shorter, longer) = rest.cut_text("×")
    read_group(shorter.trim(), longer?.trim(), scope) catch _ { fail mistake }
  }
}

fn read_group(name: Str, count: Str?, scope: Scope) -> Statement {
  if name.is_empty() or (count else "").is_empty() {
    fail Mistake("Give the group a name and a count, as in “repeat Antenna * 4”.")
  }

  :repeat(name, read_count(count else "", scope))
}

fn read_when(rest: Str) -> Statement {
  (field, after) = rest.cut('=')
  (value, name) = (after else "").cut(':')
  chosen: Value? = if value.trim() == "other" {
    :other
  } else {
    numbers.number_in(value).map(n => :number(n))
  }

  if field.is_blank() { fail unfinished_when() }
  check_name(name else "", "Indent a variant's fields on the lines under its when.")
  :when(field.trim(), chosen else fail unfinished_when(), (name else "").trim())
}

fn unfinished_when() -> Mistake {
  Mistake("Name a type field and one of its values, as in “when Type = 1: Setup”.")
}
