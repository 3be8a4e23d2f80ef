// Reads one line of the text, knowing only which fields it can refer to.
import ../rules/part { Unit }
import ../rules/span { Boundary }
import ./lines { keyword_of }
import ./message { Count, Length, Measure, Value }
import ./mistake { Mistake }
import ./numbers
import ./products
import ./scope { Scope }
import ./slips
import ./until
import ./widths

pub type Statement =
  | title(Text)
  | field(name: Text, length: Length, unit: Unit, pin: Size?)
  | pad(Size, Unit)
  | pad_to(Size)
  | pad_until(Measure, Unit)
  | align(Boundary)
  | repeat(name: Text, count: Count)
  | when(field: Text, value: Value, name: Text)

pub fn Statement.unit(self) -> Unit {
  if self is :field(_, _, unit, _) | :pad(_, unit) | :pad_until(_, unit) { unit } else { :bits }
}

pub fn read(code: Str, scope: Scope) -> Statement {
  match keyword_of(code) {
    ("", _) => read_field(code, scope)
    ("title", rest) if not rest.is_empty() => :title(rest)
    ("pad", rest) => read_pad(rest, scope)
    ("align", rest) => read_align(rest)
    ("repeat", rest) => read_repeat(rest, scope)
    ("when", rest) => read_when(rest)
    else => fail Mistake("Write a field as its name, a colon and its width, as in “Version: 4”.")
  }
}

fn read_field(code: Str, scope: Scope) -> Statement {
  (name, rest) = code.cut_last(':')
  (width, pin) = (rest else "").cut('@')
  if name.is_blank() { fail Mistake("This field needs a name before the colon.") }
  if width.is_blank() {
    fail Mistake("{name.trim()} needs a width, such as 4 or 2 bytes.")
  }

  (length, unit) = read_width(width, scope)
  :field(name.trim(), length, unit, read_pin(pin))
}

// A field's name may begin with "until", so that's only taken for the keyword if it has to be.
fn read_width(text: Str, scope: Scope) -> (Length, Unit) {
  length = widths.read(text, scope) catch mistake {
    (measure, unit) = until.read(until.after_keyword(text) else fail mistake, scope)
    return (:measured(measure), unit)
  }

  (length, numbers.unit_of(text))
}

fn read_count(text: Str, scope: Scope) -> Count {
  widths.read_count(text, scope) catch mistake {
    :measured(until.read(until.after_keyword(text) else fail mistake, scope).0)
  }
}

fn read_pin(text: Str?) -> Size? {
  numbers.offset_in(try text) else fail Mistake("Follow @ with an offset, such as 32 or 4 bytes.")
}

fn read_pad(rest: Str, scope: Scope) -> Statement {
  if until.after_keyword(rest) is some(length) {
    (measure, unit) = until.read(length, scope)
    return :pad_until(measure, unit)
  }

  if rest.strip_prefix("to ") is some(offset) {
    return :pad_to(numbers.bits_in(offset) else fail Mistake("Give an offset, as in “pad to 64”."))
  }

  bits = numbers.bits_in(rest) else fail Mistake("Say how much padding, as in “pad 3”.")
  :pad(bits, numbers.unit_of(rest))
}

fn read_align(rest: Str) -> Statement {
  boundary = Boundary.of(numbers.bits_in(rest) else 0)
  :align(boundary else fail Mistake("Align to a power of two up to 1024 bits, as in “align 32”."))
}

// A name ends at the first *, and may have a × in it. But that × may be what ends it, if the * is
// part of the count.
fn read_repeat(rest: Str, scope: Scope) -> Statement {
  (name, count) = products.factors(rest)
  read_group(name, count, scope) catch mistake {
    if not name.contains("×") { fail mistake }
    (shorter, longer) = rest.cut_text("×")
    read_group(shorter.trim(), longer?.trim(), scope) catch _ { fail mistake }
  }
}

fn read_group(name: Str, count: Str?, scope: Scope) -> Statement {
  if name.is_empty() or (count else "").is_empty() {
    fail Mistake("Give the group a name and a count, as in “repeat Antenna * 4”.")
  }

  :repeat(name, read_count(count else "", scope))
}

fn read_when(rest: Str) -> Statement {
  (field, after) = rest.cut('=')
  (value, name) = (after else "").cut(':')
  chosen: Value? = if value.trim() == "other" {
    :other
  } else {
    numbers.number_in(value).map(n => :number(n))
  }

  if field.is_blank() { fail unfinished_when() }
  slips.check_variant_name(name else "")
  :when(field.trim(), chosen else fail unfinished_when(), (name else "").trim())
}

fn unfinished_when() -> Mistake {
  Mistake("Name a type field and one of its values, as in “when Type = 1: Setup”.")
}
