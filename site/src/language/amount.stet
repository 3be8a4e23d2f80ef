// Reads numbers, counts and widths.
import ../rules/part { Unit }
import ../rules/span { Bits, most_bits }
import ../rules/sum { Sum }
import ./message { Count, Length, Measure }
import ./scope { Scope }
import ./sums
import ./until

// What's wrong with a line, in a sentence for its author.
pub data Mistake { message: Text }

pub fn Mistake.new(take message: Text) -> Mistake { Mistake { message } }

// How many of something there are. With `any`, the text doesn't say what decides that.
type Amount = number(Size) | field(Text) | any

table bits_in_unit(word: Str) -> Bits? {
  "bit" or "bits"     => 1
  "byte" or "bytes"   => 8
  "octet" or "octets" => 8
  else                => none
}

// Reads "12", "0x0C" or "0b1100".
pub fn number_in(text: Str) -> Size? {
  digits = text.trim()
  if digits.strip_prefix("0x") is some(hex) { return Size.of(try hex.parse_digits(16)) }
  if digits.strip_prefix("0b") is some(binary) { return Size.of(try binary.parse_digits(2)) }
  Size.of(try digits.parse_digits(10))
}

// Reads "16", "16 bits" or "2 bytes".
pub fn offset_in(text: Str) -> Size? {
  (number, unit) = without_unit(text)
  Size.of(try Int(try number_in(number)).checked_mul(unit else 1))
}

// The same, for a line that takes up room, and so has a limit.
pub fn bits_in(text: Str) -> Size? { within_limit(try offset_in(text), 1) }

// Whether something is a number, or an attempt at one.
pub fn is_numeral(text: Str) -> Bool {
  number_in(text) is not none or text.bytes.all(byte => byte is '0'..='9' | '-' | '.')
}

// A field may be called anything, but these mean something else in a width or a count.
pub fn can_be_a_name(text: Str) -> Bool { text != "any" and not is_numeral(text) }

// Whether something is an amount by itself, and so isn't to be read as a sum.
fn is_plain(text: Str, scope: Scope) -> Bool { not can_be_a_name(text) or scope.has(text) }

fn read(text: Str) -> Amount {
  if text == "any" { return :any }
  if number_in(text) is some(number) { return :number(number) }
  if is_numeral(text) { fail out_of_range() }
  :field(text)
}

// A field's name may begin with "until", so that's only taken for the keyword if it has to be.
pub fn read_count(text: Str, scope: Scope) -> Count {
  read_own_count(text, scope) catch mistake {
    :measured(until.read(after_until(text) else fail mistake, scope).0)
  }
}

pub fn read_width(text: Str, scope: Scope) -> (Length, Unit) {
  length = read_own_width(text, scope) catch mistake {
    (measure, unit) = until.read(after_until(text) else fail mistake, scope)
    return (:measured(measure), unit)
  }

  (length, unit_of(text))
}

pub fn unit_of(width: Str) -> Unit {
  if without_unit(width).1 == 8 { :bytes } else { :bits }
}

pub fn after_until(text: Str) -> Str? {
  (word, rest) = text.trim().cut(' ')
  if word == "until" { rest else "" } else { none }
}

// Reads "4", "Count", "Count + 1" or "any".
fn read_own_count(text: Str, scope: Scope) -> Count {
  if not is_plain(text, scope) and sums.read(text, 1, scope) is some(measure) {
    return :measured(measure)
  }

  match read(text) {
    :number(0) => fail Mistake("A group has to repeat at least once.")
    :number(number) => :fixed(number)
    :field(name) => :measured(Measure { counter: scope.source(name) })
    :any => :any
  }
}

// Reads "12", "2 bytes", "Length bytes", "Count * 32", "Length - 4 bytes" or "any bytes".
pub fn read_own_width(text: Str, scope: Scope) -> Length {
  (product, unit_word) = without_unit(text)
  (first, second) = factors(product)
  is_product = (is_plain(first, scope) and number_in(second else "1") is not none)
    or (number_in(first) is not none and is_plain(second else "1", scope))
  if not is_product and sums.read(product, unit_word, scope) is some(measure) {
    return :measured(measure)
  }

  if first.is_empty() or second == "" { fail Mistake("Put something on each side of the *.") }
  (count, factor) = match (read(first), read(second else "1")) {
    (count, :number(factor)) | (:number(factor), count) => (count, factor)
    else => fail no_number()
  }

  unit = product_of(factor, unit_word else 1)
  if count is not :number(_) and second is none and unit_word is none {
    fail if is_product { no_unit(first, scope) } else { not_a_width() }
  }

  match count {
    :number(number) => :fixed(product_of(number, unit))
    :field(name) => :measured(Measure { counter: scope.source(name), sum: Sum { factor: unit } })
    :any => :open(unit)
  }
}

// The two sides of a * or a ×.
pub fn factors(text: Str) -> (Str, Str?) {
  (first, second) = if text.has('*') { text.cut('*') } else { text.cut_text("×") }
  (first.trim(), second?.trim())
}

fn without_unit(text: Str) -> (Str, Bits?) {
  (before, last) = text.trim().cut_last(' ')
  if bits_in_unit(last else "") is some(unit) { (before, unit) } else { (text.trim(), none) }
}

fn within_limit(count: Size, unit: Bits) -> Size? {
  if count <= most_bits / unit { count * unit } else { none }
}

fn product_of(count: Size, unit: Bits) -> Bits {
  Bits.of(within_limit(count, unit) else 0) else fail out_of_range()
}

pub fn no_number() -> Mistake { Mistake("One side of the * has to be a number.") }

// It only says to add a unit if that would make a width that a field above gives.
pub fn no_unit(width: Str, scope: Scope) -> Mistake {
  if not is_measured("{width} bytes", scope) { return not_a_width() }
  Mistake("Give a number of bits, or say what's counted, as in “{width} bytes”.")
}

pub fn not_a_width() -> Mistake {
  Mistake(
    "Write a width as a number of bits, or with its unit, as in “16”, “2 bytes” or “any bytes”."
  )
}

pub fn is_measured(width: Str, scope: Scope) -> Bool {
  length = read_own_width(width, scope) catch _ { return false }
  length is :measured(_)
}

fn out_of_range() -> Mistake {
  Mistake("Use a whole number from 1 to {most_bits.with_commas()}.")
}
