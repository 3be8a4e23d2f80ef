// Reads numbers and their units.
import ../rules/part { Unit }
import ../rules/span { Bits, most_bits }

table bits_in_unit(word: Str) -> Bits? {
  "bit" or "bits"     => 1
  "byte" or "bytes"   => 8
  "octet" or "octets" => 8
  else                => none
}

// Reads "12", "0x0C" or "0b1100".
pub fn number_in(text: Str) -> Size? {
  digits = text.trim()
  if digits.strip_prefix("0x") is some(hex) { return Size.of(try hex.parse_digits(16)) }
  if digits.strip_prefix("0b") is some(binary) { return Size.of(try binary.parse_digits(2)) }
  Size.of(try digits.parse_digits(10))
}

// Reads "16", "16 bits" or "2 bytes".
pub fn offset_in(text: Str) -> Size? {
  (number, unit) = without_unit(text)
  Size.of(try Int(try number_in(number)).checked_mul(unit else 1))
}

// The same, for a line that takes up room, and so has a limit.
pub fn bits_in(text: Str) -> Size? { within_limit(try offset_in(text), 1) }

// Whether something is a number, or an attempt at one.
pub fn is_numeral(text: Str) -> Bool {
  number_in(text) is not none or text.bytes.all(byte => byte is '0'..='9' | '-' | '.')
}

// A field may be called anything, but these mean something else in a width or a count.
pub fn can_be_a_name(text: Str) -> Bool { text != "any" and not is_numeral(text) }

pub fn unit_of(width: Str) -> Unit {
  if without_unit(width).1 == 8 { :bytes } else { :bits }
}

// Takes off the last word if it's a unit, and says how many bits that has.
pub fn without_unit(text: Str) -> (Str, Bits?) {
  (before, last) = text.trim().cut_last(' ')
  if bits_in_unit(last else "") is some(unit) { (before, unit) } else { (text.trim(), none) }
}

pub fn within_limit(count: Size, unit: Bits) -> Size? {
  if count <= most_bits / unit { count * unit } else { none }
}
