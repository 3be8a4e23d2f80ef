import ../rules/sum { Sum }
import ./message { Measure, Source }
import ./scope { Named }

fn times(name: Str, factor: Int) -> Measure {
  Measure { counter: Source { name, line: 1, bits: 8 }, sum: Sum { factor } }
}

fn read_line(code: Str) -> Statement {
  names = ["Name length", "Count", "Length", "A", "B"]
  read(code, Scope { fields: names.map(name => Named(name, 1, 8)) })
}

fn mistake_in(code: Str) -> Text {
  _ = read_line(code) catch mistake { return mistake.message }
  "none"
}

test "a width is in bits, bytes or multiples" {
  expect read_line("Cell ID: 28") == :field("Cell ID", :fixed(28), :bits, none)
  expect read_line("CRC : 3 octets") == :field("CRC", :fixed(24), :bytes, none)
  expect read_line("Key: 0x10 * 2 bytes") == :field("Key", :fixed(256), :bytes, none)
  expect read_line("Name: Name length bytes")
    == :field("Name", :measured(times("Name length", 8)), :bytes, none)
  expect read_line("Words: 32 × Count")
    == :field("Words", :measured(times("Count", 32)), :bits, none)
  expect read_line("Rest: any * 4 bytes") == :field("Rest", :open(32), :bytes, none)
}

test "a pin follows the width" {
  expect read_line("Version: 4 @ 0") == :field("Version", :fixed(4), :bits, 0)
  expect read_line("Length: 2 bytes@4 bytes") == :field("Length", :fixed(16), :bytes, 32)
}

test "padding, alignment, groups and variants" {
  expect read_line("pad 3") == :pad(3, :bits)
  expect read_line("pad to 8 bytes") == :pad_to(64)
  expect read_line("align 4 bytes") == :align(32)
  expect read_line("repeat Antenna port * 4") == :repeat("Antenna port", :fixed(4))
  expect read_line("repeat Carrier * Count") == :repeat("Carrier", :measured(times("Count", 1)))
  expect read_line("when Type = 0b11: Cell setup") == :when("Type", :number(3), "Cell setup")
  expect read_line("when Type=other") == :when("Type", :other, "")
  expect read_line("title F1: Setup") == :title("F1: Setup")
}

test "a field's name may begin with a keyword" {
  name = each("pad", "repeat count", "when set")
  expect read_line("{name}: 8") == :field(name, :fixed(8), :bits, none)
}

test "a width that could be misread is refused" {
  expect mistake_in("Body: Length")
    == "Give a number of bits, or say what's counted, as in “Length bytes”."
  expect mistake_in("Body:") == "Body needs a width, such as 4 or 2 bytes."
  expect mistake_in("Body: A * B") == "One side of the * has to be a number."
  for width in ["0", "-4", "1.5", "1048577", "131073 bytes", "99999999999999999999999"] {
    expect mistake_in("Body: {width}") == "Use a whole number from 1 to 1,048,576."
  }
}

test "half-typed lines are refused" {
  for code in [
    "Body", ": 4", "Body: 4 @", "Body: 4 *", "pad", "pad to", "align 24", "align 0", "repeat",
    "repeat Cell", "repeat Cell *", "repeat Cell * 0", "when", "when Type =", "when = 1", "title",
  ] {
    expect (code, mistake_in(code)) != (code, "none")
  }
}
