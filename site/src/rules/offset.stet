// A place in a message. Up to the first part whose length varies, that's a plain number of bits.
// The end of each such part is an anchor, named A, B, C and so on, and what follows is measured
// from there.

// Anchor 0 is the start of the message.
pub data Offset { anchor: Size = 0, bits: Size = 0 }

pub fn Offset.is_fixed(self) -> Bool { @anchor == 0 }

pub fn Offset.plus(self, bits: Size) -> Offset { Offset { anchor: @anchor, bits: @bits + bits } }

// Whether some text gives a fixed offset as its number, or any other beginning with a letter.
pub spec fn Offset.is_written(self, text: [u8]) -> Bool {
  if @anchor == 0 { text == "{@bits}" } else { text.size > 0 and text[0] is 'A'..='Z' }
}

// Every offset that the page shows is written by this function, as "96", "A" or "A+16".
pub fn Offset.text(self) -> Text {
  claim @is_written(result)

  if @is_fixed() { return "{@bits}" }
  name = letters(@anchor - 1)
  if @bits == 0 { name } else { "{name}+{@bits}" }
}

// Counts A to Z, and then AA, AB and so on.
pub fn letters(index: Size) -> Text {
  claim result.size > 0 and result[0] is 'A'..='Z'

  var name = if index < 26 { "" } else { letters(index / 26 - 1) }
  name.push('A' + u8(index % 26))
  name
}

// Whether a name is among the first so many of those.
pub fn is_letter(name: Str, count: Size) -> Bool {
  if count == 0 or name.is_empty() or not name.bytes.all(c => c is 'A'..='Z') { return false }
  last = letters(count - 1)
  name.size < last.size or (name.size == last.size and name <= last)
}

test "a name is a letter just if it has been given out" (index: u16, count: u16) {
  expect is_letter(letters(index), count) == (index < count)
  expect not is_letter("{letters(index)}1", count)
}

expect Offset { bits: 96 }.text() == "96"
expect Offset { anchor: 1 }.text() == "A"
expect Offset { anchor: 2, bits: 16 }.text() == "B+16"
expect [25, 26, 27, 701, 702].map(index => letters(index)) == ["Z", "AA", "AB", "ZZ", "AAA"]
