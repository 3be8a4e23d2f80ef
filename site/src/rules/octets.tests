import ./layout { Layout }
import ./part { Part }
import ./span { Span }

// The octets of each of these parts.
fn octets_of(spans: [Span]) -> List<Text> {
  var laid_out = Layout()
  for span in spans {
    laid_out.add(Part { line: 1, role: :padding, name: "", label: "", span })
  }

  laid_out.pieces.map(piece => between(piece, piece).text())
}

test "a part has each octet that it has bits in" {
  expect octets_of([3, 5, 8, 16, 36, 4, 20].map(bits => Span.exactly(bits)))
    == ["1", "1", "2", "3-4", "5-9", "9", "10-12"]
}

test "after a length that varies, octets are worked out from its letter" {
  expect octets_of([:exactly(16), :multiple_of(8), :exactly(4), :exactly(12)])
    == ["1-2", "3 to A/8", "A/8+1", "A/8+1 to A/8+2"]
}

test "a letter that's halfway through an octet shares it with what's on each side" {
  expect octets_of([:exactly(4), :multiple_of(8), :exactly(4), :exactly(8)])
    == ["1", "1 to A/8+1", "A/8+1", "A/8+2"]
}

test "a letter that may be anywhere in an octet is added to before it's divided" {
  expect octets_of([:multiple_of(1), :exactly(1), :exactly(8), :up_to(8), :exactly(8)])
    == ["1 to (A+7)/8", "A/8+1", "(A+1)/8+1 to A/8+2", "(A+1)/8+2 to B/8", "B/8+1"]
  expect octets_of([:multiple_of(12), :exactly(4), :exactly(8)])[1..]
    == ["A/8+1", "(A+4)/8+1 to A/8+2"]
}

expect [0, 7, 8, 32].map(bits => at(Offset { bits }).text()) == ["1", "1", "2", "5"]
expect at(Offset { anchor: 2, bits: 32 }).text() == "B/8+5"
