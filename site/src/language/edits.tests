// Holds the buttons' edits to what the text means afterward.
import ./analysis { Analysis }
import ./scope { Scope }
import ./sketches { Indent, SketchPair }
import ./statement

fn with_line(text: Str, number: Int, line: Str) -> Text {
  var lines = text.lines().map(old_line => Text(old_line))
  lines[number - 1] = line
  lines.join("\n")
}

// It leaves out the entries' numbers, since padding can change how a later group is drawn.
fn fields_by_variant(analyzed: Analysis) -> List<List<Text>> {
  analyzed.variants.map(variant => {
    variant.layout.pieces
      .filter(piece => piece.part.is_first_box)
      .map(
        piece => piece.part.name.replace("[i]", "[0]").replace("[j]", "[0]").replace("[k]", "[0]")
      )
  })
}

fn expect_pin_to_hold(before: Analysis, edited: Str, index: Size, name: Str, pin: Size) {
  after = analysis.analyze(edited)
  expect fields_by_variant(after) == fields_by_variant(before)

  variant = after.variants[index]
  piece =
    variant.layout.pieces.first_where(piece => piece.part.name == name) else panic("it's kept")
  expect piece.part.pin == pin and variant.flag_on(piece) is none
}

fn expect_edits_to_work(text: Str, which: u8) {
  before = analysis.analyze(text)
  index = Int(which) % before.variants.size
  for piece in before.variants[index].layout.pieces {
    start = before.pin_for(before.variants[index], piece) else continue
    (number, name) = (piece.part.line, piece.part.name)
    line = text.lines()[number - 1]
    expect with_pin(with_pin(line, start), none) == line
    expect_pin_to_hold(before, with_line(text, number, with_pin(line, start)), index, name, start)

    if piece.part.is_repeated { continue }
    padded = with_padding_to(with_pin(line, start + 5), start + 5)
    expect_pin_to_hold(before, with_line(text, number, padded), index, name, start + 5)
  }
}

test "pinning or padding puts a field at its pin, and leaves each variant its fields" (
  pair: SketchPair,
  indents: List<Indent>,
  which: u8,
) {
  for text in pair.both().map(sketch => sketch.text()) {
    expect_edits_to_work(sketches.with_indents(text, indents), which)
  }
}

test "a pin at any offset can be read back" (pin: Size) {
  expect statement.read(with_pin("ID: 8", pin), Scope {}) == :field("ID", :fixed(8), :bits, pin)
}

test "padding to any offset that's allowed can be read back" (pin: Bits) {
  expect statement.read(with_padding_to("ID: 8", pin).cut('\n').0, Scope {}) == :pad_to(pin)
}
