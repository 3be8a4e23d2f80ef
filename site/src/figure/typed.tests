import ../language/analysis
import ../language/sketches { Stroke }
import ../rules/slices { RowBits }

fn typed(text: Str, format: Format = Format {}) -> Text {
  analyzed = analysis.analyze(text)
  text_of(analyzed.title, analyzed.variants[0], format)
}

// The lines of a text's grid, and how many columns of each are its margin.
fn grid_in(text: Str) -> (List<Str>, Size) {
  lines = text.split_text("\n\n").list()[1].lines()
  (lines, lines.first_where(line => line.has('-'))?.find('+') else panic("a grid has a top"))
}

// What a text's margin says, from the top down.
pub fn margin_in(text: Str) -> List<Text> {
  (lines, width) = grid_in(text)
  lines.map(line => Text(line.first_bytes(width).trim())).filter(words => words != "")
}

test "rows of 32, with a key, padding, split fields and a long one" {
  expect typed("""
    title Demo
    Version: 4
    Urgent: 1
    pad 3
    Type: 8
    Length: 20
    Cell: 28
    Key: 256
    X: 8
    Y: 90
    when Type = 1: Setup
    """)
    == """
      Demo
      Setup (Type = 1): 418 bits, not a whole number of bytes

           0                   1                   2                   3
           0 1 2 3 4 5 6 7 8 9 0 1 2 3 4 5 6 7 8 9 0 1 2 3 4 5 6 7 8 9 0 1
          +-+-+-+-+-+-+-+-+-+-+-+-+-+-+-+-+-+-+-+-+-+-+-+-+-+-+-+-+-+-+-+-+
        0 |Version|a|/pad/|   Type = 1    |            Length             |
          +-+-+-+-+-+-+-+-+-+-+-+-+-+-+-+-+-+-+-+-+-+-+-+-+-+-+-+-+-+-+-+-+
       32 |Length |                         Cell                          |
          |(cont.)|                                                       |
          +-+-+-+-+-+-+-+-+-+-+-+-+-+-+-+-+-+-+-+-+-+-+-+-+-+-+-+-+-+-+-+-+
       64 |                                                               |
          ~                        Key (256 bits)                         ~
      288 |                                                               |
          +-+-+-+-+-+-+-+-+-+-+-+-+-+-+-+-+-+-+-+-+-+-+-+-+-+-+-+-+-+-+-+-+
      320 |       X       |                                               |
          +-+-+-+-+-+-+-+-+                                               +
      352 |                                                               |
          +                               Y                               +
      384 |                                                               |
          +   +-+-+-+-+-+-+-+-+-+-+-+-+-+-+-+-+-+-+-+-+-+-+-+-+-+-+-+-+-+-+
      416 |   |
          +-+-+

      a Urgent: 1 bit at 4

      """
}

test "rows of 8, numbered from the right, with lengths that vary and a pin that has moved" {
  expect typed(
    "N: 4\nName: N bytes\nID: 4 @ 4\nrepeat Cell * N\n  Gain: 6\n  align 8",
    format: Format { row_bits: 8, numbering: :lsb_first },
  ) == """
    Variable length, ending at C

          7       6       5       4       3       2       1       0
      +-------+-------+-------+-------+-------+-------+-------+-------+
    0 |               N               |                               :
      +-------+-------+-------+-------+                               +
      :                        Name (N bytes)                         :
      +-------+-------+-------+-------+-------+-------+-------+-------+
    A |              ID               |
      +-------+-------+-------+-------+-------+-------+-------+-------+
    B |                    Gain[i]                    |//////pad//////|
      +-------+-------+-------+-------+-------+-------+-------+-------+
      :                  ... Cell: N entries in all                   :
      +-------+-------+-------+-------+-------+-------+-------+-------+

    A = 4 + 8 * N, the end of Name
    B = A+4 + 8 * i, the start of Cell[i]
    C = A+4 + 8 * N, the end of the Cell entries
    ! ID is pinned at 4, but starts at A

    """
}

test "a ruler that counts down marks each ten where it begins" {
  expect typed("X: 32", format: Format { numbering: :lsb_first }).lines()[2..4] == [
    "   3   2                   1                   0",
    "   1 0 9 8 7 6 5 4 3 2 1 0 9 8 7 6 5 4 3 2 1 0 9 8 7 6 5 4 3 2 1 0",
  ]
}

test "every wall is on a bit's edge, and every field is named" (
  strokes: List<Stroke>,
  row_bits: RowBits,
) {
  analyzed = analysis.analyze(sketches.text_of(strokes))
  variant = analyzed.variants[0]
  text = text_of("", variant, Format { row_bits })
  (grid, margin) = grid_in(text)

  for line in grid {
    for at, byte in line.bytes {
      if byte == '|' { expect (at - margin) % max(2, 64 / row_bits) == 0 }
    }
  }

  for piece in variant.layout.pieces {
    if piece.part.role is :field | :varying_field { expect text.contains(piece.part.label) }
  }
}

test "octets are headed on the ruler's last line" {
  expect typed("N: 40\nName: N bytes\nID: 8", format: Format { margin: :octets }) == """
    Variable length, ending at A+8

           0                   1                   2                   3
    Octet  0 1 2 3 4 5 6 7 8 9 0 1 2 3 4 5 6 7 8 9 0 1 2 3 4 5 6 7 8 9 0 1
          +-+-+-+-+-+-+-+-+-+-+-+-+-+-+-+-+-+-+-+-+-+-+-+-+-+-+-+-+-+-+-+-+
        1 |                               N                               |
          +               +-+-+-+-+-+-+-+-+-+-+-+-+-+-+-+-+-+-+-+-+-+-+-+-+
        5 |               |                                               :
          +-+-+-+-+-+-+-+-+                                               +
          :                        Name (N bytes)                         :
          +-+-+-+-+-+-+-+-+-+-+-+-+-+-+-+-+-+-+-+-+-+-+-+-+-+-+-+-+-+-+-+-+
    A/8+1 |      ID       |
          +-+-+-+-+-+-+-+-+

    A = 40 + 8 * N, the end of Name

    """
}
