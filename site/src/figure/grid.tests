import ../language/analysis
import ../language/sketches { Stroke }

fn outline_of(text: Str, row_bits: RowBits) -> List<Text> {
  rows_of(analysis.analyze(text).variants[0].layout, row_bits).map(row => {
    starts = row.starts(row_bits).map(start => start?.text() else "-")
    cells = row.cells.map(cell => "{cell.piece}:{cell.column}..{cell.end()}")
    "{starts.join(",")} {cells.join(" ")}"
  })
}

test "a field continues across the end of a row" {
  expect outline_of("A: 5\nB: 22\nC: 1", 8)
    == ["0 0:0..5 1:5..8", "8,16 1:0..8", "24 1:0..3 2:3..4"]
}

test "the middle of a long field is left out" {
  expect outline_of("A: 1500 bytes\nB: 8", 32) == ["0,-,11968 0:0..32", "12000 1:0..8"]
}

test "what follows a varying length begins a row" {
  expect outline_of("A: 4\nB: any bytes\nC: 4\nrepeat D * A\n  E: 2", 16)
    == ["0 0:0..4 1:4..16", "- 1:0..16", "A 2:0..4", "B 4:0..2", "- 5:0..16"]
}

test "each bit is drawn once, at its offset" (strokes: List<Stroke>, row_bits: RowBits) {
  for variant in analysis.analyze(sketches.text_of(strokes)).variants {
    pieces = variant.layout.pieces
    var drawn = List.filled(pieces.size, 0)
    for row in rows_of(variant.layout, row_bits) {
      var column = 0
      for cell in row.cells {
        expect cell.column == column and column < cell.end() <= row_bits
        column = cell.end()
        start = row.start else continue
        expect start.plus(cell.column) == pieces[cell.piece].start.plus(drawn[cell.piece])
        expect cell.bits_before == drawn[cell.piece]
        drawn[cell.piece] += cell.columns * row.depth
      }
    }

    for i, piece in pieces {
      if piece.exact_bits() is some(bits) { expect drawn[i] == bits }
    }
  }
}
