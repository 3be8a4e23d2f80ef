// The figure as fixed-width text, in the style of an RFC.
import unicode
import ../language/analysis { Variant }
import ../rules/layout { Piece }
import ./captions { Caption }
import ./direction
import ./figure { Figure }
import ./format { Format }
import ./grid { Cell, Row }
import ./key { KeyEntry }

// Shorter rows are stretched to the width of a row of 32 bits.
const usual_width = 64

data Typist { pieces: [Piece], format: Format, bit_width: Size }

// A line of the grid, and the offset that goes in the margin beside it.
data GridLine { margin: Text = "", text: Text }

pub fn text_of(title: Str, variant: Variant, format: Format) -> Text {
  bit_width = max(2, usual_width / format.row_bits)
  shown = figure.figure_of(title, variant, format, columns => columns * bit_width - 1)
  typist = Typist { pieces: variant.layout.pieces, format, bit_width }

  heading = [shown.title, shown.subtitle].filter(line => not line.is_empty()).join("\n")
  sections = [heading, with_margin(typist.grid(shown)), key_text(shown.key)]
  direction.without_marks(sections.filter(section => not section.is_empty()).join("\n\n")) + "\n"
}

fn with_margin(lines: [GridLine]) -> Text {
  width = lines.map(line => line.margin.size).max() else 0
  lines.map(line => Text("{line.margin.pad_start(width)} {line.text}".trim_end())).join("\n")
}

fn Typist.grid(self, shown: Figure) -> List<GridLine> {
  if shown.rows.is_empty() { return [] }
  outside = Row { start: none, cells: [] }
  var lines = @ruler()
  for i, row in shown.rows {
    lines.push(@rule(if i == 0 { outside } else { shown.rows[i - 1] }, row))
    lines.append(@body(row, shown.captions[i]))
  }

  lines.push(@rule(shown.rows[shown.rows.size - 1], outside))
  lines
}

// Where a bit has room for one digit, the tens go on a line above.
fn Typist.ruler(self) -> List<GridLine> {
  var tens = "", units = ""
  for column in 0..@format.row_bits {
    number = @format.bit_number(column)
    if @bit_width > 2 {
      units.add(" {unicode.center("{number}", @bit_width - 1)}")
      continue
    }

    begins_ten = column == 0 or @format.bit_number(column - 1) / 10 != number / 10
    tens.add(if begins_ten { " {number / 10}" } else { "  " })
    units.add(" {number % 10}")
  }

  [GridLine { text: tens }, GridLine { margin: @format.margin.heading, text: units }].filter(
    line => not line.text.is_empty()
  )
}

// The line between two rows, which is open where one piece is on both sides of it.
fn Typist.rule(self, above: Row, below: Row) -> GridLine {
  is_ruled = List.filled_by(@format.row_bits + 1, column => {
    above.cell_at(column)?.piece != below.cell_at(column)?.piece
  })

  var text = ""
  for column, ruled in is_ruled {
    is_side = column == 0 or column == @format.row_bits
    has_corner = ruled
      or (column > 0 and is_ruled[column - 1])
      or (is_side and above.cell_at(max(column - 1, 0)) is not none)
    text.add(if has_corner { "+" } else { " " })
    text.add((if ruled { "-" } else { " " }).repeat(@bit_width - 1))
  }

  GridLine { text }
}

fn Typist.body(self, row: Row, captions: [Caption]) -> List<GridLine> {
  frame = @frame(row, captions.map(caption => caption.lines.size).max() else 1)
  List.filled_by(frame.size, line => {
    (margin, side) = frame[line]
    var text = @side_of(row.cells[0], side)
    for cell in row.cells {
      words = captions.first_where(caption => caption.cell == cell)?.lines else []
      text.add(@filling(cell, words.get(line - (frame.size - words.size) / 2) else ""))
      text.add(@side_of(cell, side))
    }

    GridLine { margin, text }
  })
}

// The margin and the side of each line of a row.
fn Typist.frame(self, row: Row, caption_height: Size) -> List<(Text, Text)> {
  var frame = List<(Text, Text)>()
  for i, start in figure.margin_of(row, @format) {
    if i > 0 and not row.is_shortened() { frame.push(("", "+")) }
    side = if start is none and row.is_shortened() { "~" } else { "|" }
    frame.push((start else "", side))
  }

  while frame.size < caption_height { frame.push(("", "|")) }
  frame
}

fn Typist.side_of(self, cell: Cell, usual: Str) -> Text {
  if @pieces[cell.piece].exact_bits() is none { ":" } else { usual }
}

fn Typist.filling(self, cell: Cell, words: Str) -> Text {
  fill = if @pieces[cell.piece].part.role is :padding { '/' } else { ' ' }
  unicode.center(words, cell.columns * @bit_width - 1, fill: fill)
}

fn key_text(key: [KeyEntry]) -> Text {
  width = key.map(entry => entry.marker.size).max() else 0
  var lines = List<Text>()
  for entry in key {
    for i, line in direction.wrapped(entry.text, usual_width) {
      lines.push("{(if i == 0 { entry.marker } else { "" }).pad_start(width)} {line}")
    }
  }

  lines.join("\n")
}
