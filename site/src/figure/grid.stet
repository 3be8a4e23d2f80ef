// Arranges a layout in rows. The drawing and the fixed-width text are both made from these.
import ../rules/layout { Layout, Piece }
import ../rules/offset { Offset }
import ../rules/slices { RowBits }

// A field with more whole rows than this has its middle ones left out.
const most_rows_drawn = 4

// What one piece has of one row.
pub data Cell {
  piece: Size,
  column: Size,
  columns: Size,
  // How many of the piece's bits come before this cell.
  bits_before: Size = 0,
}

pub data Row {
  // It has no offset if it only stands for more of something whose length varies.
  start: Offset?,
  cells: List<Cell>,
  // A field that fills several rows in a run has one Row for them all.
  depth: Size = 1,
}

pub spec fn has_cell(rows: [Row], piece: Int) -> Bool {
  any row in rows {
    any cell in row.cells { cell.piece == piece }
  }
}

// Whether every piece that has any bits is in the rows. A group's earlier entries have no box of
// their own, since the one for its later entries stands for them too.
pub spec fn has_every_box(rows: [Row], pieces: [Piece]) -> Bool {
  every i, piece in pieces {
    piece.extent == :exact(0) or piece.part.role is :earlier_entries(_) or has_cell(rows, i)
  }
}

spec fn keeps_cells(before: [Row], after: [Row]) -> Bool {
  every piece: Size {
    if has_cell(before, piece) { has_cell(after, piece) }
  }
}

pub fn rows_of(layout: Layout, row_bits: RowBits) -> List<Row> {
  claim has_every_box(result, layout.pieces)

  var rows = List<Row>()
  for index, piece in layout.pieces {
    match piece.exact_bits() {
      some(bits) => add_exact(edit rows, index, piece.start, bits, row_bits)
      none => add_varying(edit rows, index, piece, row_bits)
    }
  }

  rows
}

fn add_exact(edit rows: List<Row>, piece: Size, start: Offset, bits: Size, row_bits: RowBits) {
  claim keeps_cells(old rows, rows) and (bits == 0 or has_cell(rows, piece))

  for i, slice in slices.cut(start, bits, row_bits) {
    invariant keeps_cells(old rows, rows) and (i == 0 or has_cell(rows, piece))

    cell = Cell {
      piece,
      column: slice.column(row_bits),
      columns: slice.columns(row_bits),
      bits_before: slice.start.bits - start.bits,
    }

    add_cell(edit rows, cell, slice.start, slice.row_count(row_bits))
  }
}

// Nobody knows in which column this ends, so it takes the rest of its row. What follows begins a
// new one, at its anchor.
fn add_varying(edit rows: List<Row>, index: Size, piece: Piece, row_bits: RowBits) {
  claim keeps_cells(old rows, rows)
  claim piece.part.role is :earlier_entries(_) or has_cell(rows, index)

  whole_row = Row { start: none, cells: [Cell { piece: index, column: 0, columns: row_bits }] }
  match piece.part.role {
    :earlier_entries(_) => {}
    :later_entries(_) => rows.push(whole_row)
    else => {
      column = piece.start.bits % row_bits
      add_cell(edit rows, Cell { piece: index, column, columns: row_bits - column }, piece.start, 1)

      // Without a second row, a field would seem to be no longer than what was left of the first.
      may_be_long = piece.part.role is :varying_field or piece.part.formula is not none
      if column > 0 and may_be_long { rows.push(whole_row) }
    }
  }
}

fn add_cell(edit rows: List<Row>, cell: Cell, start: Offset, depth: Size) {
  claim keeps_cells(old rows, rows) and has_cell(rows, cell.piece)

  if cell.column == 0 { rows.push(Row { start, cells: [], depth }) }
  rows[rows.size - 1].cells.push(cell)
}

pub fn Cell.end(self) -> Size { @column + @columns }

pub fn Cell.overlaps(self, other: Cell) -> Bool { @column < other.end() and other.column < @end() }

pub fn Row.cell_at(self, column: Int) -> Cell? {
  @cells.first_where(cell => cell.column <= column < cell.end())
}

pub fn Row.is_shortened(self) -> Bool { @depth > most_rows_drawn }

// The offset of each row that's drawn for this one. The part that's left out has none.
pub fn Row.starts(self, row_bits: RowBits) -> List<Offset?> {
  start = @start else return [none]
  if @is_shortened() { return [start, none, start.plus((@depth - 1) * row_bits)] }
  List.filled_by(@depth, i => some(start.plus(i * row_bits)))
}
