// What it takes to read a field in code, if each row is loaded as a big-endian word.
import ../rules/layout { Piece }
import ../rules/offset { Offset }
import ../rules/slices { RowBits }
import ./format { Numbering }

// A field's share of one word, or of each in a run of whole words.
pub data WordMask { word: Offset, words: Size, column: Size, columns: Size, hex: Text, shift: Size }

// There are none for a piece whose length varies.
pub fn masks_of(piece: Piece, row_bits: RowBits) -> List<WordMask> {
  claim every mask in result { mask.word.anchor == piece.start.anchor }

  slices.cut(piece.start, piece.exact_bits() else 0, row_bits).map(slice => {
    (column, columns) = (slice.column(row_bits), slice.columns(row_bits))
    WordMask {
      word: slice.row_start(row_bits),
      words: slice.row_count(row_bits),
      column,
      columns,
      hex: "0x{slices.mask(column, columns, row_bits).hex(row_bits / 4).upper_ascii()}",
      shift: row_bits - column - columns,
    }
  })
}

// Such as "word at 64, shift 8".
pub fn WordMask.place(self) -> Text {
  if @words > 1 { return "{@words} words from {@word.text()}" }
  if @shift == 0 { "word at {@word.text()}" } else { "word at {@word.text()}, shift {@shift}" }
}

// Such as "0x00FF at 64".
pub fn WordMask.text(self) -> Text {
  if @words > 1 { @place() } else { "{@hex} at {@word.text()}" }
}

// Such as "byte 12, bit 3", with the byte's bits numbered as on the ruler. After a length that
// varies, there's no telling which byte it is.
pub fn byte_position(start: Offset, numbering: Numbering) -> Text? {
  claim (result is none) == (start.anchor > 0)

  if not start.is_fixed() { return none }
  bit = if numbering is :msb_first { start.bits % 8 } else { 7 - start.bits % 8 }
  "byte {start.bits / 8}, bit {bit}"
}
