// Cuts a field at the ends of rows, and works out the mask for each slice.
import ./offset { Offset }

pub type RowBits = Int where it is 8 | 16 | 32 | 64

// Either some of one row, or any number of whole rows.
pub data Slice { start: Offset, bits: Size }

pub fn Slice.column(self, row_bits: RowBits) -> Size { @start.bits % row_bits }

pub fn Slice.row_start(self, row_bits: RowBits) -> Offset {
  Offset { ..@start, bits: @start.bits - @column(row_bits) }
}

pub fn Slice.row_count(self, row_bits: RowBits) -> Size { @bits.ceil_div(row_bits) }

// How many bits it has in each of its rows.
pub fn Slice.columns(self, row_bits: RowBits) -> Size { min(@bits, row_bits) }

spec fn is_rectangle(slice: Slice, row_bits: RowBits) -> Bool {
  column = slice.start.bits % row_bits
  column + slice.bits <= row_bits or (column == 0 and slice.bits % row_bits == 0)
}

// The rest of the first row, then the whole rows, and then the start of the last.
pub fn cut(start: Offset, bits: Size, row_bits: RowBits) -> List<Slice> {
  // No bit is lost or drawn twice, and none is out of its place.
  claim result.sum(slice => slice.bits) == bits
  claim every i, slice in result {
    slice.start.anchor == start.anchor
      and slice.start.bits
        == if i == 0 { start.bits } else { result[i - 1].start.bits + result[i - 1].bits }
  }

  claim every slice in result { slice.bits > 0 and is_rectangle(slice, row_bits) }

  // A field is only cut where a row ends.
  claim every i in 1..result.size { result[i].start.bits % row_bits == 0 }

  head = min(bits, (row_bits - start.bits % row_bits) % row_bits)
  tail = (bits - head) % row_bits
  body = bits - head - tail

  var slices = List<Slice>()
  if head > 0 { slices.push(Slice { start, bits: head }) }
  if body > 0 { slices.push(Slice { start: start.plus(head), bits: body }) }
  if tail > 0 {
    slices.push(Slice { start: start.plus(head + body), bits: tail })
  }

  slices
}

// Picks some columns out of a row that's read as one number, with its leftmost bit the most
// significant.
pub fn mask(column: Size, columns: Size, row_bits: RowBits) -> u64 {
  require columns > 0 and column + columns <= row_bits
  claim every bit in 0..64 {
    ((result >> bit) & 1 == 1) == (column <= row_bits - 1 - bit < column + columns)
  }

  (u64.max_value() >> (64 - columns)) << (row_bits - column - columns)
}

expect mask(0, 4, 32) == 0xF000_0000
expect mask(3, 5, 8) == 0x1F
expect mask(0, 64, 64) == 0xFFFF_FFFF_FFFF_FFFF

test "a field is cut into a head, whole rows and a tail" {
  slices = cut(Offset { anchor: 1, bits: 28 }, 70, 32)
  expect slices.map(slice => (slice.start.text(), slice.bits))
    == [("A+28", 4), ("A+32", 64), ("A+96", 2)]
  expect cut(Offset { bits: 28 }, 0, 32).is_empty()
}
