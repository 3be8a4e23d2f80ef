// How a figure is to be shown. It's saved with the draft, so old drafts have to go on opening.
import ../rules/slices { RowBits }

// Which end of a row the ruler calls bit 0. The bits are in the same order either way.
pub table Numbering | label: Str {
  msb_first         | "MSB 0"
  lsb_first         | "LSB 0"
}

// What the margin counts. With octets, the table and the readout give them too.
pub table Margin | label: Str | heading: Str {
  bits           | "Bits"     | ""
  octets         | "Octets"   | "Octet"
}

pub data Format {
  row_bits: RowBits = 32,
  numbering: Numbering = :msb_first,
  margin: Margin = :bits,
  has_color: Bool = true,
}

pub fn Format.bit_number(self, column: Int) -> Int {
  if @numbering is :msb_first { column } else { @row_bits - 1 - column }
}
