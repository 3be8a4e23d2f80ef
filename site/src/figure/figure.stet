// All that a figure says, whether it's then drawn or typed.
import ../language/analysis { Variant }
import ../language/bounds { Least, Shortfall }
import ../rules/layout { Layout, Piece }
import ../rules/octets
import ../rules/offset { Offset }
import ../rules/slices { RowBits }
import ./captions { Caption, KeyedLabel }
import ./direction { set_apart }
import ./grid { Row }
import ./wording

// Which end of a row the ruler calls bit 0. The bits are in the same order either way.
pub table Numbering | label: Str {
  msb_first         | "MSB 0"
  lsb_first         | "LSB 0"
}

// What the margin counts. With octets, the table and the readout give them too.
pub table Margin | label: Str | heading: Str {
  bits           | "Bits"     | ""
  octets         | "Octets"   | "Octet"
}

fn Margin.text_for(self, start: Offset) -> Text {
  if self is :bits { start.text() } else { octets.at(start).text() }
}

pub data Format {
  row_bits: RowBits = 32,
  numbering: Numbering = :msb_first,
  margin: Margin = :bits,
  has_color: Bool = true,
}

pub fn Format.bit_number(self, column: Int) -> Int {
  if @numbering is :msb_first { column } else { @row_bits - 1 - column }
}

// What's beside each row that's drawn for this one, apart from any that has no offset.
pub fn Format.margin_of(self, row: Row) -> List<Text?> {
  row.starts(@row_bits).map(start => start.map(place => @margin.text_for(place)))
}

// A warning is of a pin that has moved, and a shortfall of a least value that can't be had.
pub type KeyKind = label | anchor | remark | warning | shortfall

pub fn KeyKind.is_alarming(self) -> Bool { self is :warning | :shortfall }

pub data KeyEntry { kind: KeyKind, marker: Text, text: Text, piece: Size }

pub data Figure {
  title: Text,
  subtitle: Text,
  rows: List<Row>,
  // One list for each row.
  captions: List<List<Caption>>,
  key: List<KeyEntry>,
}

// Whether a key has a warning for just the pieces that are flagged.
spec fn warns_of_flags(key: [KeyEntry], variant: Variant) -> Bool {
  every i, piece in variant.layout.pieces {
    (variant.flag_on(piece) is not none)
      == any entry in key { entry.kind is :warning and entry.piece == i }
  }
}

spec fn warns_of_shortfalls(key: [KeyEntry], variant: Variant) -> Bool {
  every _, shortfall in variant.bounds.shortfalls {
    any entry in key {
      entry.kind is :shortfall and entry.piece == shortfall.need.piece
    }
  }
}

// `room` says how many characters fit across a number of columns.
pub fn figure_of(title: Str, variant: Variant, format: Format, room: fn(Size) -> Int) -> Figure {
  claim warns_of_flags(result.key, variant) and warns_of_shortfalls(result.key, variant)
  claim grid.has_every_box(result.rows, variant.layout.pieces)

  rows = grid.rows_of(variant.layout, format.row_bits)
  chosen = captions.captions_for(variant.layout, rows, room)
  var by_row = List.filled(rows.size, List<Caption>())
  for caption in chosen.shown { by_row[caption.row].push(caption) }

  subtitle = heading_of(variant)
  Figure {
    title,
    subtitle,
    rows,
    captions: by_row,
    key: key_for(variant, chosen.keyed, format.margin),
  }
}

// Says which variant a figure or its table is for, as in "Setup (Type = 1): 40 bits (5 bytes)".
pub fn heading_of(variant: Variant) -> Text {
  length = wording.length(variant.layout.end())
  if variant.picks.is_empty() { length } else { "{variant.name_with(set_apart)}: {length}" }
}

fn key_for(variant: Variant, keyed: [KeyedLabel], margin: Margin) -> List<KeyEntry> {
  claim warns_of_flags(result, variant) and warns_of_shortfalls(result, variant)

  layout = variant.layout
  var key = List<KeyEntry>()
  for label in keyed {
    piece = layout.pieces[label.piece]
    text = "{wording.label(piece.part)}: {wording.width(layout, piece)} at {piece.start.text()}"
    key.push(KeyEntry { kind: :label, marker: label.marker, text, piece: label.piece })
  }

  for anchor in wording.anchors(layout) {
    text = "= {anchor.meaning}"
    key.push(KeyEntry { kind: :anchor, marker: anchor.name, text, piece: anchor.piece })
  }

  key + remarks_for(variant, margin) + warnings_for(variant)
}

pub fn remarks_for(variant: Variant, margin: Margin) -> List<KeyEntry> {
  claim every entry in result { entry.kind is :remark }

  var remarks = wording.remarks(variant.layout).map(remark => {
    KeyEntry { kind: :remark, marker: "*", text: remark.text, piece: remark.piece }
  })

  if margin is :octets and octets.first_to_need_rounding(variant.layout) is some(piece) {
    text = "In an octet's number, a letter counts bits and / rounds down."
    remarks.push(KeyEntry { kind: :remark, marker: "*", text, piece })
  }

  remarks + variant.bounds.least.values().map(least => least_entry(variant.layout, least))
}

// They go wherever the figure or its table is pasted, so a moved field can't slip into a document.
pub fn warnings_for(variant: Variant) -> List<KeyEntry> {
  claim warns_of_flags(result, variant) and warns_of_shortfalls(result, variant)

  var warnings = List<KeyEntry>()
  for i, piece in variant.layout.pieces {
    judged = variant.flag_on(piece) else continue

    // The key only explains the letters of what's drawn.
    text = if judged.start.is_fixed() { pin_warning(judged) } else { pin_warning(piece) }
    warnings.push(KeyEntry { kind: :warning, marker: "!", text, piece: i })
  }

  warnings + variant.bounds.shortfalls.values()
    .map(shortfall => shortfall_entry(variant.layout, shortfall))
}

// What the key says of the values of this piece, or of the field that gives its length.
pub fn bounds_on(variant: Variant, index: Size) -> List<KeyEntry> {
  (layout, part) = (variant.layout, variant.layout.pieces[index].part)
  var entries = List<KeyEntry>()
  if variant.bounds.least.get(part.formula?.counter.piece else index) is some(least) {
    entries.push(least_entry(layout, least))
  }

  for line, shortfall in variant.bounds.shortfalls {
    if line == part.line or shortfall.need.counter.piece == index {
      entries.push(shortfall_entry(layout, shortfall))
    }
  }

  entries
}

fn least_entry(layout: Layout, least: Least) -> KeyEntry {
  text = "{wording.mention(layout, least.counter)} is at least {least.value}"
  KeyEntry { kind: :remark, marker: "*", text, piece: least.counter.piece }
}

fn shortfall_entry(layout: Layout, shortfall: Shortfall) -> KeyEntry {
  (need, piece) = (shortfall.need, layout.pieces[shortfall.need.piece])
  name = if piece.part.role is :padding {
    "The padding at {piece.start.text()}"
  } else {
    set_apart(piece.part.name)
  }

  needed = "{wording.mention(layout, need.counter)} to be {need.least} or more"
  text = "{name} needs {needed}, but {shortfall.obstacle}"
  KeyEntry { kind: :shortfall, marker: "!", text, piece: need.piece }
}

fn pin_warning(piece: Piece) -> Text {
  pin = piece.part.pin else panic("only a pinned field can move")
  "{set_apart(piece.part.name)} is pinned at {pin}, but starts at {piece.start.text()}"
}
