// All that a figure says, whether it's then drawn or typed.
import ../language/analysis { Variant }
import ../rules/octets
import ./captions { Caption }
import ./direction { set_apart }
import ./format { Format }
import ./grid { Row }
import ./key { KeyEntry, key_for, warns_of_flags, warns_of_shortfalls }
import ./wording

pub data Figure {
  title: Text,
  subtitle: Text,
  rows: List<Row>,
  // One list for each row.
  captions: List<List<Caption>>,
  key: List<KeyEntry>,
}

// `room` says how many characters fit across a number of columns.
pub fn figure_of(title: Str, variant: Variant, format: Format, room: fn(Size) -> Int) -> Figure {
  claim warns_of_flags(result.key, variant) and warns_of_shortfalls(result.key, variant)
  claim grid.has_every_box(result.rows, variant.layout.pieces)

  rows = grid.rows_of(variant.layout, format.row_bits)
  chosen = captions.captions_for(variant.layout, rows, room)
  var by_row = List.filled(rows.size, List<Caption>())
  for caption in chosen.shown { by_row[caption.row].push(caption) }

  subtitle = heading_of(variant)
  Figure {
    title,
    subtitle,
    rows,
    captions: by_row,
    key: key_for(variant, chosen.keyed, format.margin),
  }
}

// Says which variant a figure or its table is for, as in "Setup (Type = 1): 40 bits (5 bytes)".
pub fn heading_of(variant: Variant) -> Text {
  length = wording.length(variant.layout.end())
  if variant.picks.is_empty() { length } else { "{variant.name_with(set_apart)}: {length}" }
}

// What's in the margin beside each row that's drawn for this one, apart from any that has no
// offset.
pub fn margin_of(row: Row, format: Format) -> List<Text?> {
  row.starts(format.row_bits).map(start => {
    start.map(place => if format.margin is :bits { place.text() } else { octets.at(place).text() })
  })
}
