// The table of fields that goes beside a figure in a document.
import fields
import ../rules/layout { Layout }
import ./format { Format }
import ./masks
import ./whereabouts
import ./wording

// Each is named for the field of an Entry that it shows.
pub table Column | heading: Str {
  field          | "Field"
  offset         | "Offset"
  octets         | "Octets"
  width          | "Width"
  masks          | "Mask"
  note           | "Note"
}

pub fn columns_for(format: Format) -> List<Column> {
  Column.all.filter(column => column is not :octets or format.margin is :octets)
}

pub data Entry {
  piece: Size,
  field: Text,
  offset: Text,
  // There are none unless the margin counts them.
  octets: Text?,
  width: Text,
  masks: List<Text>,
  note: Text,
}

pub Entry is fields.Fields

pub fn Entry.cell(self, column: Column) -> Text {
  match column {
    :field => @field
    :offset => @offset
    :octets => @octets else ""
    :width => @width
    :masks => @masks.join(", ")
    :note => @note
  }
}

// A folded group is listed once, before its fields. Padding that came to nothing is left out.
pub fn entries_of(layout: Layout, format: Format) -> List<Entry> {
  claim every entry in result {
    layout.pieces.get(entry.piece) is some(piece) and piece.start.is_written(entry.offset)
  }

  // The table has the same octets as the readout.
  claim every entry in result {
    if format.margin is :octets {
      entry.octets == whereabouts.octets_of(layout, layout.pieces[entry.piece])?.text()
    }
  }

  var entries = List<Entry>()
  for i, piece in layout.pieces {
    if piece.part.role is :later_entries(_) or piece.exact_bits() == 0 { continue }
    entries.push(Entry {
      piece: i,
      field: piece.part.name,
      offset: piece.start.text(),
      octets: if format.margin is :octets {
        whereabouts.octets_of(layout, piece)?.text()
      } else {
        none
      },
      width: wording.width(layout, piece),
      masks: masks.masks_of(piece, format.row_bits).map(mask => mask.text()),
      note: piece.part.note,
    })
  }

  entries
}
