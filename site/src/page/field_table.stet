// The fields of the variant that's shown, as a table.
import extra/data_table
import ../figure/direction
import ../figure/key { notes_for }
import ../figure/listing { Entry }
import ../language/analysis { Variant }
import ./draft
import ./pointing
import ./selection

// The rows are in the order of the wire, which is the only one that the offsets make sense in.
const all_columns = [
  data_table.column("name", "Field", sortable: false),
  data_table.column("offset", "Offset", sortable: false, width: 80),
  data_table.column("octets", "Octets", sortable: false),
  data_table.column("width", "Width", sortable: false),
  data_table.column("masks", "Mask", sortable: false, has_data: false),
  data_table.column("note", "Note", sortable: false),
]

pub view FieldTable(variant: Variant) {
  live entries = listing.entries_of(variant.layout, draft.format)
  live columns =
    all_columns.filter(column => column.field != "octets" or draft.format.margin is :octets)
  live table = data_table.table(@entries, entry => "{entry.piece}", @columns, is_paged: false)

  <div class="sheet">
    <data_table.Table table={@table} label="Fields" cards={false}>
      view row(index, row) {
        <data_table.TableRow
          table={@table}
          index={index}
          row={row}
          cell={Cell}
          on.pointermove={if not event.touch { pointing.point_at(row.record.piece) }}
          on.pointerleave={selection.stop_pointing()}
        />
      }
    </data_table.Table>
    for i, note in notes_for(variant, draft.format.margin) key i {
      if note.kind is :anchor {
        <p class="anchor"><b>{note.marker}</b>" {note.text}"</p>
      } else {
        <p class="remark" class.danger={note.kind.is_warning()}>{note.text}</p>
      }
    }
  </div>
}

view Cell(entry: Entry, field: Text) {
  match field {
    "name" => <button
      class="plain row-link"
      aria-current={selection.piece == entry.piece}
      on.click={pointing.press(entry.piece, is_touch: event.touch)}
    >
      {direction.set_apart(entry.name)}
    </button>
    "offset" => <span class="code">{entry.offset}</span>
    "octets" => <span class="code">{entry.octets else ""}</span>
    "width" => "{entry.width}"
    "masks" => for i, mask in entry.masks key i { <div class="code">{mask}</div> }
    else => <span class="muted">{entry.note}</span>
  }
}
