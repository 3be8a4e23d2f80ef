// The fields of the variant that's shown, as a table.
import extra/data_table
import ../figure/direction
import ../figure/field_list { Column, Entry }
import ../figure/key { notes_for }
import ../language/analysis { Variant }
import ./draft
import ./pointing
import ./selection

// The rows are in the order of the wire, which is the only one that the offsets make sense in.
fn unsorted(column: Column) -> data_table.Column {
  data_table.column(
    column.name,
    column.heading,
    sortable: false,
    width: if column is :offset { 80 } else { none },
    has_data: column is not :masks,
  )
}

pub view FieldTable(variant: Variant) {
  live entries = field_list.entries_of(variant.layout, draft.format)
  live columns = field_list.columns_for(draft.format).map(column => unsorted(column))
  live table = data_table.table(@entries, entry => "{entry.piece}", @columns, is_paged: false)

  <div class="sheet">
    <data_table.Table table={@table} label="Fields" cards={false}>
      view row(index, row) {
        <data_table.TableRow
          table={@table}
          index={index}
          row={row}
          cell={Cell}
          on.pointermove={if not event.touch { pointing.point_at(row.record.piece) }}
          on.pointerleave={selection.stop_pointing()}
        />
      }
    </data_table.Table>
    for i, note in notes_for(variant, draft.format.margin) key i {
      if note.kind is :anchor {
        <p class="anchor"><b>{note.marker}</b>" {note.text}"</p>
      } else {
        <p class="remark" class.danger={note.kind.is_warning()}>{note.text}</p>
      }
    }
  </div>
}

view Cell(entry: Entry, field: Text) {
  column = Column.from_name(field) else panic("the table only has these columns")

  match column {
    :field => <button
      class="plain row-link"
      aria-current={selection.piece == entry.piece}
      on.click={pointing.press(entry.piece, is_touch: event.touch)}
    >
      {direction.set_apart(entry.field)}
    </button>
    :offset | :octets => <span class="code">{entry.cell(column)}</span>
    :width => "{entry.width}"
    :masks => for i, mask in entry.masks key i { <div class="code">{mask}</div> }
    :note => <span class="muted">{entry.note}</span>
  }
}
