// What the readout says of where a piece is.
import ../rules/layout { Layout, Piece }
import ../rules/offset { Offset }
import ./figure { Numbering }
import ./masks
import ./wording

// A fixed offset is also given in bytes, and any other says what its anchor is.
pub data Whereabouts { offset: Text, detail: Text }

pub fn of(layout: Layout, piece: Piece, numbering: Numbering) -> Whereabouts {
  claim piece.part.role is :later_entries(_) or piece.start.is_written(result.offset)

  start = start_of(layout, piece)
  detail = masks.byte_position(start, numbering) else meaning_of(layout, start.anchor)
  Whereabouts { offset: start.text(), detail }
}

fn meaning_of(layout: Layout, number: Size) -> Text {
  anchor = wording.anchors(layout)[number - 1]
  "{anchor.name} = {anchor.meaning}"
}

// The row for a group's other entries stands for the whole group, so its offset is the group's.
fn start_of(layout: Layout, piece: Piece) -> Offset {
  if piece.part.role is not :later_entries(_) { return piece.start }
  layout.pieces.first_where(
    other => other.part.name == piece.part.name and other.part.line == piece.part.line
  )?.start else panic("a piece is in its layout")
}
