// What the readout and the table say of where a piece is.
import ../rules/layout { Layout, Piece }
import ../rules/octets { Octets }
import ../rules/offset { Offset }
import ./format { Format }
import ./masks
import ./wording

// Under the offset go the piece's octets, or else its byte if that's known. Then comes what its
// anchor is, if it has one.
pub data Whereabouts { offset: Text, details: List<Text> }

pub fn of(layout: Layout, piece: Piece, format: Format) -> Whereabouts {
  claim piece.part.role is :later_entries(_) or piece.start.is_written(result.offset)
  claim if format.margin is :octets { result.details.first() == in_words(octets_of(layout, piece)) }

  start = start_of(layout, piece)
  var details = List<Text>()
  if format.margin is :octets {
    details.push(in_words(octets_of(layout, piece)))
  } else if masks.byte_position(start, format.numbering) is some(position) {
    details.push(position)
  }

  if not start.is_fixed() { details.push(meaning_of(layout, start.anchor)) }
  Whereabouts { offset: start.text(), details }
}

fn in_words(found: Octets?) -> Text {
  run = found else return "no octets"
  if run.first == run.last { "octet {run.text()}" } else { "octets {run.text()}" }
}

// Padding that came to nothing has none. Either end of a folded group stands for all its entries.
pub fn octets_of(layout: Layout, piece: Piece) -> Octets? {
  if piece.exact_bits() == 0 { return none }
  fold = piece.part.role.fold() else return octets.between(piece, piece)
  octets.between(layout.first_of(fold), layout.last_of(fold))
}

fn meaning_of(layout: Layout, number: Size) -> Text {
  anchor = wording.anchors(layout)[number - 1]
  "{anchor.name} = {anchor.meaning}"
}

// The row for a group's other entries stands for the whole group, so its offset is the group's.
fn start_of(layout: Layout, piece: Piece) -> Offset {
  if piece.part.role is :later_entries(fold) { layout.first_of(fold).start } else { piece.start }
}
