// Says how a pinned field has moved, for the list of problems.
import ../rules/layout { Layout, Piece }

// The first piece whose length varies, and then the end of each folded group around it. Past such
// an end, it's the whole group that gets the blame.
pub fn causes_of_letters(layout: Layout) -> List<Piece> {
  var causes = List<Piece>()
  for piece in layout.pieces {
    is_cause = match causes.last() {
      none => piece.exact_bits() is none
      some(inner) => piece.part.role is :later_entries(_) and piece.part.line < inner.part.line
    }

    if is_cause { causes.push(piece) }
  }

  causes
}

// `causes` are those of the layout that the piece is in.
pub fn how_it_moved(piece: Piece, causes: [Piece]) -> Text {
  pin = piece.part.pin else panic("only a pinned field can move")
  pinned = "{piece.part.name} is pinned at bit {pin}"
  if piece.start.is_fixed() {
    distance = (piece.start.bits - pin).abs().with_noun("bit")
    direction = if piece.start.bits > pin { "later" } else { "earlier" }
    return "{pinned}, but would start at bit {piece.start.text()}, {distance} {direction}."
  }

  cause = causes.last_where(earlier => earlier.start.anchor < piece.start.anchor)
    else panic("an offset is fixed until a length varies")
  match cause.part.role {
    :unreadable => "{pinned}, which can't be checked while line {cause.part.line} has a mistake."
    else => "{pinned}, but has no fixed offset, since the length of {cause.part.name} varies."
  }
}
