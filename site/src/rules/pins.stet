// Finds the pinned fields that aren't where their pins say. A pin in a group is about the first
// entry, so this isn't for a drawn entry that stands for any.
import ./layout { Layout, Piece, is_on_the_wire }
import ./offset { Offset }

// A pin is only kept by a fixed offset. "A+32" doesn't keep a pin at 32.
pub fn has_moved(piece: Piece) -> Bool {
  claim if piece.part.pin is none { not result }
  claim if piece.part.pin is some(pin) {
    result == (piece.start != Offset { anchor: 0, bits: pin })
  }

  pin = piece.part.pin else return false
  not piece.start.is_fixed() or piece.start.bits != pin
}

// The pieces to flag.
pub fn moved(layout: Layout) -> List<Piece> {
  claim every piece in layout.pieces { result.has(piece) == has_moved(piece) }
  claim every piece in result { layout.pieces.has(piece) }

  layout.pieces.filter(piece => has_moved(piece))
}

// A pinned field that isn't flagged is at its pin in every real message.
pub proof fn unflagged_pins_hold(variant: Layout, starts: [Int], i: Size) {
  require is_on_the_wire(variant, starts) and i < variant.pieces.size

  spec piece = variant.pieces[i]
  claim if piece.part.pin is some(pin) and not has_moved(piece) { starts[i] == pin }

  layout.offsets_are_true(variant, starts, 0, i)
}
