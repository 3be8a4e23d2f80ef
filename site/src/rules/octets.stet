// Numbers a message's octets from 1. The margin, the table and the readout all get theirs here.
import ./layout { Layout, Piece }
import ./offset { Offset }
import ./phase { Phase }

// An anchor is a number of bits, so this is octet (anchor + bits) / 8 + plus, rounding down.
pub data Octet { anchor: Size = 0, bits: Size = 0, plus: Size }

// The first and the last octet that something has bits in.
pub data Octets { first: Octet, last: Octet }

// Such as "3", "A/8+1" or "(A+7)/8+1".
pub fn Octet.text(self) -> Text {
  if @anchor == 0 { return "{@plus}" }
  bits = Offset { anchor: @anchor, bits: @bits }.text()
  whole: Text = if @bits == 0 { "{bits}/8" } else { "({bits})/8" }
  if @plus == 0 { whole } else { "{whole}+{@plus}" }
}

// Such as "2", "3-4" or "3 to A/8", where a hyphen would be taken for a minus.
pub fn Octets.text(self) -> Text {
  if @first == @last { return @first.text() }
  joint = if @last.anchor == 0 { "-" } else { " to " }
  "{@first.text()}{joint}{@last.text()}"
}

// The octet that has the bit at an offset.
pub fn at(place: Offset) -> Octet { divided(place, Phase { step: 1, rest: 0 }, 8) }

// From the start of one piece to the end of the same one, or of a later one.
pub fn between(first: Piece, last: Piece) -> Octets {
  Octets {
    first: divided(first.start, first.phase, 8),
    last: divided(last.end(), last.end_phase(), 7),
  }
}

// The first piece that ends at an anchor which isn't known to be a whole number of octets.
pub fn first_to_need_rounding(layout: Layout) -> Size? {
  layout.pieces.find_where(piece => {
    piece.exact_bits() is none and (piece.end_phase().step < 8 or piece.end_phase().rest % 8 != 0)
  })
}

// Adds some bits to an offset, and divides by 8. The offset's phase says which of those bits can't
// change the answer, and they're left out, so that one octet is always written the same way.
fn divided(place: Offset, known: Phase, more: Size) -> Octet {
  if place.is_fixed() { return Octet { plus: (place.bits + more) / 8 } }
  step = min(known.step, 8)
  past_a_step = (known.rest - place.bits).floor_mod(step)
  bits = (past_a_step + place.bits + more) / step * step
  Octet { anchor: place.anchor, bits: bits % 8, plus: bits / 8 }
}
