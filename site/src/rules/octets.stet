// Numbers a message's octets from 1. The margin, the table and the readout all get theirs here.
import ./layout { Layout, Piece, is_on_the_wire }
import ./offset { Offset }
import ./phase { Phase, describes }

// An anchor is a number of bits, so this is octet (anchor + bits) / 8 + plus, rounding down.
pub data Octet { anchor: Size = 0, bits: Size = 0, plus: Size }

// The first and the last octet that something has bits in.
pub data Octets { first: Octet, last: Octet }

// What it comes to in a message where an offset from the same anchor is really at this bit.
spec fn Octet.number(self, place: Offset, bit: Int) -> Int {
  if @anchor == 0 { @plus } else { (bit - place.bits + @bits).floor_div(8) + @plus }
}

// Whether an offset that has this phase could really be at this bit.
spec fn may_be_at(place: Offset, known: Phase, bit: Int) -> Bool {
  if place.is_fixed() { bit == place.bits } else { describes(known, bit) }
}

// Whether these are just the octets that have some bit from `start` up to `end`, which is where the
// pieces really are.
spec fn has_just(found: Octets, first: Piece, last: Piece, start: Int, end: Int) -> Bool {
  (from, to) = (found.first.number(first.start, start), found.last.number(last.end(), end))
  every octet: Int {
    (from <= octet <= to) == (8 * (octet - 1) < end and start < 8 * octet)
  }
}

// Such as "3", "A/8+1" or "(A+7)/8+1".
pub fn Octet.text(self) -> Text {
  claim if @anchor == 0 {
    result == "{@plus}"
  } else {
    result[if @bits == 0 { 0 } else { 1 }] is 'A'..='Z'
  }

  if @anchor == 0 { return "{@plus}" }
  bits = Offset { anchor: @anchor, bits: @bits }.text()
  whole: Text = if @bits == 0 { "{bits}/8" } else { "({bits})/8" }
  if @plus == 0 { whole } else { "{whole}+{@plus}" }
}

// Such as "2", "3-4" or "3 to A/8", where a hyphen would be taken for a minus.
pub fn Octets.text(self) -> Text {
  if @first == @last { return @first.text() }
  joint = if @last.anchor == 0 { "-" } else { " to " }
  "{@first.text()}{joint}{@last.text()}"
}

// The octet that has the bit at an offset.
pub fn at(place: Offset) -> Octet {
  claim result.anchor == place.anchor
  claim every bit: Size {
    if not place.is_fixed() or bit == place.bits { result.number(place, bit) == bit / 8 + 1 }
  }

  divided(place, Phase { step: 1, rest: 0 }, 8)
}

// From the start of one piece to the end of the same one, or of a later one.
pub fn between(first: Piece, last: Piece) -> Octets {
  claim every start: Size {
    every end: Size {
      if may_be_at(first.start, first.phase, start)
          and may_be_at(last.end(), last.end_phase(), end) {
        has_just(result, first, last, start, end)
      }
    }
  }

  // Each end is a plain number just if its offset is.
  claim result.first.anchor == first.start.anchor and result.last.anchor == last.end().anchor

  // A piece that begins a row begins in the octet that the margin gives for that row.
  claim if first.start.bits % 8 == 0 { result.first == at(first.start) }

  Octets {
    first: divided(first.start, first.phase, 8),
    last: divided(last.end(), last.end_phase(), 7),
  }
}

// The first piece that ends at an anchor which isn't known to be a whole number of octets.
pub fn first_to_need_rounding(layout: Layout) -> Size? {
  layout.pieces.find_where(piece => {
    piece.exact_bits() is none and (piece.end_phase().step < 8 or piece.end_phase().rest % 8 != 0)
  })
}

// Adds some bits to an offset, and divides by 8. The offset's phase says which of those bits can't
// change the answer, and they're left out, so that one octet is always written the same way.
fn divided(place: Offset, known: Phase, more: Size) -> Octet {
  claim result.anchor == place.anchor
  claim every bit: Int {
    if may_be_at(place, known, bit) { result.number(place, bit) == (bit + more) / 8 }
  }

  if place.is_fixed() { return Octet { plus: (place.bits + more) / 8 } }
  step = min(known.step, 8)
  past_a_step = (known.rest - place.bits).floor_mod(step)
  bits = (past_a_step + place.bits + more) / step * step
  Octet { anchor: place.anchor, bits: bits % 8, plus: bits / 8 }
}

// In every real message, the pieces from i to j have bits in just the octets that they're given, so
// long as they have any bits.
pub proof fn octets_are_true(drawn: Layout, starts: [Int], i: Size, j: Size) {
  require is_on_the_wire(drawn, starts) and i <= j < drawn.pieces.size

  spec (first, last) = (drawn.pieces[i], drawn.pieces[j])
  claim if between(first, last) returns found {
    starts[i] == starts[j + 1] or has_just(found, first, last, starts[i], starts[j + 1])
  }

  layout.offsets_are_true(drawn, starts, 0, i)
  layout.offsets_are_true(drawn, starts, 0, j)
  layout.lengths_are_true(drawn, starts, i)
  layout.lengths_are_true(drawn, starts, j)
  phase.holds_on_the_wire(last.phase, last.part.span, starts[j], starts[j + 1])
}
