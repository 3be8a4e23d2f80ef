// Gives each part of one variant its place. The figure, the table and the readout are all drawn
// from a Layout, which nothing outside this file can change.
import ./offset { Offset }
import ./part { Fold, Part }
import ./phase { Extent, Phase, allows, describes }
import ./span { can_run, widest_boundary }

pub data Piece { part: Part, start: Offset, phase: Phase, extent: Extent }

// A piece whose length varies ends at a new anchor.
pub spec fn ends_at(piece: Piece, end: Offset) -> Bool {
  match piece.extent {
    :exact(bits) => end.anchor == piece.start.anchor and end.bits == piece.start.bits + bits
    else => end.anchor == piece.start.anchor + 1 and end.bits == 0
  }
}

pub fn Piece.end(self) -> Offset {
  claim ends_at(self, result)

  match @extent {
    :exact(bits) => @start.plus(bits)
    else => Offset { anchor: @start.anchor + 1 }
  }
}

pub fn Piece.exact_bits(self) -> Size? {
  if @extent is :exact(bits) { bits } else { none }
}

pub type Layout { pub readonly pieces: List<Piece> }
  // The first piece starts at bit 0, and each of the others where the one before it ends.
  claim every i, piece in @pieces {
    if i == 0 { piece.start == Offset {} } else { ends_at(@pieces[i - 1], piece.start) }
  }
  claim every i, piece in @pieces {
    piece.phase == if i == 0 { phase.at_start } else { @pieces[i - 1].end_phase() }
  }
  claim every piece in @pieces { piece.extent == piece.phase.extent_of(piece.part.span) }

pub fn Piece.end_phase(self) -> Phase { @phase.after(@part.span) }

pub fn Layout.new() -> Layout {
  claim result.pieces.is_empty()

  Layout { pieces: [] }
}

// Where it ends, if that's a fixed number.
pub spec fn Layout.fixed_end(self) -> Int? {
  last = @pieces.last() else return 0
  if last.start.anchor == 0 and last.extent is :exact(bits) { last.start.bits + bits } else { none }
}

pub fn Layout.end(self) -> Offset {
  claim if result.is_fixed() { @fixed_end() == result.bits } else { @fixed_end() is none }

  if @pieces.last() is some(last) { last.end() } else { Offset {} }
}

pub fn Layout.end_phase(self) -> Phase {
  if @pieces.last() is some(last) { last.end_phase() } else { phase.at_start }
}

// The two ends of a folded group, which stand for its earlier entries and its later ones.
pub fn Layout.first_of(self, fold: Fold) -> read Piece { @pieces[fold.first_piece] }

pub fn Layout.last_of(self, fold: Fold) -> read Piece {
  @pieces[fold.first_piece..].first_where(piece => {
    piece.part.role is :later_entries(ended) and ended.first_piece == fold.first_piece
  }) else panic("a fold has two ends")
}

pub fn Layout.add(edit self, take part: Part) {
  claim @pieces.size == old @pieces.size + 1 and @pieces[@pieces.size - 1].part == part
  claim every i, piece in old @pieces { @pieces[i] == piece }
  claim @pieces == old @pieces + [@pieces[@pieces.size - 1]]

  at = @end_phase()
  extent = at.extent_of(part.span)
  @pieces.push(Piece { part, start: @end(), phase: at, extent })
}

// Whether `starts` is where each part begins in some real message, followed by where that ends.
// This looks only at what the parts ask for, and not at the places that they were given.
pub spec fn is_on_the_wire(layout: Layout, starts: [Int]) -> Bool {
  starts.size == layout.pieces.size + 1
    and starts[0] == 0
    and every i, piece in layout.pieces { can_run(piece.part.span, starts[i], starts[i + 1]) }
}

// Whatever lengths a real message has, a piece is as long as the layout says.
pub proof fn lengths_are_true(layout: Layout, starts: [Int], i: Size) {
  require is_on_the_wire(layout, starts) and i < layout.pieces.size
  claim describes(layout.pieces[i].phase, starts[i])
  claim allows(layout.pieces[i].extent, starts[i + 1] - starts[i])

  if i > 0 {
    lengths_are_true(layout, starts, i - 1)
    before = layout.pieces[i - 1]
    phase.holds_on_the_wire(before.phase, before.part.span, starts[i - 1], starts[i])
  }

  piece = layout.pieces[i]
  phase.holds_on_the_wire(piece.phase, piece.part.span, starts[i], starts[i + 1])
}

// Two pieces that are measured from the same anchor are as far apart in every real message as the
// layout says. The first piece is at bit 0, so a fixed offset is the real one.
pub proof fn offsets_are_true(layout: Layout, starts: [Int], i: Size, j: Size) {
  require is_on_the_wire(layout, starts) and i <= j < layout.pieces.size

  spec (first, second) = (layout.pieces[i].start, layout.pieces[j].start)
  claim first.anchor <= second.anchor
  claim if first.anchor == second.anchor { starts[j] - starts[i] == second.bits - first.bits }

  if i < j {
    offsets_are_true(layout, starts, i, j - 1)
    lengths_are_true(layout, starts, j - 1)
  }
}

// An offset is fixed just if no piece before it varies in length.
pub proof fn is_fixed_until_a_length_varies(layout: Layout, j: Size) {
  require j < layout.pieces.size
  claim layout.pieces[j].start.is_fixed()
    == every i in 0..j { not layout.pieces[i].part.span.varies() }
  claim if layout.pieces[j].start.is_fixed() { layout.pieces[j].phase.step == widest_boundary }

  if j > 0 { is_fixed_until_a_length_varies(layout, j - 1) }
}

// While offsets are fixed, the phase is just the offset's.
pub proof fn fixed_end_has_its_phase(layout: Layout) {
  claim if layout.fixed_end() is some(end) { describes(layout.end_phase(), end) }

  if layout.pieces.size > 0 { fixed_piece_has_its_phase(layout, layout.pieces.size - 1) }
}

proof fn fixed_piece_has_its_phase(layout: Layout, i: Size) {
  require i < layout.pieces.size

  spec piece = layout.pieces[i]
  claim if piece.start.is_fixed() and piece.extent is :exact(bits) {
    describes(piece.end_phase(), piece.start.bits + bits)
  }

  if i > 0 { fixed_piece_has_its_phase(layout, i - 1) }
  if piece.start.is_fixed() and piece.extent is :exact(bits) {
    phase.exact_lengths_can_run(piece.phase, piece.part.span, piece.start.bits, bits)
    phase.holds_on_the_wire(piece.phase, piece.part.span, piece.start.bits, piece.start.bits + bits)
  }
}

// A piece whose length varies has all the bits from its start to the next anchor.
spec fn owns(piece: Piece, bit: Offset) -> Bool {
  piece.start.anchor == bit.anchor and piece.start.bits <= bit.bits and ends_after(piece, bit)
}

spec fn ends_after(piece: Piece, bit: Offset) -> Bool {
  if bit.anchor != piece.start.anchor { return bit.anchor < piece.start.anchor }
  if piece.extent is :exact(bits) { bit.bits < piece.start.bits + bits } else { true }
}

// Every bit up to the end of a piece belongs to exactly one of the pieces so far, and no later bit
// belongs to any. For the last piece, that's the whole message.
pub proof fn every_bit_has_one_owner(layout: Layout, last: Size, bit: Offset) {
  require last < layout.pieces.size
  claim layout.pieces[..last + 1].count(piece => owns(piece, bit))
    == if ends_after(layout.pieces[last], bit) { 1 } else { 0 }

  if last > 0 { every_bit_has_one_owner(layout, last - 1, bit) }
}
