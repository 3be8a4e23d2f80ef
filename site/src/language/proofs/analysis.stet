// Leads from the layout that pins are judged by to the boxes of the one that's drawn.
part of analysis

spec fn is_reported(findings: Map<(Int, Text), Finding>, line: Int) -> Bool {
  any key, _ in findings { key.0 == line }
}

spec fn has_just_the_moved(moved: Map<Int, Piece>, judged: Layout) -> Bool {
  (every piece in judged.pieces {
    if pins.has_moved(piece) { moved.has(piece.part.line) }
  })
    and every line, piece in moved {
      piece.part.line == line and judged.pieces.has(piece) and pins.has_moved(piece)
    }
}

// Both layouts are true of the same real messages, so they have the same pinned fields. That holds
// whether they were made apart, or one stands in for the other.
proof fn flags_are_true(variant: Variant, judged: Layout, options: Options, items: [Item]) {
  require expansion.is_true(variant.layout, options, items, variant.picks)
  require expansion.is_true(judged, options, items, variant.picks)
  require has_just_the_moved(variant.moved, judged)
  claim variant.is_true(options, items)

  prove every real: Wire {
    if real.takes(options, variant.picks) {
      variant.flags_what_moved(real.fields_in(items, 0))
        and variant.has_true_flags(real.fields_in(items, 0))
    }
  } by {
    flags_fit(variant, judged, real.fields_in(items, 0))
  }
}

proof fn flags_fit(variant: Variant, judged: Layout, fields: [SentField]) {
  require expansion.shows(variant.layout, fields) and expansion.shows(judged, fields)
  require has_just_the_moved(variant.moved, judged)
  claim variant.flags_what_moved(fields)
  claim variant.has_true_flags(fields)

  expansion.boxes_match_fields(variant.layout, fields)
  expansion.boxes_match_fields(judged, fields)
}
