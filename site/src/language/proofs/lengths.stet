// Adds up a length that holds in every real message, an item and then an entry at a time.
part of lengths

// Whether some items are this long in every real message that has these picks.
spec fn items_span(
  options: Options,
  items: [Item],
  picks: [Pick],
  start: Phase,
  bits: Int,
) -> Bool {
  opaque
  every place: Place {
    if place.real.takes(options, picks) and describes(start, place.at) {
      place.real.end_of(items, place.at) == place.at + bits
    }
  }
}

spec fn item_spans(options: Options, item: Item, picks: [Pick], start: Phase, bits: Int) -> Bool {
  every place: Place {
    if place.real.takes(options, picks) and describes(start, place.at) {
      place.real.item_end(item, place.at) == place.at + bits
    }
  }
}

proof fn more_picks_keep_lengths(
  options: Options,
  group: Group,
  line: Int,
  fewer: [Pick],
  more: [Pick],
  start: Phase,
) {
  require every pick in fewer { more.has(pick) }
  claim every bits: Size {
    if has_length(options, group, line, fewer, start, bits) {
      has_length(options, group, line, more, start, bits)
    }
  }
}

proof fn one_more_item(
  options: Options,
  items: [Item],
  i: Size,
  picks: [Pick],
  start: Phase,
  total: Size,
  bits: Size,
) {
  require i < items.size and items_span(options, items[..i], picks, start, total)
  require item_spans(options, items[i], picks, start.after(:exactly(total)), bits)
  claim items_span(options, items[..i + 1], picks, start, total + bits)
}

// Every entry shares the type fields above its group, so it has the length that was found for them.
proof fn one_more_entry(
  options: Options,
  group: Group,
  line: Int,
  index: Size,
  outer: [Pick],
  start: Phase,
  total: Size,
  bits: Size,
) {
  require every pick in outer { pick.field.line < line }
  require entries_span(options, group, line, index, outer, start, total)
  require items_span(options, group.body, outer, start.after(:exactly(total)), bits)
  claim entries_span(options, group, line, index + 1, outer, start, total + bits)

  prove every place: Place {
    if place.real.takes(options, outer) and describes(start, place.at) {
      place.real.entries_end(group, line, index + 1, place.at) == place.at + total + bits
        and place.real.alike_end(group, index + 1, place.at) == place.at + total + bits
    }
  } by {
    at = place.at + total
    phase.holds_on_the_wire(start, :exactly(total), place.at, at)
  }
}

proof fn alignment_spans(options: Options, item: Item, picks: [Pick], start: Phase) {
  claim if item.kind is :align(boundary) and bits_of(:up_to(boundary), start) is some(bits) {
    item_spans(options, item, picks, start, bits)
  }

  if item.kind is :align(boundary) and bits_of(:up_to(boundary), start) is some(bits) {
    prove every place: Place {
      if describes(start, place.at) { place.real.item_end(item, place.at) == place.at + bits }
    } by {
      phase.holds_on_the_wire(
        start,
        :up_to(boundary),
        place.at,
        place.real.item_end(item, place.at),
      )
    }
  }
}
