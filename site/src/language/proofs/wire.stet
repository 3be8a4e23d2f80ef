// Shows that a group with no type field of its own is as long as if its entries were all alike.
part of wire

pub proof fn entries_are_alike(real: Wire, group: Group, line: Int, count: Int, at: Int) {
  require chooses_above(group.body, line)
  claim real.entries_end(group, line, count, at) == real.alike_end(group, count, at)

  if count > 0 {
    entries_are_alike(real, group, line, count - 1, at)
    start = real.alike_end(group, count - 1, at)
    same_end(real, real.in_entry(line, count - 1, start), line, group.body, start)
  }
}

// Whether two entries of one message share the type fields down to this line.
spec fn agree_above(a: Wire, b: Wire, line: Int) -> Bool {
  identical(a.values, b.values)
    and identical(a.usual, b.usual)
    and identical(a.numbers, b.numbers)
    and every field: Int {
      if field <= line { owner(a.entry, field) == owner(b.entry, field) }
    }
}

proof fn same_end(a: Wire, b: Wire, line: Int, items: [Item], at: Int) {
  require agree_above(a, b, line) and chooses_above(items, line)
  claim a.end_of(items, at) == b.end_of(items, at)

  if items.size > 0 {
    earlier = items[..items.size - 1]
    same_end(a, b, line, earlier, at)
    same_item_end(a, b, line, items[items.size - 1], a.end_of(earlier, at))
  }
}

proof fn same_item_end(a: Wire, b: Wire, line: Int, item: Item, at: Int) {
  require agree_above(a, b, line) and item_chooses_above(item, line)
  claim a.item_end(item, at) == b.item_end(item, at)

  if item.kind is :choice(choice) and a.case_in(choice) is some(i) {
    same_end(a, b, line, choice.cases[i].body, at)
  }

  if item.kind is :repeat(group) {
    count = if group.count is :fixed(number) { Int(number) } else { a.number(item.line, at) }
    same_entries_end(a, b, line, group, item.line, count, at)
  }
}

proof fn same_entries_end(
  a: Wire,
  b: Wire,
  line: Int,
  group: Group,
  group_line: Int,
  count: Int,
  at: Int,
) {
  require agree_above(a, b, line) and chooses_above(group.body, line)
  require Int.min_value() <= group_line <= Int.max_value()
  claim a.entries_end(group, group_line, count, at) == b.entries_end(group, group_line, count, at)

  if count > 0 {
    same_entries_end(a, b, line, group, group_line, count - 1, at)
    start = a.entries_end(group, group_line, count - 1, at)

    same_end(
      a.in_entry(group_line, count - 1, start),
      b.in_entry(group_line, count - 1, start),
      line,
      group.body,
      start,
    )
  }
}

// So what's proved of every real message is never true just for want of one.
pub proof fn some_message_is_real(allowed: Options) {
  claim any real: Wire { real.takes(allowed, []) }

  options.some_setting_is_allowed(allowed)
  prove every usual: Setting {
    if allowed.allows_all(usual) {
      any real: Wire { real.takes(allowed, []) }
    }
  } by {
    real = Wire {
      numbers: SpecMap<(Int, Int), Int>(),
      values: SpecMap<(Int, Entry), Value>(),
      usual,
    }

    prove real.takes(allowed, [])
  }
}
