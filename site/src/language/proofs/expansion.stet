// Shows that a layout keeps step with every real message of its variant, an item at a time.
part of expansion

// What stays the same while a block is laid out.
spec data Job { options: Options, picks: [Pick], is_first: Bool }

spec fn Expander.job(self, context: Context) -> Job {
  Job { options: @lengths.options, picks: @picks, is_first: context.is_first }
}

// A real message, with how far it has got and the fields that it has sent.
spec data Progress { real: Wire, at: Int, sent: [SentField] }

spec fn tracks(layout: Layout, at: Int, sent: [SentField]) -> Bool {
  shows(layout, sent) and if layout.fixed_end() is some(end) { end == at }
}

spec fn Job.tracks(self, layout: Layout, so_far: Progress) -> Bool {
  so_far.real.takes(@options, @picks) and tracks(layout, so_far.at, so_far.sent)
}

// Only the fields of a first entry are listed.
spec fn Job.joined(self, sent: [SentField], more: [SentField]) -> [SentField] {
  if @is_first { sent + more } else { sent }
}

spec fn Job.after_items(self, so_far: Progress, items: [Item]) -> Progress {
  Progress {
    real: so_far.real,
    at: so_far.real.end_of(items, so_far.at),
    sent: @joined(so_far.sent, so_far.real.fields_in(items, so_far.at)),
  }
}

spec fn Job.after_item(self, so_far: Progress, item: Item) -> Progress {
  Progress {
    real: so_far.real,
    at: so_far.real.item_end(item, so_far.at),
    sent: @joined(so_far.sent, so_far.real.item_fields(item, so_far.at)),
  }
}

spec fn Job.after_entries(self, so_far: Progress, group: Group, count: Int) -> Progress {
  if count <= 0 { return so_far }
  Progress {
    real: so_far.real,
    at: so_far.real.alike_end(group, count, so_far.at),
    sent: @joined(so_far.sent, so_far.real.fields_in(group.body, so_far.at)),
  }
}

// Each of these says that a message which one layout tracks is tracked by the next, once it has
// sent some items, one item, or some entries that are all alike.
spec fn adds_items(job: Job, items: [Item], before: Layout, after: Layout) -> Bool {
  opaque
  every so_far: Progress {
    if job.tracks(before, so_far) { job.tracks(after, job.after_items(so_far, items)) }
  }
}

spec fn adds_item(job: Job, item: Item, before: Layout, after: Layout) -> Bool {
  opaque
  every so_far: Progress {
    if job.tracks(before, so_far) { job.tracks(after, job.after_item(so_far, item)) }
  }
}

spec fn adds_entries(job: Job, group: Group, count: Int, before: Layout, after: Layout) -> Bool {
  opaque
  every so_far: Progress {
    if job.tracks(before, so_far) { job.tracks(after, job.after_entries(so_far, group, count)) }
  }
}

proof fn use_items(job: Job, items: [Item], before: Layout, after: Layout, so_far: Progress) {
  require adds_items(job, items, before, after) and job.tracks(before, so_far)
  claim job.tracks(after, job.after_items(so_far, items))
}

proof fn from_the_start(job: Job, items: [Item], empty: Layout, layout: Layout) {
  require job.is_first and empty.pieces.is_empty() and adds_items(job, items, empty, layout)
  claim is_true(layout, job.options, items, job.picks)

  prove every real: Wire {
    if real.takes(job.options, job.picks) {
      tracks(layout, real.end_of(items, 0), real.fields_in(items, 0))
    }
  } by {
    use_items(job, items, empty, layout, Progress { real, at: 0, sent: [] })
  }
}

proof fn one_more_item(
  job: Job,
  items: [Item],
  i: Size,
  first: Layout,
  before: Layout,
  after: Layout,
) {
  require i < items.size and adds_items(job, items[..i], first, before)
  require adds_item(job, items[i], before, after)
  claim adds_items(job, items[..i + 1], first, after)

  prove every so_far: Progress {
    if job.tracks(first, so_far) { job.tracks(after, job.after_items(so_far, items[..i + 1])) }
  }
}

spec fn stays_varying(before: Layout, after: Layout) -> Bool {
  if before.fixed_end() is none { after.fixed_end() is none }
}

// What no item undoes.
spec fn carries_on(context: Context, before: Layout, after: Layout) -> Bool {
  stays_varying(before, after)
    and if context.takes_first_entries and skips_no_entries(before) { skips_no_entries(after) }
}

spec fn is_one_longer(before: Layout, after: Layout) -> Bool {
  after.pieces.size > 0 and after.pieces == before.pieces + [after.pieces[after.pieces.size - 1]]
}

spec fn last_part(layout: Layout) -> Part {
  require layout.pieces.size > 0

  layout.pieces[layout.pieces.size - 1].part
}

// A part keeps a layout in step with any message that it could be part of. If its length varies, or
// an earlier one's does, the layout says nothing of where it ends.
proof fn add_part(before: Layout, after: Layout, at: Int, end: Int, sent: [SentField]) {
  require is_one_longer(before, after) and tracks(before, at, sent)

  spec part = last_part(after)

  require before.fixed_end() is none or part.span.varies() or can_run(part.span, at, end)

  claim tracks(
    after,
    end,
    if part.is_first_box {
      sent + [SentField { line: part.line, pin: part.pin, start: at }]
    } else {
      sent
    },
  )

  piece = after.pieces[after.pieces.size - 1]

  layout.fixed_end_has_its_phase(before)
  if before.fixed_end() is not none and not part.span.varies() {
    phase.holds_on_the_wire(piece.phase, part.span, at, end)
  }
}

// Whether this is the span that an item's one part has to have.
spec fn is_span_for(item: Item, start: Int?, span: Span) -> Bool {
  match item.kind {
    :field(_, :fixed(bits), _) => span == :exactly(bits)
    :field(_, _, _) | :pad_until(_) => span.varies()
    :pad(bits) => span == :exactly(bits)
    :align(boundary) => span == :up_to(boundary)
    :pad_to(offset) if start is some(at) => span is :exactly(bits) and at + bits == max(at, offset)
    :pad_to(_) | :unreadable(_) => span is :multiple_of(_)
    else => false
  }
}

proof fn one_part(job: Job, item: Item, before: Layout, after: Layout) {
  require is_one_longer(before, after)

  spec part = last_part(after)

  require part.line == item.line and is_span_for(item, before.fixed_end(), part.span)
  require part.is_first_box == (job.is_first and item.kind is :field(_, _, _))
  require if job.is_first and item.kind is :field(_, _, pin) { part.pin == pin }

  claim adds_item(job, item, before, after)

  prove every so_far: Progress {
    if job.tracks(before, so_far) { job.tracks(after, job.after_item(so_far, item)) }
  } by {
    add_part(before, after, so_far.at, so_far.real.item_end(item, so_far.at), so_far.sent)
  }
}

proof fn picked_block(
  job: Job,
  item: Item,
  choice: Choice,
  pick: Pick,
  before: Layout,
  after: Layout,
) {
  require item.kind == :choice(choice)
    and job.picks.has(pick)
    and pick.field.line == choice.field.line
  require adds_items(job, choice.body_for(pick.value), before, after)
  claim adds_item(job, item, before, after)
}

proof fn one_more_entry(
  job: Job,
  group: Group,
  index: Size,
  first: Layout,
  before: Layout,
  after: Layout,
) {
  spec inner = Job { ..job, is_first: job.is_first and index == 0 }

  require adds_entries(job, group, index, first, before)
    and adds_items(inner, group.body, before, after)

  claim adds_entries(job, group, index + 1, first, after)
}

// The entries are drawn alike. Either they have to be, or the group has one length whether they are
// or not.
proof fn written_out(
  job: Job,
  item: Item,
  group: Group,
  count: Times,
  length: Size?,
  before: Layout,
  after: Layout,
) {
  require item.kind == :repeat(group) and group.count == :fixed(count)
  require adds_entries(job, group, count, before, after)
  require if length is some(bits) {
    lengths.has_length(job.options, group, item.line, job.picks, before.end_phase(), bits)
  } else {
    wire.chooses_above(group.body, item.line)
  }

  require stays_varying(before, after)
  claim adds_item(job, item, before, after)

  layout.fixed_end_has_its_phase(before)
  prove every so_far: Progress {
    if job.tracks(before, so_far) { job.tracks(after, job.after_item(so_far, item)) }
  } by {
    if length is none {
      wire.entries_are_alike(so_far.real, group, item.line, count, so_far.at)
    }
  }
}

spec fn adds_a_gap(before: Layout, after: Layout) -> Bool {
  is_one_longer(before, after)
    and last_part(after).span.varies()
    and not last_part(after).is_first_box
}

// The entry has the first one's fields, and nothing after it is fixed.
proof fn folded(
  job: Job,
  item: Item,
  group: Group,
  before: Layout,
  entry_start: Layout,
  entry_end: Layout,
  after: Layout,
) {
  require item.kind == :repeat(group) and (entry_start == before or adds_a_gap(before, entry_start))
  require adds_items(job, group.body, entry_start, entry_end) and adds_a_gap(entry_end, after)
  claim adds_item(job, item, before, after)

  prove every so_far: Progress {
    if job.tracks(before, so_far) { job.tracks(after, job.after_item(so_far, item)) }
  } by {
    if entry_start != before {
      add_part(before, entry_start, so_far.at, so_far.at, so_far.sent)
    }

    next = job.after_items(so_far, group.body)
    add_part(entry_end, after, next.at, so_far.real.item_end(item, so_far.at), next.sent)
  }
}

pub proof fn boxes_match_fields(layout: Layout, fields: [SentField]) {
  require shows(layout, fields)
  claim every field in fields {
    any piece in layout.pieces { stands_for(piece, field) }
  }

  claim every piece in layout.pieces {
    if piece.part.is_first_box {
      any field in fields { stands_for(piece, field) }
    }
  }
}
