// Works out what every entry of a folded group has in common. If each is a whole number of bytes,
// for example, then so are any number of them, and an `align 8` after the group needs no padding.
import ../rules/phase { Phase }
import ../rules/span { Boundary, Span }
import ../rules/sum { Sum }
import ./lengths { Lengths }
import ./message { Choice, Item, Measure, Origin }
import ./pick { Pick, pick_for }

// `picks` are the type fields that are outside the group, and so are the same for all its entries.
pub type Entries {
  picks: List<Pick>,
  // The lines of the fields that an `until` measures from, and what was known where each last
  // started and ended.
  origins: Set<Int>,
  places: Map<Int, (Phase, Phase)> = Map(),
}

pub fn Entries.new(take picks: List<Pick>, body: [Item]) -> Entries {
  var origins = Set<Int>()
  add_origins(edit origins, body)
  Entries { picks, origins }
}

fn add_origins(edit origins: Set<Int>, items: [Item]) {
  for item in items {
    match item.kind {
      :field(_, :measured(measure), _) | :pad_until(measure) => add_origin(edit origins, measure)
      :repeat(group) => {
        if group.count is :measured(measure) { add_origin(edit origins, measure) }
        add_origins(edit origins, group.body)
      }
      :choice(choice) => for case in choice.cases { add_origins(edit origins, case.body) }
      else => {}
    }
  }
}

fn add_origin(edit origins: Set<Int>, measure: Measure) {
  if measure.origin is some(origin) { origins.add(origin.line()) }
}

// The widest boundary that any number of entries is sure to be a multiple of.
pub fn Entries.stride(edit self, body: [Item], start: Phase, edit lengths: Lengths) -> Boundary {
  @after_any_number(body, start, edit lengths).step
}

// Whether a count can be any number at all, so that it says nothing of where its group ends.
pub fn is_any_number(count: Sum) -> Bool { count.factor == 1 and count.constant <= 0 }

// What's known where a group ends, if its count is a sum. With "2 * N", entries of 16 bits make
// whole words, and with "N + 1", there's sure to be an entry whose `align` counts.
pub fn Entries.after_counted(
  edit self,
  count: Sum,
  body: [Item],
  start: Phase,
  edit lengths: Lengths,
) -> Phase {
  if is_any_number(count) { return @after_any_number(body, start, edit lengths) }
  first = @after(body, start, edit lengths)
  if first == start { return start }
  second = @after(body, first, edit lengths)
  fewest = count.at(count.least_for(0))

  // Any `align` leaves every entry as far past its boundary. So if the second entry lost nothing of
  // what's known, each later one is as long as it was.
  bits = (second.rest - first.rest).floor_mod(first.step)
  with_entries = if second.step >= first.step {
    later_entries = (if fewest == 0 { count.factor } else { fewest }) - 1
    first.plus_multiples(count.factor * bits, later_entries * bits)
  } else {
    @after_any_number(body, first.either(second), edit lengths)
  }

  if fewest == 0 { start.either(with_entries) } else { with_entries }
}

// Each pass that doesn't return at least halves the step, so there are only a few.
fn Entries.after_any_number(edit self, body: [Item], start: Phase, edit lengths: Lengths) -> Phase {
  var known = start
  loop {
    next = known.either(@after(body, known, edit lengths))
    if next == known { return known }
    known = next
  }
}

fn Entries.after(edit self, items: [Item], start: Phase, edit lengths: Lengths) -> Phase {
  var known = start
  for item in items {
    match item.kind {
      :field(_, :fixed(bits), _) => known = @after_field(item, :exactly(bits), known)
      :field(_, length, _) => known = @after_field(item, length.span(@at(length.origin())), known)
      :unreadable(_) => known = @after_field(item, :multiple_of(1), known)
      :pad_until(measure) => known = known.after(measure.span(@at(measure.origin)))
      :pad(bits) => known = known.after(:exactly(bits))
      :align(boundary) => known = known.after(:up_to(boundary))
      :pad_to(_) => known = known.after(:multiple_of(1))
      :choice(choice) => known = @after_choice(choice, known, edit lengths)
      :repeat(group) => match group.count {
        :fixed(count) => match lengths.of(group, item.line, @picks, known) {
          some(bits) => known = known.after(:exactly(bits))
          none => for _ in 0..count { known = @after(group.body, known, edit lengths) }
        }
        :measured(measure) if measure.origin is not none =>
          known = known.after(measure.span(@at(measure.origin)))
        :measured(measure) => known = @after_counted(measure.sum, group.body, known, edit lengths)
        :any => known = @after_any_number(group.body, known, edit lengths)
      }
    }
  }

  known
}

fn Entries.after_field(edit self, item: Item, span: Span, start: Phase) -> Phase {
  end = start.after(span)
  if not @origins.is_empty() and @origins.has(item.line) { @places[item.line] = (start, end) }
  end
}

fn Entries.at(self, origin: Origin?) -> Phase? {
  (start, end) =
    @places.get((try origin).line()) else panic("an entry measures from its own fields")
  if origin is some(:start_of(_)) { start } else { end }
}

fn Entries.after_choice(edit self, choice: Choice, start: Phase, edit lengths: Lengths) -> Phase {
  if pick_for(@picks, choice.field) is some(pick) {
    return @after(choice.body_for(pick.value), start, edit lengths)
  }

  // Many values may share a block, which is gone through once for them all.
  by_block =
    Map.of(lengths.options.at(choice, @picks), value => (choice.case_for(value)?.line, value))
  ends = by_block.values().map(value => @after(choice.body_for(value), start, edit lengths))
  var known = ends[0]
  for end in ends { known = known.either(end) }
  known
}
