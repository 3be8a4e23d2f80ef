// Lays out a variant, by taking its `when` blocks and writing out its groups.
import ../rules/layout { Layout, Piece }
import ../rules/offset { Offset }
import ../rules/phase { Phase }
import ../rules/part { Counter, EntryType, Fold, Formula, Part, Role, Zone }
import ../rules/span { Span, can_run }
import ./lengths { Lengths }
import ./message { Choice, Group, Item, Length, Measure, Origin, Problem, Source, Times }
import ./names { Names }
import ./options { Options }
import ./pick { Pick, pick_for }
import ./stride { Entries }
import ./wire { Place, SentField, Wire }

part proofs/expansion

pub data Expanded {
  layout: Layout = Layout(),
  problems: List<Problem> = [],
  // The line of each `when` that was taken.
  whens: List<Int> = [],
  names: Names = Names(),
}

// One of these lays out all of a message's variants, so that they share what's known of its groups.
pub type Expander {
  pub readonly lengths: Lengths,
  // The rest is about the variant that's being laid out.
  picks: List<Pick> = [],
  out: Expanded = Expanded {},
  fields: FieldsSoFar = FieldsSoFar {},
}

// The fields that have been laid out, for a later part that's counted by one or measured from one.
type FieldsSoFar {
  // The indexes and the piece of each line's latest box.
  by_line: Map<Int, (Text, Size)> = Map(),
  // The line of the latest box with each label.
  by_label: Map<Text, Int> = Map(),
}

fn FieldsSoFar.add(edit self, line: Int, name: Str, take indexes: Text, piece: Size) {
  @by_label["{name}{indexes}"] = line
  @by_line[line] = (indexes, piece)
}

// A later line may refer to a field whose own line is being corrected.
fn FieldsSoFar.add_unreadable(edit self, line: Int, piece: Size) { @by_line[line] = ("", piece) }

fn FieldsSoFar.box(self, line: Int) -> (Text, Size) {
  @by_line.get(line) else panic("a field comes before the lines that refer to it")
}

fn FieldsSoFar.counter(self, source: Source, layout: Layout) -> Counter {
  (indexes, piece) = @box(source.line)
  is_clear = layout.pieces[piece].part.role is :unreadable
    or @by_label.get("{source.name}{indexes}") == source.line
  hidden_at: Offset? = if is_clear { none } else { layout.pieces[piece].start }
  Counter { name: source.name, indexes, piece, hidden_at }
}

// The piece that starts at an origin, which may be the next to be added.
fn FieldsSoFar.piece_at(self, origin: Origin) -> Size {
  match origin {
    :message_start => 0
    :start_of(line) => @box(line).1
    :end_of(line) => @box(line).1 + 1
  }
}

fn Expander.formula(self, measure: Measure) -> Formula {
  Formula {
    counter: @fields.counter(measure.counter, @out.layout),
    sum: measure.sum,
    origin: measure.origin.map(origin => @fields.piece_at(origin)),
  }
}

fn Expander.phase_at(self, origin: Origin?) -> Phase? {
  @out.layout.pieces.get(@fields.piece_at(try origin))?.phase else @out.layout.end_phase()
}

// What the blocks around an item add to it.
data Context {
  path: Text = "",
  indexes: Text = "",
  folds: Size = 0,
  // The name of the innermost group, if it's written out.
  written_out: Text? = none,
  zone: Zone = :common,
  // Whether it's in the first entry of each group that's written out. A pin is only about that one.
  is_first: Bool = true,
  // Whether the one entry of a folded group is its first, or else stands for any.
  takes_first_entries: Bool = false,
}

// Whether a layout has a first box for just these fields, each with its pin, and gives none of them
// a fixed offset that's false.
pub spec fn shows(layout: Layout, fields: [SentField]) -> Bool {
  opaque
  boxes = layout.pieces.filter(piece => piece.part.is_first_box)
  boxes.size == fields.size and every i, field in fields { stands_for(boxes[i], field) }
}

pub spec fn stands_for(piece: Piece, field: SentField) -> Bool {
  piece.part.line == field.line
    and piece.part.pin == field.pin
    and if piece.start.is_fixed() { piece.start.bits == field.start }
}

// Whether a layout shows the fields of every real message that has these picks, and its length too
// if it gives that as a number.
pub spec fn is_true(layout: Layout, options: Options, items: [Item], picks: [Pick]) -> Bool {
  every real: Wire {
    if real.takes(options, picks) {
      shows(layout, real.fields_in(items, 0))
        and if layout.fixed_end() is some(end) { end == real.end_of(items, 0) }
    }
  }
}

pub spec fn skips_no_entries(layout: Layout) -> Bool {
  every piece in layout.pieces { piece.part.role is not :earlier_entries(_) }
}

pub fn Expander.new(options: Options) -> Expander {
  claim identical(result.lengths.options, options)

  Expander { lengths: Lengths(options) }
}

pub fn Expander.expand(edit self, items: [Item], picks: [Pick]) -> Expanded {
  claim is_true(result.layout, @lengths.options, items, picks)

  @expand_in(Context {}, items, picks)
}

// The layout that pins are judged by, which is never drawn. It's made afresh, since padding and
// inner groups that vary from one entry to the next may be known in the first.
pub fn Expander.first_entries(edit self, items: [Item], picks: [Pick]) -> Layout {
  claim is_true(result, @lengths.options, items, picks) and skips_no_entries(result)

  @expand_in(Context { takes_first_entries: true }, items, picks).layout
}

fn Expander.expand_in(edit self, context: Context, items: [Item], picks: [Pick]) -> Expanded {
  proved require context.is_first
  claim is_true(result.layout, @lengths.options, items, picks)
  claim if context.takes_first_entries { skips_no_entries(result.layout) }

  (@picks, @fields, @out) = (picks, FieldsSoFar {}, Expanded {})
  spec empty = @out.layout
  @add_all(items, context)
  proof from_the_start(@job(context), items, empty, @out.layout)
  replace(edit @out, Expanded {})
}

fn Expander.add_all(edit self, items: [Item], context: Context) {
  claim adds_items(@job(context), items, old @out.layout, @out.layout)
  claim carries_on(context, old @out.layout, @out.layout)

  for i, item in items {
    // The layout keeps step with every real message, as far as this item.
    invariant adds_items(@job(context), items[..i], old @out.layout, @out.layout)

    spec before = @out.layout
    @add(item, context)
    proof one_more_item(@job(context), items, i, old @out.layout, before, @out.layout)
  }
}

fn Expander.add(edit self, item: Item, context: Context) {
  claim adds_item(@job(context), item, old @out.layout, @out.layout)
  claim carries_on(context, old @out.layout, @out.layout)

  match item.kind {
    :field(name, length, pin) => @add_field(item, name, length, pin, context)
    :pad(bits) => @add_padding(item, :exactly(bits))
    :align(boundary) => @add_padding(item, :up_to(boundary))
    :pad_to(offset) => @add_padding(item, @span_to(offset, item.line))
    :pad_until(measure) =>
      @add_padding(item, measure.span(@phase_at(measure.origin)), formula: @formula(measure))
    :unreadable(code) => {
      @fields.add_unreadable(item.line, @out.layout.pieces.size)
      @out.layout.add(part_for(item, :unreadable, code, :multiple_of(1)))
    }
    :repeat(group) => return @add_group(item, group, context)
    :choice(choice) => return @add_choice(item, choice, context)
  }

  proof one_part(@job(context), item, old @out.layout, @out.layout)
}

fn Expander.add_choice(edit self, item: Item, choice: Choice, context: Context) {
  proved require item.kind == :choice(choice)
  claim adds_item(@job(context), item, old @out.layout, @out.layout)
  claim carries_on(context, old @out.layout, @out.layout)

  pick = pick_for(@picks, choice.field) else panic("a variant picks all that it meets")
  spec picked = pick
  if choice.case_for(pick.value) is some(case) {
    @out.whens.push(case.line)
    @out.names.add(choice.field, case)
  }

  @add_all(choice.body_for(pick.value), Context { ..context, zone: :variant })
  proof picked_block(@job(context), item, choice, picked, old @out.layout, @out.layout)
}

fn part_for(item: Item, take role: Role, name: Str, span: Span) -> Part {
  Part { line: item.line, role, name, label: name, span, unit: item.unit, note: item.note }
}

fn Expander.add_field(
  edit self,
  item: Item,
  name: Str,
  length: Length,
  pin: Size?,
  context: Context,
) {
  claim is_one_longer(old @out.layout, @out.layout)
  claim last_part(@out.layout).role is :field | :varying_field
  claim last_part(@out.layout).line == item.line
  claim last_part(@out.layout).span == length.span(old @phase_at(length.origin()))
  claim last_part(@out.layout).is_first_box == context.is_first
    and if context.is_first { last_part(@out.layout).pin == pin }

  role: Role = if length is :fixed(_) { :field } else { :varying_field }
  var part = part_for(item, role, "{context.path}{name}", length.span(@phase_at(length.origin())))
  if length is :measured(measure) { part.formula = @formula(measure) }
  part.label = "{name}{context.indexes}"
  part.is_first_box = context.is_first
  part.pin = if context.is_first { pin } else { none }
  part.zone = context.zone
  part.is_repeated = context.path != ""
  @fields.add(item.line, name, context.indexes, @out.layout.pieces.size)

  if @picks.first_where(pick => pick.field.line == item.line) is some(pick) {
    part.value = pick.value_text()
    part.zone = :type_field
    if context.written_out is some(group) { part.entry_type = EntryType { group, field: name } }
  }

  @out.layout.add(part)
}

fn Expander.add_padding(edit self, item: Item, span: Span, take formula: Formula? = none) {
  @out.layout.add(Part { ..part_for(item, :padding, "Padding", span), formula })
}

fn Expander.span_to(edit self, offset: Size, line: Int) -> Span {
  end = @out.layout.end()
  if not end.is_fixed() {
    @report(line, "This can't pad to bit {offset}, since what's above it has no fixed length.")
    return :multiple_of(1)
  }

  if end.bits > offset {
    @report(line, "This pads to bit {offset}, but what's above it runs to bit {end.bits}.")
  }

  :exactly(max(offset - end.bits, 0))
}

fn Expander.report(edit self, line: Int, take message: Text) {
  @out.problems.push(Problem { line, message })
}

fn Expander.add_group(edit self, item: Item, group: Group, context: Context) {
  proved require item.kind == :repeat(group)
  claim adds_item(@job(context), item, old @out.layout, @out.layout)
  claim carries_on(context, old @out.layout, @out.layout)

  has_variants = message.has_choice_below(group.body, item.line)

  // An entry can only be given its own place if that doesn't depend on the others' variants.
  if group.count is :fixed(count) {
    length = if has_variants {
      @lengths.of(group, item.line, @picks, @out.layout.end_phase())
    } else {
      none
    }

    if not has_variants or length is not none {
      @write_out(group, count, context)
      proof written_out(@job(context), item, group, count, length, old @out.layout, @out.layout)
      return
    }
  }

  count: Size? = if group.count is :fixed(number) { number } else { none }
  index = if context.takes_first_entries { "0" } else { "{Char('i' + u8(context.folds))}" }
  fold = Fold { first_piece: @out.layout.pieces.size, count, index, has_variants }
  @add_folded(item, group, fold, context)
}

fn Expander.write_out(edit self, group: Group, count: Times, context: Context) {
  claim adds_entries(@job(context), group, count, old @out.layout, @out.layout)
  claim carries_on(context, old @out.layout, @out.layout)

  for index in 0..count {
    // It keeps step with the messages whose entries are all alike.
    invariant adds_entries(@job(context), group, index, old @out.layout, @out.layout)

    spec before = @out.layout
    inner = context.inside(group, "{index}")
    is_first = context.is_first and index == 0
    @add_all(group.body, Context { ..inner, written_out: group.name, is_first })
    proof one_more_entry(@job(context), group, index, old @out.layout, before, @out.layout)
  }
}

fn Expander.add_folded(edit self, item: Item, group: Group, fold: Fold, context: Context) {
  proved require item.kind == :repeat(group)
  claim adds_item(@job(context), item, old @out.layout, @out.layout)
  claim carries_on(context, old @out.layout, @out.layout)

  var entries = Entries(@picks.filter(pick => pick.field.line < item.line), group.body)
  start = @out.layout.end_phase()
  others: Span = :multiple_of(entries.stride(group.body, start, edit @lengths))
  rest: Span = match group.count {
    :measured(measure) if measure.origin is not none => measure.span(@phase_at(measure.origin))
    :measured(measure) if not stride.is_any_number(measure.sum) =>
      :ending_at(entries.after_counted(measure.sum, group.body, start, edit @lengths))
    else => others
  }

  var earlier = part_for(item, :earlier_entries(fold), "{context.path}{group.name}", others)
  if group.count is :measured(measure) { earlier.formula = @formula(measure) }
  if not context.takes_first_entries { @out.layout.add(earlier) }

  spec entry_start = @out.layout
  inner = context.inside(group, fold.index)
  @add_all(group.body, Context { ..inner, folds: context.folds + 1, written_out: none })
  spec entry_end = @out.layout
  @out.layout.add(Part { ..earlier, role: :later_entries(fold), span: rest })
  proof folded(@job(context), item, group, old @out.layout, entry_start, entry_end, @out.layout)
}

fn Context.inside(self, group: Group, index: Str) -> Context {
  path = "{@path}{group.name}[{index}]."
  Context { ..self, path, indexes: "{@indexes}[{index}]", zone: :group }
}
