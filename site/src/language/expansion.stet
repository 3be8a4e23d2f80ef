// Lays out a variant, by taking its `when` blocks and writing out its groups.
import ../rules/layout { Layout }
import ../rules/part { EntryType, Fold, Part, Role, Zone }
import ../rules/span { Span }
import ./lengths { Lengths }
import ./message { Group, Item, Length, Problem, Source }
import ./stride { Entries }
import ./variants { Options, Pick }

pub data Expanded {
  layout: Layout = Layout(),
  problems: List<Problem> = [],
  // The line of each `when` that this variant takes.
  cases_taken: List<Int> = [],
}

// One of these lays out all of a message's variants, so that they share what's known of its groups.
pub type Expander {
  options: read Options,
  lengths: Lengths,
  // The rest is about the variant that's being laid out.
  picks: List<Pick> = [],
  out: Expanded = Expanded {},
  // The latest label of each line's field, for a later part that's counted by it.
  labels: Map<Int, Text> = Map(),
}

// What the blocks around an item add to it.
data Context {
  path: Text = "",
  indexes: Text = "",
  folds: Size = 0,
  // The name of the innermost group, if it's written out.
  written_out: Text? = none,
  zone: Zone = :common,
  // A pin in a group is about the group's first entry.
  keeps_pins: Bool = true,
  // Whether the one entry of a folded group is its first, or else stands for any.
  takes_first_entries: Bool = false,
}

pub fn Expander.new(options: Options) -> Expander {
  Expander { options, lengths: Lengths(options) }
}

pub fn Expander.expand(edit self, items: [Item], picks: [Pick]) -> Expanded {
  @expand_in(Context {}, items, picks)
}

// The layout that pins are judged by, which is never drawn. It's made afresh, since padding and
// inner groups that vary from one entry to the next may be known in the first.
pub fn Expander.first_entries(edit self, items: [Item], picks: [Pick]) -> Layout {
  @expand_in(Context { takes_first_entries: true }, items, picks).layout
}

fn Expander.expand_in(edit self, context: Context, items: [Item], picks: [Pick]) -> Expanded {
  (@picks, @labels) = (picks, Map())
  @add_all(items, context)
  replace(edit @out, Expanded {})
}

fn Expander.add_all(edit self, items: [Item], context: Context) {
  for item in items {
    match item.kind {
      :field(name, length, pin) => @add_field(item, name, length, pin, context)
      :pad(bits) => @add_padding(item, :exactly(bits))
      :align(boundary) => @add_padding(item, :up_to(boundary))
      :pad_to(offset) => @add_padding(item, @span_to(offset, item.line))
      :repeat(group) => @add_group(item, group, context)
      :unreadable(code) => @out.layout.add(part_for(item, :unreadable, code, :multiple_of(1)))
      :choice(choice) => {
        pick =
          variants.pick_for(@picks, choice.field) else panic("a variant picks all that it meets")
        case = choice.case_for(pick.value) else continue
        @out.cases_taken.push(case.line)
        @add_all(case.body, Context { ..context, zone: :variant })
      }
    }
  }
}

fn part_for(item: Item, take role: Role, name: Str, span: Span) -> Part {
  Part { line: item.line, role, name, label: name, span, note: item.note }
}

fn Expander.add_field(
  edit self,
  item: Item,
  name: Str,
  length: Length,
  pin: Size?,
  context: Context,
) {
  role: Role = if length is :varying(counter, _) {
    :varying_field(@label_of(counter))
  } else {
    :field
  }

  var part = part_for(item, role, "{context.path}{name}", length.span())
  part.label = "{name}{context.indexes}"
  part.pin = if context.keeps_pins { pin } else { none }
  part.zone = context.zone
  part.is_repeated = context.path != ""
  @labels[item.line] = part.label

  if @picks.first_where(pick => pick.field.line == item.line) is some(pick) {
    part.label.add(" = {pick.value_text()}")
    part.zone = :type_field
    if context.written_out is some(group) {
      part.entry_type = EntryType { group, field: name, value: pick.value_text() }
    }
  }

  @out.layout.add(part)
}

fn Expander.label_of(self, counter: Source?) -> Text? {
  source = try counter

  // A field has no label while its own line is unreadable.
  @labels.get(source.line) else source.name
}

fn Expander.add_padding(edit self, item: Item, span: Span) {
  @out.layout.add(part_for(item, :padding, "Padding", span))
}

fn Expander.span_to(edit self, offset: Size, line: Int) -> Span {
  end = @out.layout.end()
  if not end.is_fixed() {
    @report(line, "This can't pad to bit {offset}, since what's above it has no fixed length.")
    return :multiple_of(1)
  }

  if end.bits > offset {
    @report(line, "This pads to bit {offset}, but what's above it runs to bit {end.bits}.")
  }

  :exactly(max(offset - end.bits, 0))
}

fn Expander.report(edit self, line: Int, take message: Text) {
  @out.problems.push(Problem { line, message })
}

fn Expander.add_group(edit self, item: Item, group: Group, context: Context) {
  has_variants = message.choices_in(group.body).any(choice => choice.field.line > item.line)

  // An entry can only be given its own place if that doesn't depend on the others' variants.
  if group.count is :fixed(count)
      and (not has_variants
        or @lengths.of(group, item.line, @picks, @out.layout.end_phase()) is not none) {
    for index in 0..count {
      inner = context.inside(group, "{index}")
      keeps_pins = context.keeps_pins and index == 0
      @add_all(group.body, Context { ..inner, written_out: group.name, keeps_pins })
    }

    return
  }

  count: Text? = match group.count {
    :fixed(number) => "{number}"
    :varying(counter) => @label_of(counter)
  }

  index = if context.takes_first_entries { "0" } else { "{Char('i' + u8(context.folds))}" }
  @add_folded(item, group, Fold { count, index, has_variants }, context)
}

fn Expander.add_folded(edit self, item: Item, group: Group, fold: Fold, context: Context) {
  entries = Entries { options: @options, picks: @picks.filter(pick => pick.field.line < item.line) }
  others: Span = :multiple_of(entries.stride(group.body, @out.layout.end_phase(), edit @lengths))
  name = "{context.path}{group.name}"

  if not context.takes_first_entries {
    @out.layout.add(part_for(item, :earlier_entries(fold), name, others))
  }

  inner = context.inside(group, fold.index)
  @add_all(group.body, Context { ..inner, folds: context.folds + 1, written_out: none })
  @out.layout.add(part_for(item, :later_entries(fold), name, others))
}

fn Context.inside(self, group: Group, index: Str) -> Context {
  path = "{@path}{group.name}[{index}]."
  Context { ..self, path, indexes: "{@indexes}[{index}]", zone: :group }
}
