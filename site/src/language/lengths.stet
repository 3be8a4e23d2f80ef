// Finds the length of a group, if it has just one. It does if its count is a number, and each entry
// ends at the same place whichever variant it takes.
import ../rules/phase { Phase }
import ../rules/span { Span }
import ./message { Group, Item }
import ./statement { Value }
import ./variants { Options, Pick }

// All that a group's length can depend on.
data Occasion { line: Int, outer_values: List<(Int, Value)>, start: Phase }

// Every variant asks about the same groups, and each answer takes all of a group's variants, so the
// answers are kept.
pub type Lengths { options: read Options, known: Map<Occasion, Size?> = Map() }

pub fn Lengths.new(options: Options) -> Lengths { Lengths { options } }

// `line` is the group's. Only the picks above it count, since each entry makes the rest for itself.
pub fn Lengths.of(edit self, group: Group, line: Int, picks: [Pick], start: Phase) -> Size? {
  outer = picks.filter(pick => pick.field.line < line)
  outer_values = outer.map(pick => (pick.field.line, pick.value))
  occasion = Occasion { line, outer_values, start }
  if @known.get(occasion) is some(length) { return length }

  length = @of_entries(group, outer, start)
  @known[occasion] = length
  length
}

// Each entry is measured where it starts, since its padding may depend on that.
fn Lengths.of_entries(edit self, group: Group, outer: [Pick], start: Phase) -> Size? {
  :fixed(count) = group.count else return none

  // Only a block that no variant has can have too many.
  own_variants = @options.continued(outer, group.body) catch _ { return none }
  var total: Size = 0
  for _ in 0..count {
    at = start.after(:exactly(total))
    entry = try @of_items(group.body, own_variants[0], at)
    for picks in own_variants[1..] {
      if @of_items(group.body, picks, at) != entry { return none }
    }

    total += entry
  }

  total
}

fn Lengths.of_items(edit self, items: [Item], picks: [Pick], start: Phase) -> Size? {
  var total: Size = 0
  for item in items {
    at = start.after(:exactly(total))
    total += try match item.kind {
      :field(_, length, _) => bits_of(length.span(), at)
      :pad(bits) => some(bits)
      :align(boundary) => bits_of(:up_to(boundary), at)
      :pad_to(_) | :unreadable(_) => none
      :repeat(group) => @of(group, item.line, picks, at)
      :choice(choice) => {
        pick =
          variants.pick_for(picks, choice.field) else panic("a variant picks all that it meets")
        @of_items(choice.body_for(pick.value), picks, at)
      }
    }
  }

  total
}

fn bits_of(span: Span, start: Phase) -> Size? {
  if start.extent_of(span) is :exact(bits) { bits } else { none }
}
