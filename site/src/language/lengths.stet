// Finds the length of a group, if it has just one. It does if its count is a number, and each entry
// ends at the same place whichever variant it takes.
import ../rules/phase { Phase, describes }
import ../rules/span { Span }
import ./message { Group, Item }
import ./options { Options }
import ./pick { Pick, pick_for }
import ./variants
import ./wire { Place, Wire }

part proofs/lengths

// All that a group's length can depend on.
data Occasion { line: Int, outer: List<Pick>, start: Phase }

// It keeps the group, so that an answer is right even if two groups were given one line.
data Answer { group: Group, length: Size? }

// Every variant asks about the same groups, and each answer takes all of a group's variants, so the
// answers are kept.
pub type Lengths { pub readonly options: read Options, known: Map<Occasion, Answer> = Map() }
  claim every occasion, answer in @known {
    if answer.length is some(bits) {
      has_length(@options, answer.group, occasion.line, occasion.outer, occasion.start, bits)
    }
  }

// Whether a group is this long in every real message that has these picks, whichever variant each
// entry takes, and wherever this phase lets it start.
pub spec fn has_length(
  options: Options,
  group: Group,
  line: Int,
  picks: [Pick],
  start: Phase,
  bits: Int,
) -> Bool {
  group.count is :fixed(count) and entries_span(options, group, line, count, picks, start, bits)
}

// The same of its first few entries. They're that long as a figure draws them too.
spec fn entries_span(
  options: Options,
  group: Group,
  line: Int,
  count: Int,
  picks: [Pick],
  start: Phase,
  bits: Int,
) -> Bool {
  opaque
  every place: Place {
    if place.real.takes(options, picks) and describes(start, place.at) {
      place.real.entries_end(group, line, count, place.at) == place.at + bits
        and place.real.alike_end(group, count, place.at) == place.at + bits
    }
  }
}

pub fn Lengths.new(options: Options) -> Lengths {
  claim identical(result.options, options)

  Lengths { options }
}

// `line` is the group's. Only the picks above it count, since each entry makes the rest for itself.
pub fn Lengths.of(edit self, group: Group, line: Int, picks: [Pick], start: Phase) -> Size? {
  claim if result is some(bits) { has_length(@options, group, line, picks, start, bits) }

  occasion = Occasion { line, outer: picks.filter(pick => pick.field.line < line), start }
  proof more_picks_keep_lengths(@options, group, line, occasion.outer, picks, start)
  if @known.get(occasion) is some(answer) and answer.group == group { return answer.length }

  length = @of_entries(group, line, occasion.outer, start)
  @known[occasion] = Answer { group, length }
  length
}

// Each entry is measured where it starts, since its padding may depend on that.
fn Lengths.of_entries(edit self, group: Group, line: Int, outer: [Pick], start: Phase) -> Size? {
  proved require every pick in outer { pick.field.line < line }
  claim if result is some(bits) { has_length(@options, group, line, outer, start, bits) }

  :fixed(count) = group.count else return none

  // Only a block that no variant has can have too many.
  own_variants = variants.continued(@options, outer, group.body) catch _ { return none }
  var total: Size = 0
  for index in 0..count {
    // The entries so far are this long, whichever variants they take.
    invariant entries_span(@options, group, line, index, outer, start, total)

    at = start.after(:exactly(total))
    entry = try @of_entry(group.body, own_variants, at)
    proof one_more_entry(@options, group, line, index, outer, start, total, entry)
    total += entry
  }

  total
}

fn Lengths.of_entry(edit self, body: [Item], own_variants: [List<Pick>], start: Phase) -> Size? {
  claim if result is some(bits) {
    every picks in own_variants { items_span(@options, body, picks, start, bits) }
  }

  bits = try @of_items(body, own_variants[0], start)
  for i in 1..own_variants.size {
    if @of_items(body, own_variants[i], start) != bits { return none }
  }

  bits
}

fn Lengths.of_items(edit self, items: [Item], picks: [Pick], start: Phase) -> Size? {
  claim if result is some(bits) { items_span(@options, items, picks, start, bits) }

  var total: Size = 0
  for i, item in items {
    // The items so far are this long in every real message of the variant.
    invariant items_span(@options, items[..i], picks, start, total)

    bits = try @of_item(item, picks, start.after(:exactly(total)))
    proof one_more_item(@options, items, i, picks, start, total, bits)
    total += bits
  }

  total
}

fn Lengths.of_item(edit self, item: Item, picks: [Pick], start: Phase) -> Size? {
  claim if result is some(bits) { item_spans(@options, item, picks, start, bits) }

  proof alignment_spans(@options, item, picks, start)
  match item.kind {
    :field(_, :fixed(bits), _) => bits
    :pad(bits) => bits
    :align(boundary) => bits_of(:up_to(boundary), start)
    :field(_, _, _) | :pad_to(_) | :pad_until(_) | :unreadable(_) => none
    :repeat(group) => @of(group, item.line, picks, start)
    :choice(choice) => {
      pick = pick_for(picks, choice.field) else panic("a variant picks all that it meets")
      @of_items(choice.body_for(pick.value), picks, start)
    }
  }
}

fn bits_of(span: Span, start: Phase) -> Size? {
  if start.extent_of(span) is :exact(bits) { bits } else { none }
}
