// The proofs start from a list of parts. This checks the step before that too, by building real
// messages from a description, a bit count at a time, and comparing them with its layouts.
import random
import ../rules/layout { Piece }
import ./analysis { Variant }
import ./message { Choice, Group, Item }
import ./parser
import ./sketches { GroupSketch, Stroke }
import ./statement { Value }
import ./variants { Pick }

// Where a field or some padding really is. It's nowhere if the message doesn't have its entry.
data Sent { line: Int, start: Int?, bits: Int }

type Sender {
  rng: random.Rng,
  // The lines of the groups that are drawn as one entry.
  folded: List<Int>,
  // Whether that one stands for the first entry, or else for any.
  draws_first: Bool,
  at: Int = 0,
  sent: List<Sent> = [],
  // What was last sent in each line's field.
  values: Map<Int, Value> = Map(),
}

fn Sender.send(edit self, items: [Item], picks: [Pick]) {
  for item in items {
    match item.kind {
      :field(_, :fixed(bits), _) => @send_field(item, bits, picks)
      :field(_, :varying(_, unit), _) => @put(item, unit * @rng.below(5))
      :pad(bits) => @put(item, bits)
      :align(boundary) => @put(item, @at.ceil_div(boundary) * boundary - @at)
      :choice(choice) => @send_choice(choice, picks)
      :repeat(group) => @send_group(item, group, picks)
      else => panic("a sketch has no such line")
    }
  }
}

fn Sender.put(edit self, item: Item, bits: Int) {
  @sent.push(Sent { line: item.line, start: @at, bits })
  @at += bits
}

// A type field that nothing has picked gets either of a sketch's values.
fn Sender.send_field(edit self, item: Item, bits: Int, picks: [Pick]) {
  value = picks.first_where(pick => pick.field.line == item.line)?.value
    else Value.number(1 + @rng.below(2))
  @values[item.line] = value
  @put(item, bits)
}

fn Sender.send_choice(edit self, choice: Choice, picks: [Pick]) {
  value = @values.get(choice.field.line) else panic("a type field comes before its whens")
  for case in choice.cases {
    if case.value == value { @send(case.body, picks) }
  }
}

fn Sender.send_group(edit self, item: Item, group: Group, picks: [Pick]) {
  if group.count is :fixed(count) and not @folded.has(item.line) {
    // An entry has to be as it's drawn, whichever variants the others take.
    has_variants = message.choices_in(group.body).any(choice => choice.field.line > item.line)
    for _ in 0..count {
      if has_variants and @rng.below(2) == 0 {
        @leave_out(group, picks)
        @send_undrawn(item, group, picks)
      } else {
        @send(group.body, picks)
      }
    }

    return
  }

  count = if group.count is :fixed(number) { number } else { @rng.below(4) }
  if count == 0 { return @leave_out(group, picks) }

  drawn = if @draws_first { 0 } else { @rng.below(count) }
  for entry in 0..count {
    if entry == drawn { @send(group.body, picks) } else { @send_undrawn(item, group, picks) }
  }
}

// An entry that's in the figure, but not in this message.
fn Sender.leave_out(edit self, group: Group, picks: [Pick]) {
  (first, start) = (@sent.size, @at)
  @send(group.body, picks)
  for i in first..@sent.size { @sent[i].start = none }
  @at = start
}

// An entry that's in this message, with variants of its own, but not in the figure.
fn Sender.send_undrawn(edit self, item: Item, group: Group, picks: [Pick]) {
  kept = @sent.size
  @send(group.body, picks.filter(pick => pick.field.line < item.line))
  @sent.truncate(kept)
}

fn expect_to_match(pieces: [Piece], sent: [Sent]) {
  expect pieces.map(piece => piece.part.line) == sent.map(real => real.line)

  var anchors = Map<Int, Int>()
  anchors[0] = 0
  for i, piece in pieces {
    start = sent[i].start else continue
    expect start
      == anchors.get_or_insert(piece.start.anchor, start - piece.start.bits) + piece.start.bits
    match piece.extent {
      :exact(bits) => expect sent[i].bits == bits
      :between(least, most) => expect least <= sent[i].bits <= most
      :unbounded => expect piece.part.role is :varying_field(_)
    }
  }
}

fn real_message(text: Str, variant: Variant, seed: Int, draws_first: Bool = false) -> List<Sent> {
  folded = variant.layout.pieces
    .filter(piece => piece.part.role is :earlier_entries(_))
    .map(piece => piece.part.line)
  var sender = Sender { rng: random.new(seed), folded, draws_first }
  sender.send(parser.parse(text).items, variant.picks)
  sender.sent
}

fn expect_to_be_true(text: Str, seed: u32) {
  analyzed = analysis.analyze(text)
  expect analyzed.findings.is_empty()

  for variant in analyzed.variants {
    drawn = variant.layout.pieces.filter(
      piece => piece.part.role is not :earlier_entries(_) | :later_entries(_)
    )
    for attempt in 0..4 {
      expect_to_match(drawn, real_message(text, variant, Int(seed) + attempt))
    }
  }
}

test "every offset and length is true of real messages" (strokes: List<Stroke>, seed: u32) {
  expect_to_be_true(sketches.text_of(strokes), seed)
}

test "they're true around a group with variants too" (sketch: GroupSketch, seed: u32) {
  expect_to_be_true(sketch.text(), seed)
}

fn first_start(sent: [Sent], line: Int) -> Int? {
  sent.first_where(real => real.line == line)?.start
}

// Every field is pinned where one real message has it, and other messages are held to that.
fn expect_quiet_pins_to_hold(sketch: Str, seed: u32) {
  sample = real_message(sketch, analysis.analyze(sketch).variants[0], seed, draws_first: true)
  text = sketches.with_pins(sketch, line => first_start(sample, line) else 8)
  analyzed = analysis.analyze(text)
  for index, variant in analyzed.variants {
    flagged = analyzed.findings.filter(it => it.variants.has(index)).map(it => it.line)
    for attempt in 1..=4 {
      sent = real_message(text, variant, Int(seed) + attempt, draws_first: true)
      for piece in variant.layout.pieces {
        if piece.part.pin is none or flagged.has(piece.part.line) { continue }
        if first_start(sent, piece.part.line) is some(start) { expect piece.part.pin == start }
      }
    }
  }
}

test "no real message has a pinned field elsewhere, unless it's flagged" (
  strokes: List<Stroke>,
  sketch: GroupSketch,
  seed: u32,
) {
  expect_quiet_pins_to_hold(sketches.text_of(strokes), seed)
  expect_quiet_pins_to_hold(sketch.text(), seed)
}
