// The proofs start from a list of parts. This checks the step before that too, by building real
// messages from a description, a bit count at a time, and comparing them with its layouts.
import random
import ../rules/layout { Piece }
import ./analysis
import ./message { Choice, Group, Item }
import ./parser
import ./sketches { Stroke }
import ./variants { Pick }

// Where a field or some padding really is. It's nowhere if its group turned out to be empty.
data Sent { line: Int, start: Int?, bits: Int }

type Sender { rng: random.Rng, at: Int = 0, sent: List<Sent> = [] }

fn Sender.send(edit self, items: [Item], picks: [Pick]) {
  for item in items {
    match item.kind {
      :field(_, :fixed(bits), _) => @put(item, bits)
      :field(_, :varying(_, unit), _) => @put(item, unit * @rng.below(5))
      :pad(bits) => @put(item, bits)
      :align(boundary) => @put(item, @at.ceil_div(boundary) * boundary - @at)
      :choice(choice) => @send_choice(choice, picks)
      :repeat(group) => @send_group(item, group, picks)
      else => panic("a sketch has no such line")
    }
  }
}

fn Sender.put(edit self, item: Item, bits: Int) {
  @sent.push(Sent { line: item.line, start: @at, bits })
  @at += bits
}

// A type field that nothing has picked gets any of its values.
fn Sender.send_choice(edit self, choice: Choice, picks: [Pick]) {
  value = picks.first_where(pick => pick.field == choice.field)?.value
    else choice.cases[@rng.below(choice.cases.size)].value
  for case in choice.cases {
    if case.value == value { @send(case.body, picks) }
  }
}

fn Sender.send_group(edit self, item: Item, group: Group, picks: [Pick]) {
  if group.count is :fixed(count) and message.choices_in(group.body).is_empty() {
    for _ in 0..count { @send(group.body, picks) }
    return
  }

  count = if group.count is :fixed(number) { number } else { @rng.below(4) }
  (first, start) = (@sent.size, @at)
  if count == 0 {
    @send(group.body, picks)
    for i in first..@sent.size { @sent[i].start = none }
    @at = start
    return
  }

  // Any one of the entries may be the one that's drawn.
  drawn = @rng.below(count)
  for entry in 0..count {
    kept = @sent.size
    @send(group.body, picks.filter(pick => entry == drawn or pick.field.line < item.line))
    if entry != drawn { @sent.truncate(kept) }
  }
}

fn expect_to_match(pieces: [Piece], sent: [Sent]) {
  expect pieces.map(piece => piece.part.line) == sent.map(real => real.line)

  var anchors = Map<Int, Int>()
  anchors[0] = 0
  for i, piece in pieces {
    start = sent[i].start else continue
    expect start
      == anchors.get_or_insert(piece.start.anchor, start - piece.start.bits) + piece.start.bits
    match piece.extent {
      :exact(bits) => expect sent[i].bits == bits
      :between(least, most) => expect least <= sent[i].bits <= most
      :unbounded => expect piece.part.role is :varying_field(_)
    }
  }
}

test "every offset and length is true of real messages" (strokes: List<Stroke>, seed: u32) {
  text = sketches.text_of(strokes)
  analyzed = analysis.analyze(text)
  expect analyzed.findings.is_empty()

  for variant in analyzed.variants {
    drawn = variant.layout.pieces.filter(
      piece => piece.part.role is not :earlier_entries(_) | :later_entries(_)
    )
    for attempt in 0..4 {
      var sender = Sender { rng: random.new(Int(seed) + attempt) }
      sender.send(parser.parse(text).items, variant.picks)
      expect_to_match(drawn, sender.sent)
    }
  }
}
