// Compares a description's layouts and pins with real messages that are built from it.
import ../rules/layout { Piece }
import ./analysis
import ./sender { Sent, real_message }
import ./sketches { Recipe, Sketch, SketchPair }

fn expect_to_match(pieces: [Piece], sent: [Sent]) {
  expect pieces.map(piece => piece.part.line) == sent.map(real => real.line)

  var anchors = Map<Int, Int>()
  anchors[0] = 0
  for i, piece in pieces {
    start = sent[i].start else continue
    expect start
      == anchors.get_or_insert(piece.start.anchor, start - piece.start.bits) + piece.start.bits
    bits = (sent[i].end else panic("what has a start has an end")) - start
    match piece.extent {
      :exact(size) => expect bits == size
      :between(least, most) => expect least <= bits <= most
      :unbounded => expect sent[i].kind is not :field | :pad | :align
    }

    match piece.part.span {
      :multiple_of(unit) => expect bits % unit == 0
      :summed(sum) => expect (bits - sum.constant) % sum.factor == 0
      :ending_at(known) => expect (start + bits) % known.step == known.rest
      :exactly(_) | :up_to(_) => {}
    }
  }
}

fn expect_to_be_true(sketch: Sketch, seed: u32) {
  for variant in analysis.analyze(sketch.text()).variants {
    for attempt in 0..4 {
      expect_to_match(variant.layout.pieces, real_message(sketch, variant, Int(seed) + attempt))
    }
  }
}

test "every offset and length is true of real messages" (pair: SketchPair, seed: u32) {
  for sketch in pair.both() { expect_to_be_true(sketch, seed) }
}

test "they're true if only an entry that isn't drawn has a group with an until" {
  recipe = Recipe { counter: :unsaid, factor: 1, constant: 0 }
  expect_to_be_true(
    Sketch([:fixed_group(2), :variants(:one_and_other, false), :until(:group, recipe, :message)]),
    0,
  )
}

fn first_start(sent: [Sent], line: Int) -> Int? {
  sent.first_where(real => real.line == line)?.start
}

// Every field is pinned where one real message has it, and other messages are held to that.
fn expect_quiet_pins_to_hold(sketch: Sketch, seed: u32) {
  first = analysis.analyze(sketch.text()).variants[0]
  sample = real_message(sketch, first, seed, draws_first: true)
  analyzed = analysis.analyze(sketch.with_pins(line => first_start(sample, line) else 8))
  for index, variant in analyzed.variants {
    flagged = analyzed.findings
      .filter(it => it.variants.has(index) and it.pinned is not none)
      .map(it => it.line)
    for attempt in 1..=4 {
      sent = real_message(sketch, variant, Int(seed) + attempt, draws_first: true)
      for piece in variant.layout.pieces {
        if piece.part.pin is none or flagged.has(piece.part.line) { continue }
        if first_start(sent, piece.part.line) is some(start) { expect piece.part.pin == start }
      }
    }
  }
}

test "no real message has a pinned field elsewhere, unless it's flagged" (
  pair: SketchPair,
  seed: u32,
) {
  for sketch in pair.both() { expect_quiet_pins_to_hold(sketch, seed) }
}

fn expect_ends_to_pair(sketch: Sketch) {
  for variant in analysis.analyze(sketch.text()).variants {
    (layout, sent) = (variant.layout, sender.outline(sketch, variant))
    for i, piece in layout.pieces {
      fold = piece.part.role.fold() else continue
      ends = List
        .filled_by(sent.size, j => j)
        .filter(j => sent[j].kind is :earlier | :later and sent[j].name == sent[i].name)
      expect ends.map(j => layout.pieces[j]) == [layout.first_of(fold), layout.last_of(fold)]
    }
  }
}

test "each end of a folded group finds both ends of that same group" (pair: SketchPair) {
  for sketch in pair.both() { expect_ends_to_pair(sketch) }
}
