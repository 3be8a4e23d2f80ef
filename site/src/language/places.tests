// wire.tests checks that each offset is true, which a letter always is. This checks that there's a
// number wherever there should be one, against a slow model that tries every variant of every
// entry.
import ../figure/figure { Format }
import ./analysis { Variant }
import ./sketches { GroupSketch, Node, Sketch, Stroke, Values }

// Where each line is, going by the first entry of any group. It has no place if it comes after
// something whose length varies.
type Model { sketch: read Sketch, places: Map<Int, Int?> = Map() }

fn Model.end_of(edit self, nodes: [Node], values: Values, start: Int?) -> Int? {
  var at = start
  for node in nodes {
    @places[node.line] = at
    at = match node.shape {
      :field(bits) | :pad(bits) => at.map(offset => offset + bits)
      :varying(_, _) => none
      :align(boundary) => at.map(offset => offset.ceil_div(boundary) * boundary)
      :whens(field, blocks) => {
        value = values.get(field) else panic("every type field has a value")
        block = sketches.block_for(blocks, value) else continue
        @end_of(block.body, values, at)
      }
      :group(_, body) => {
        _ = @end_of(body, values, at)
        group_end(@sketch, node, values, at)
      }
    }
  }

  at
}

// A group's length doesn't vary if its count is a number, and each entry ends at the same place
// whichever variant it takes.
fn group_end(sketch: Sketch, group: Node, values: Values, start: Int?) -> Int? {
  :group(:number(count), body) = group.shape else return none
  own_variants = sketch.refilled(values, group.line, group.last_line())
  var at = start, scratch = Model { sketch }
  for _ in 0..count {
    ends = own_variants.map(own => scratch.end_of(body, own, at))
    at = if ends.all(end => end == ends[0]) { ends[0] } else { none }
  }

  at
}

fn places_in(sketch: Sketch, variant: Variant) -> Map<Int, Int?> {
  var model = Model { sketch }
  _ = model.end_of(sketch.nodes, sketch.values_in(variant.picks), 0)
  model.places
}

fn expect_numbers(sketch: Sketch) {
  for variant in analysis.analyze(sketch.text()).variants {
    places = places_in(sketch, variant)
    for piece in variant.layout.pieces {
      if piece.part.role is not :field or piece.part.is_repeated { continue }
      shown: Int? = if piece.start.is_fixed() { piece.start.bits } else { none }
      expect places.get(piece.part.line) == some(shown)
    }
  }
}

test "an offset is a number just if no length before it varies" (
  strokes: List<Stroke>,
  group: GroupSketch,
) {
  expect_numbers(Sketch(strokes))
  expect_numbers(group.sketch())
}

// How the flag for a pin has to go on after "is pinned at bit N, but ", if there has to be one.
fn complaint(pin: Int, place: Int?) -> Text? {
  offset = place else return "has no fixed offset"
  if offset == pin { return none }
  direction = if offset > pin { "later" } else { "earlier" }
  "would start at bit {offset}, {(offset - pin).abs().with_noun("bit")} {direction}."
}

// Each field is pinned where the first variant has it, or a bit further on if it's nudged.
fn expect_flags(sketch: Sketch, nudged: [u8]) {
  first = places_in(sketch, analysis.analyze(sketch.text()).variants[0])
  text = sketch.with_pins(line => {
    place: Int? = first.get(line) else none
    (place else 8) + nudged.count(number => number % 32 == line)
  })

  analyzed = analysis.analyze(text)
  for index, variant in analyzed.variants {
    places = places_in(sketch, variant)
    key = figure.figure_of("", variant, Format {}, columns => columns).key
    for i, piece in variant.layout.pieces {
      pin = piece.part.pin else continue
      wanted = complaint(pin, places.get(piece.part.line) else panic("a drawn line has a place"))
      flag = analyzed.findings.first_where(
        finding => finding.line == piece.part.line and finding.variants.has(index)
      )
      expect (flag is none) == (wanted is none)
      if (flag, wanted) is (some(found), some(words)) { expect found.message.contains(words) }
      expect key.any(entry => entry.kind is :warning and entry.piece == i) == (wanted is not none)
    }
  }
}

test "a pin is judged by where its field is in the first entry" (
  strokes: List<Stroke>,
  group: GroupSketch,
  nudged: List<u8>,
) {
  expect_flags(Sketch(strokes), nudged)
  expect_flags(group.sketch(), nudged)
}
