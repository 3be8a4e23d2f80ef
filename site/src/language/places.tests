// wire.tests checks that each offset is true, which a letter always is. This checks that there's a
// number wherever there should be one, against a slow model that tries every variant of every
// entry.
import ../figure/figure
import ../figure/format { Format }
import ./analysis { Variant }
import ./demands
import ./sketches { Node, Sketch, SketchPair, Values, flattened }

// Where each line is, going by the first entry of any group. It has no place if it comes after
// something whose length varies.
type Model {
  sketch: read Sketch,
  places: Map<Int, Int?> = Map(),
  // The line of each `when` that was taken, and of each `pad to` that couldn't be done.
  taken: List<Int> = [],
  unmet: List<Int> = [],
}

fn Model.end_of(edit self, nodes: [Node], values: Values, start: Int?) -> Int? {
  var at = start
  for node in nodes {
    @places[node.line] = at
    at = match node.shape {
      :field(bits) | :pad(bits) => at.map(offset => offset + bits)
      :varying(_, _) | :pad_until(_) | :mistake => none
      :pad_to(target) => {
        if (at else target + 1) > target { @unmet.push(node.line) }
        at.map(offset => max(offset, target))
      }
      :align(boundary) => at.map(offset => offset.ceil_div(boundary) * boundary)
      :whens(field, blocks) => {
        value = values.get(field) else panic("every type field has a value")
        block = sketches.block_for(blocks, value) else continue
        @taken.push(block.line)
        @end_of(block.body, values, at)
      }
      :group(_, body) => {
        _ = @end_of(body, values, at)
        group_end(@sketch, node, values, at)
      }
    }
  }

  at
}

// A group's length doesn't vary if its count is a number, and each entry ends at the same place
// whichever variant it takes.
fn group_end(sketch: Sketch, group: Node, values: Values, start: Int?) -> Int? {
  :group(:number(count), body) = group.shape else return none
  own_variants = sketch.refilled(values, group.line, group.last_line())
  var at = start, scratch = Model { sketch }
  for _ in 0..count {
    ends = own_variants.map(own => scratch.end_of(body, own, at))
    at = if ends.all(end => end == ends[0]) { ends[0] } else { none }
  }

  at
}

fn modeled(sketch: Sketch, values: Values) -> Model {
  var model = Model { sketch }
  _ = model.end_of(sketch.nodes, values, 0)
  model
}

fn places_in(sketch: Sketch, variant: Variant) -> Map<Int, Int?> {
  modeled(sketch, sketch.values_in(variant.picks)).places
}

// A variant has a value for just the type fields whose `when` blocks it comes to.
fn expect_variants(sketch: Sketch) {
  var wanted = Set<List<(Int, Int)>>()
  for values in sketch.refilled(Map(), 1, sketch.lines.size) {
    places = modeled(sketch, values).places
    var met = Set<(Int, Int)>()
    for node in flattened(sketch.nodes) {
      if node.shape is :whens(field, _) and places.has(node.line) {
        met.add((field, values.get(field) else panic("every type field has a value")))
      }
    }

    wanted.add(met.map(pair => pair).sorted())
  }

  listed = analysis.analyze(sketch.text()).variants.map(variant => {
    sketch.values_in(variant.picks).map((line, value) => (line, value)).sorted()
  })

  expect listed.sorted() == wanted.map(pairs => pairs).sorted()
}

test "each variant is listed once" (pair: SketchPair) {
  for sketch in pair.both() { expect_variants(sketch) }
}

fn expect_problems(sketch: Sketch) {
  models = sketch.refilled(Map(), 1, sketch.lines.size).map(values => modeled(sketch, values))
  var wanted = Set.of(models.flat_map(model => model.unmet))
  for node in flattened(sketch.nodes) {
    if node.shape is :mistake { wanted.add(node.line) }
    :whens(_, blocks) = node.shape else continue
    for block in blocks {
      if not models.any(model => model.taken.has(block.line)) { wanted.add(block.line) }
    }
  }

  analyzed = analysis.analyze(sketch.text())
  for variant in analyzed.variants {
    for demand in demands.of(sketch, variant) {
      if demand.least > demand.most { wanted.add(demand.line) }
    }
  }

  expect Set.of(analyzed.findings.map(finding => finding.line)) == wanted
}

test "the problems are the mistakes, the lines that can't be done and the blocks in no variant" (
  pair: SketchPair,
) {
  for sketch in pair.both() { expect_problems(sketch) }
}

fn expect_numbers(sketch: Sketch) {
  for variant in analysis.analyze(sketch.text()).variants {
    places = places_in(sketch, variant)
    for piece in variant.layout.pieces {
      if piece.part.role is not :field or piece.part.is_repeated { continue }
      shown: Int? = if piece.start.is_fixed() { piece.start.bits } else { none }
      expect places.get(piece.part.line) == some(shown)
    }
  }
}

test "an offset is a number just if no length before it varies" (pair: SketchPair) {
  for sketch in pair.both() { expect_numbers(sketch) }
}

fn expect_offers(sketch: Sketch, which: u8) {
  analyzed = analysis.analyze(sketch.text())
  variant = analyzed.variants[Int(which) % analyzed.variants.size]
  places = places_in(sketch, variant)
  fields = flattened(sketch.nodes).filter(node => node.shape is :field(_) | :varying(_, _))
  var seen = Set<Int>()
  for piece in variant.layout.pieces {
    line = piece.part.line
    place = places.get(line) else panic("a drawn line has a place")
    is_first = fields.any(node => node.line == line) and not seen.has(line)
    expect analyzed.pin_for(variant, piece) == if is_first { place } else { none }
    seen.add(line)
  }
}

test "a pin is offered on just a field's first box, if the first entry has it at a fixed offset" (
  pair: SketchPair,
  which: u8,
) {
  for sketch in pair.both() { expect_offers(sketch, which) }
}

// How the flag for a pin has to go on after "is pinned at bit N, ", if there has to be one.
fn complaint(pin: Int, place: Int?, mistake: Int?) -> Text? {
  offset = place else {
    line = mistake else return "but has no fixed offset"
    return "which can't be checked while line {line} has a mistake."
  }

  if offset == pin { return none }
  direction = if offset > pin { "later" } else { "earlier" }
  "but would start at bit {offset}, {(offset - pin).abs().with_noun("bit")} {direction}."
}

// What takes a line's place away is the last thing above it that has one. But if that's in a group
// which is drawn as one entry, and has ended, it's the group.
fn mistake_to_blame(sketch: Sketch, places: Map<Int, Int?>, line: Int) -> Int? {
  placed = flattened(sketch.nodes).filter(node => places.get(node.line) is some(some(_)))
  last = try placed.last()
  is_in_folded_group = placed.any(node => {
    :group(times, _) = node.shape else return false
    last.line <= node.last_line() < line and (times is not :number(_) or sketch.has_variants(node))
  })

  if last.shape is :mistake and not is_in_folded_group { last.line } else { none }
}

// Each field is pinned where the first variant has it, or a bit further on if it's nudged.
fn expect_flags(sketch: Sketch, nudged: [u8]) {
  first = places_in(sketch, analysis.analyze(sketch.text()).variants[0])
  text = sketch.with_pins(line => {
    place: Int? = first.get(line) else none
    (place else 8) + nudged.count(number => number % 32 == line)
  })

  analyzed = analysis.analyze(text)
  for index, variant in analyzed.variants {
    places = places_in(sketch, variant)
    key = figure.figure_of("", variant, Format {}, columns => columns).key
    for i, piece in variant.layout.pieces {
      pin = piece.part.pin else continue
      place = places.get(piece.part.line) else panic("a drawn line has a place")
      wanted = complaint(pin, place, mistake_to_blame(sketch, places, piece.part.line))
      flag = analyzed.findings.first_where(
        finding => finding.line == piece.part.line
          and finding.variants.has(index)
          and finding.pinned is not none
      )
      expect (flag is none) == (wanted is none)
      if (flag, wanted) is (some(found), some(words)) { expect found.message.contains(words) }
      expect key.any(entry => entry.kind is :moved_pin and entry.piece == i) == (wanted is not none)
    }
  }
}

test "a pin is judged by where its field is in the first entry" (
  pair: SketchPair,
  nudged: List<u8>,
) {
  for sketch in pair.both() { expect_flags(sketch, nudged) }
}
