// wire.tests checks that each offset is true, which a letter always is. This checks that there's a
// number wherever there should be one, against a slow model that tries every variant of every
// entry.
import ../figure/figure { Format }
import ./analysis { Variant }
import ./message { Group, Item }
import ./parser
import ./sketches { GroupSketch, Stroke }
import ./statement { Value }

// Where each line is, going by the first entry of any group. It has no place if it comes after
// something whose length varies.
type Model { places: Map<Int, Int?> = Map() }

// `values` has what's in each type field, by its line.
fn Model.end_of(edit self, items: [Item], values: Map<Int, Value>, start: Int?) -> Int? {
  var at = start
  for item in items {
    @places[item.line] = at
    at = match item.kind {
      :field(_, :fixed(bits), _) => at.map(offset => offset + bits)
      :field(_, :varying(_, _), _) => none
      :pad(bits) => at.map(offset => offset + bits)
      :align(boundary) => at.map(offset => offset.ceil_div(boundary) * boundary)
      :choice(choice) => {
        value = values.get(choice.field.line) else panic("every type field has a value")
        @end_of(choice.body_for(value), values, at)
      }
      :repeat(group) => {
        _ = @end_of(group.body, values, at)
        group_end(item, group, values, at)
      }
      else => panic("a sketch has no such line")
    }
  }

  at
}

// A group's length doesn't vary if its count is a number, and each entry ends at the same place
// whichever variant it takes.
fn group_end(item: Item, group: Group, values: Map<Int, Value>, start: Int?) -> Int? {
  :fixed(count) = group.count else return none
  var at = start, scratch = Model {}
  for _ in 0..count {
    ends = every_variant(item, group, values).map(own => scratch.end_of(group.body, own, at))
    at = if ends.all(end => end == ends[0]) { ends[0] } else { none }
  }

  at
}

// In a sketch, a type field is 1 or 2.
fn every_variant(item: Item, group: Group, values: Map<Int, Value>) -> List<Map<Int, Value>> {
  var all: List<Map<Int, Value>> = [values]
  for line in Set.of(message.choices_in(group.body).map(choice => choice.field.line)) {
    if line < item.line { continue }
    all = all.flat_map(so_far => [1, 2].map(number => {
      var own = so_far
      own[line] = :number(number)
      own
    }))
  }

  all
}

fn places_in(text: Str, variant: Variant) -> Map<Int, Int?> {
  var model = Model {}
  values = Map.of(variant.picks, pick => (pick.field.line, pick.value))
  _ = model.end_of(parser.parse(text).items, values, 0)
  model.places
}

fn expect_numbers(sketch: Str) {
  text = "{sketch}\nEnd: 8"
  for variant in analysis.analyze(text).variants {
    places = places_in(text, variant)
    for piece in variant.layout.pieces {
      if piece.part.role is not :field or piece.part.is_repeated { continue }
      shown: Int? = if piece.start.is_fixed() { piece.start.bits } else { none }
      expect places.get(piece.part.line) == some(shown)
    }
  }
}

test "an offset is a number just if no length before it varies" (
  strokes: List<Stroke>,
  sketch: GroupSketch,
) {
  expect_numbers(sketches.text_of(strokes))
  expect_numbers(sketch.text())
}

// How the flag for a pin has to go on after "is pinned at bit N, but ", if there has to be one.
fn complaint(pin: Int, place: Int?) -> Text? {
  offset = place else return "has no fixed offset"
  if offset == pin { return none }
  direction = if offset > pin { "later" } else { "earlier" }
  "would start at bit {offset}, {(offset - pin).abs().with_noun("bit")} {direction}."
}

// Each field is pinned where the first variant has it, or a bit further on if it's nudged.
fn expect_flags(sketch: Str, nudged: [u8]) {
  first = places_in(sketch, analysis.analyze(sketch).variants[0])
  text = sketches.with_pins(sketch, line => {
    place: Int? = first.get(line) else none
    (place else 8) + nudged.count(number => number % 32 == line)
  })

  analyzed = analysis.analyze(text)
  for index, variant in analyzed.variants {
    places = places_in(text, variant)
    key = figure.figure_of("", variant, Format {}, columns => columns).key
    for i, piece in variant.layout.pieces {
      pin = piece.part.pin else continue
      wanted = complaint(pin, places.get(piece.part.line) else panic("a drawn line has a place"))
      flag = analyzed.findings.first_where(
        finding => finding.line == piece.part.line and finding.variants.has(index)
      )
      expect (flag is none) == (wanted is none)
      if (flag, wanted) is (some(found), some(words)) { expect found.message.contains(words) }
      expect key.any(entry => entry.kind is :warning and entry.piece == i) == (wanted is not none)
    }
  }
}

test "a pin is judged by where its field is in the first entry" (
  strokes: List<Stroke>,
  sketch: GroupSketch,
  nudged: List<u8>,
) {
  expect_flags(sketches.text_of(strokes), nudged)
  expect_flags(sketch.text(), nudged)
}
