// A slow model of least values. It takes from the page only which lengths are fixed, which
// wire.tests and alignment.tests check.
import ../figure/wording
import ./analysis { Variant }
import ./sender { Sent }
import ./sketches { Node, Sketch, SketchPair }

// What one box needs of its field, and the most that the field can be. Both are given by index.
pub data Demand { line: Int, box: Size, field: Size, least: Int, most: Int, covers_a_letter: Bool }

pub fn of(sketch: Sketch, variant: Variant) -> List<Demand> {
  nodes = Map.of(sketches.flattened(sketch.nodes), node => (node.line, node))
  sent = sender.outline(sketch, variant)
  var demands = List<Demand>()
  for box, part in sent {
    reckoning = nodes.get(part.line)?.reckoning() else continue
    if part.kind is :later { continue }
    first = match reckoning.origin {
      none => box
      some(origin) if origin.line == 0 => 0
      some(origin) => latest(sent[..box], origin.line) + if origin.is_after { 1 } else { 0 }
    }

    lengths = variant.layout.pieces[first..box].map(piece => piece.exact_bits())
    demands.push(Demand {
      line: part.line,
      box,
      field: latest(sent[..box], reckoning.field),
      least: reckoning.least_for(fixed_bits(sent[first..box], lengths)),
      most: most_in(nodes.get(reckoning.field) else panic("it's a field"), sketch, variant),
      covers_a_letter: lengths.has(none),
    })
  }

  demands
}

fn latest(sent: [Sent], line: Int) -> Size {
  sent.find_last_where(part => part.line == line) else panic("a field comes first")
}

fn fixed_bits(covered: [Sent], lengths: [Size?]) -> Int {
  var total = 0, groups_open = 0
  for i, part in covered {
    if part.kind is :earlier { groups_open += 1 }
    if part.kind is :later { groups_open -= 1 }
    if groups_open == 0 { total += lengths[i] else 0 }
  }

  total
}

fn most_in(field: Node, sketch: Sketch, variant: Variant) -> Int {
  :field(bits) = field.shape else panic("a count is in a field of one length")
  var most = (1 << min(bits, 40)) - 1
  pick = variant.picks.first_where(pick => pick.field.line == field.line) else return most
  if pick.value is :number(number) { return number }

  listed = sketch.listed_for(field.line, sketch.values_in(variant.picks))
  while listed.has(most) { most -= 1 }
  most
}

fn expect_demands(sketch: Sketch) {
  analyzed = analysis.analyze(sketch.text())
  for index, variant in analyzed.variants {
    var least = Map<Size, Int>(), unmet = Set<Int>()
    for demand in of(sketch, variant) {
      if demand.least > (least.get(demand.field) else 0) { least[demand.field] = demand.least }
      if demand.least > demand.most { unmet.add(demand.line) }

      width = wording.width(variant.layout, variant.layout.pieces[demand.box])
      expect width.contains("entries") or width.starts_with("up to ") == demand.covers_a_letter
    }

    expect Map.of(variant.bounds.least.values(), it => (it.counter.piece, Int(it.value))) == least
    reported = analyzed.findings.filter(finding => finding.message.starts_with("This needs"))
    expect reported.flat_map(it => it.variants.filter(other => other == index).map(_ => it.line))
      == unmet.map(line => line).sorted()
  }
}

test "each variant has the least values, the problems and the kinds of width that the model has" (
  pair: SketchPair,
) {
  for sketch in pair.both() { expect_demands(sketch) }
}
