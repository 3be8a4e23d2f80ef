// Builds real messages from a sketch, a bit count at a time.
import random
import ./analysis { Variant }
import ./sketches { Node, Sketch, Times, Values }

// Where a field or some padding really is. It's nowhere if the message doesn't have its entry.
pub data Sent { line: Int, start: Int?, bits: Int, may_vary: Bool }

type Sender {
  sketch: read Sketch,
  rng: random.Rng,
  // The lines of the groups that are drawn as one entry.
  folded: List<Int>,
  // Whether that one stands for the first entry, or else for any.
  draws_first: Bool,
  at: Int = 0,
  sent: List<Sent> = [],
  // What was last sent in each field.
  values: Values = Map(),
}

// One message of a variant. It lists just what the figure has a box for.
pub fn real_message(
  sketch: Sketch,
  variant: Variant,
  seed: Int,
  draws_first: Bool = false,
) -> List<Sent> {
  folded = variant.layout.pieces
    .filter(piece => piece.part.role is :earlier_entries(_))
    .map(piece => piece.part.line)
  var sender = Sender { sketch, rng: random.new(seed), folded, draws_first }
  sender.send(sketch.nodes, sketch.values_in(variant.picks))
  sender.sent
}

fn Sender.send(edit self, nodes: [Node], chosen: Values) {
  for node in nodes {
    match node.shape {
      :field(bits) => {
        @values[node.line] = chosen.get(node.line) else @any_value(node.line, bits)
        @put(node, bits)
      }
      :varying(times, unit) => @put(node, unit * @number_of(times))
      :pad(bits) => @put(node, bits)
      :pad_to(offset) => @put(node, max(offset - @at, 0))
      :mistake => @put(node, @rng.below(40))
      :align(boundary) => @put(node, @at.ceil_div(boundary) * boundary - @at)
      :group(times, body) => @send_group(node, @number_of(times), body, chosen)
      :whens(field, blocks) => if sketches.block_for(blocks, @value_of(field)) is some(block) {
        @send(block.body, chosen)
      }
    }
  }
}

fn Sender.put(edit self, node: Node, bits: Int) {
  may_vary = node.shape is :varying(_, _) | :pad_to(_) | :mistake
  @sent.push(Sent { line: node.line, start: @at, bits, may_vary })
  @at += bits
}

// It's small, since it may be a count.
fn Sender.any_value(edit self, line: Int, bits: Int) -> Int {
  listed = @sketch.type_values.get(line) else return @rng.below(min(1 << min(bits, 3), 5))
  listed[@rng.below(listed.size)]
}

fn Sender.value_of(self, line: Int) -> Int {
  @values.get(line) else panic("a field comes before the lines that refer to it")
}

fn Sender.number_of(edit self, times: Times) -> Int {
  match times {
    :number(number) => number
    :field(line) => @value_of(line)
    :any => @rng.below(4)
  }
}

fn Sender.send_group(edit self, group: Node, count: Int, body: [Node], chosen: Values) {
  if not @folded.has(group.line) {
    // An entry has to be as it's drawn, whichever variants the others take.
    for _ in 0..count {
      if @sketch.has_variants(group) and @rng.below(2) == 0 {
        @leave_out(body, chosen)
        @send_undrawn(group, body, chosen)
      } else {
        @send(body, chosen)
      }
    }

    return
  }

  if count == 0 { return @leave_out(body, chosen) }
  drawn = if @draws_first { 0 } else { @rng.below(count) }
  for entry in 0..count {
    if entry == drawn { @send(body, chosen) } else { @send_undrawn(group, body, chosen) }
  }
}

// An entry that's in the figure, but not in this message.
fn Sender.leave_out(edit self, body: [Node], chosen: Values) {
  (first, start) = (@sent.size, @at)
  @send(body, chosen)
  for i in first..@sent.size { @sent[i].start = none }
  @at = start
}

// An entry that's in this message, with variants of its own, but not in the figure.
fn Sender.send_undrawn(edit self, group: Node, body: [Node], chosen: Values) {
  kept = @sent.size
  var outer = chosen
  outer.retain((line, _) => line < group.line)
  @send(body, outer)
  @sent.truncate(kept)
}
