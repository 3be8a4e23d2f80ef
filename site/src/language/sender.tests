// Builds real messages from a sketch, a bit count at a time.
import random
import ./analysis { Variant }
import ./sketches { Node, Sketch, Times, Values }

// A group that's drawn as one entry has `earlier` and `later` entries around that one.
pub type Kind = field | counted | open | pad | align | pad_to | mistake | earlier | later

// Where something really is. It's nowhere if the message doesn't have its entry.
pub data Sent {
  line: Int,
  kind: Kind,
  start: Int?,
  end: Int?,
  name: Text,
  // What a formula would call the number that goes with it: a field's value, or an entry's index.
  label: Text = "",
  number: Int = 0,
  // For a group's earlier entries, how many the whole group has.
  count: Int = 0,
}

// The entries that are being sent, from the outermost, and what the figure has in their type
// fields.
data Within { chosen: Values, path: Text = "", indexes: Text = "", folds: Size = 0 }

type Sender {
  sketch: read Sketch,
  rng: random.Rng,
  // The lines of the groups that are drawn as one entry.
  folded: List<Int>,
  // Whether that one stands for the first entry, or else for any.
  draws_first: Bool,
  at: Int = 0,
  sent: List<Sent> = [],
  // What was last sent in each field.
  values: Values = Map(),
}

// One message of a variant. It lists just what the figure has a box for.
pub fn real_message(
  sketch: Sketch,
  variant: Variant,
  seed: Int,
  draws_first: Bool = false,
) -> List<Sent> {
  folded = variant.layout.pieces
    .filter(piece => piece.part.role is :earlier_entries(_))
    .map(piece => piece.part.line)
  var sender = Sender { sketch, rng: random.new(seed), folded, draws_first }
  sender.send(sketch.nodes, Within { chosen: sketch.values_in(variant.picks) })
  sender.sent
}

fn Sender.send(edit self, nodes: [Node], within: Within) {
  for node in nodes {
    name = "{within.path}{@sketch.name_of(node.line)}"
    match node.shape {
      :field(bits) => {
        number = within.chosen.get(node.line) else @any_value(node.line, bits)
        @values[node.line] = number
        @put(node, :field, bits, name: name)
        @call_last("{@sketch.name_of(node.line)}{within.indexes}", number)
      }
      :varying(times, unit) => {
        @put(
          node,
          if times is :any { :open } else { :counted },
          unit * @number_of(times),
          name: name,
        )
      }
      :pad(bits) => @put(node, :pad, bits)
      :pad_to(offset) => @put(node, :pad_to, max(offset - @at, 0))
      :mistake => @put(node, :mistake, @rng.below(40))
      :align(boundary) => @put(node, :align, @at.ceil_div(boundary) * boundary - @at)
      :group(times, body) => if @folded.has(node.line) {
        @send_folded(node, @number_of(times), body, within)
      } else {
        @send_written_out(node, @number_of(times), body, within)
      }
      :whens(field, blocks) => if sketches.block_for(blocks, @value_of(field)) is some(block) {
        @send(block.body, within)
      }
    }
  }
}

fn Sender.put(edit self, node: Node, kind: Kind, bits: Int, name: Str = "") {
  @sent.push(Sent { line: node.line, kind, start: @at, end: @at + bits, name })
  @at += bits
}

fn Sender.call_last(edit self, label: Str, number: Int) {
  edit last = @sent[@sent.size - 1]
  (last.label, last.number) = (label, number)
}

// It's small, since it may be a count.
fn Sender.any_value(edit self, line: Int, bits: Int) -> Int {
  listed = @sketch.type_values.get(line) else return @rng.below(min(1 << min(bits, 3), 5))
  listed[@rng.below(listed.size)]
}

fn Sender.value_of(self, line: Int) -> Int {
  @values.get(line) else panic("a field comes before the lines that refer to it")
}

fn Sender.number_of(edit self, times: Times) -> Int {
  match times {
    :number(number) => number
    :field(line) => @value_of(line)
    :any => @rng.below(4)
  }
}

fn Within.entry(self, group: Node, index: Str) -> Within {
  Within { ..self, path: "{@path}G{group.line}[{index}].", indexes: "{@indexes}[{index}]" }
}

// An entry has to be as it's drawn, whichever variants the others take.
fn Sender.send_written_out(edit self, group: Node, count: Int, body: [Node], within: Within) {
  for index in 0..count {
    if @sketch.has_variants(group) and @rng.below(2) == 0 {
      @leave_out(body, within.entry(group, "{index}"))
      @send_undrawn(group, 1, body, within)
    } else {
      @send(body, within.entry(group, "{index}"))
    }
  }
}

fn Sender.send_folded(edit self, group: Node, count: Int, body: [Node], within: Within) {
  letter = "ijk"[within.folds..within.folds + 1]
  inner = Within { ..within.entry(group, letter), folds: within.folds + 1 }
  drawn = if @draws_first or count == 0 { 0 } else { @rng.below(count) }

  @put_others(group, :earlier, drawn, body, within)
  @call_last(letter, drawn)
  @sent[@sent.size - 1].count = count
  if count > 0 { @send(body, inner) } else { @leave_out(body, inner) }
  @put_others(group, :later, max(count - drawn - 1, 0), body, within)
  if count == 0 { @sent[@sent.size - 1].start = none }
}

fn Sender.put_others(edit self, group: Node, kind: Kind, count: Int, body: [Node], within: Within) {
  start = @at
  @send_undrawn(group, count, body, within)
  @sent.push(Sent { line: group.line, kind, start, end: @at, name: "{within.path}G{group.line}" })
}

// An entry that's in the figure, but not in this message.
fn Sender.leave_out(edit self, body: [Node], within: Within) {
  (first, start) = (@sent.size, @at)
  @send(body, within)
  for i in first..@sent.size { (@sent[i].start, @sent[i].end) = (none, none) }
  @at = start
}

// Entries that are in this message, with variants of their own, but not in the figure.
fn Sender.send_undrawn(edit self, group: Node, count: Int, body: [Node], within: Within) {
  kept = @sent.size
  var outer = within
  outer.chosen.retain((line, _) => line < group.line)
  for _ in 0..count { @send(body, outer) }
  @sent.truncate(kept)
}
