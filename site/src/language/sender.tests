// Builds real messages from a sketch, a bit count at a time.
import random
import ./analysis { Variant }
import ./sketches { Node, Reckoning, Sketch, Times, Values }

// A group that's drawn as one entry has `earlier` and `later` entries around that one.
pub type Kind =
  | field
  | counted
  | open
  | pad
  | align
  | pad_to
  | pad_until
  | mistake
  | earlier
  | later

// Where something really is. It's nowhere if the message doesn't have its entry.
pub data Sent {
  line: Int,
  kind: Kind,
  start: Int?,
  end: Int?,
  name: Text,
  // What a formula would call the number that goes with it: a field's value, or an entry's index.
  label: Text = "",
  number: Int = 0,
  // For a group's earlier entries, how many the whole group has.
  count: Int = 0,
  // Whether the message is still a real one where this ends.
  is_real: Bool,
}

// The entries that are being sent, from the outermost, and what the figure has in their type
// fields.
data Within { chosen: Values, path: Text = "", indexes: Text = "", folds: Size = 0 }

type Sender {
  sketch: read Sketch,
  rng: random.Rng,
  // The lines of the groups that are drawn as one entry.
  folded: List<Int>,
  // Whether that one stands for the first entry, or else for any.
  draws_first: Bool,
  at: Int = 0,
  sent: List<Sent> = [],
  // What was last sent in each field.
  values: Values = Map(),
  // Where each field last started and ended.
  places: Map<Int, (Int, Int)> = Map(),
  // The index and the width of each field that nothing has used yet, whose value can still be
  // raised.
  unused: Map<Int, (Size, Int)> = Map(),
  is_real: Bool = true,
}

// A length that suits an `until` may be far too much for a count.
const most_entries = 12

// One message of a variant. It lists just what the figure has a box for. If a length turns out
// negative or is overrun, nothing from there on has a place.
pub fn real_message(
  sketch: Sketch,
  variant: Variant,
  seed: Int,
  draws_first: Bool = false,
) -> List<Sent> {
  attempt(sketch, variant, seed, draws_first)
    .map(part => if part.is_real { part } else { Sent { ..part, start: none, end: none } })
}

// The parts of a variant, which may have no real message. Places are only true until a length
// varies.
pub fn outline(sketch: Sketch, variant: Variant) -> List<Sent> {
  attempt(sketch, variant, 0, false)
}

fn attempt(sketch: Sketch, variant: Variant, seed: Int, draws_first: Bool) -> List<Sent> {
  folded = variant.layout.pieces
    .filter(piece => piece.part.role is :earlier_entries(_))
    .map(piece => piece.part.line)
  var sender = Sender { sketch, rng: random.new(seed), folded, draws_first }
  sender.send(sketch.nodes, Within { chosen: sketch.values_in(variant.picks) })
  sender.sent
}

fn Sender.send(edit self, nodes: [Node], within: Within) {
  for node in nodes {
    name = "{within.path}{@sketch.name_of(node.line)}"
    match node.shape {
      :field(bits) => {
        number = within.chosen.get(node.line) else @any_value(bits)
        @values[node.line] = number
        if not @sketch.type_values.has(node.line) { @unused[node.line] = (@sent.size, bits) }
        @put(node, :field, bits, name: name)
        @call_last("{@sketch.name_of(node.line)}{within.indexes}", number)
      }
      :varying(times, unit) => {
        @put(
          node,
          if times is :any { :open } else { :counted },
          unit * @number_of(times),
          name: name,
        )
      }
      :pad_until(reckoning) => @put(node, :pad_until, @worked_out(reckoning))
      :pad(bits) => @put(node, :pad, bits)
      :pad_to(offset) => @put(node, :pad_to, max(offset - @at, 0))
      :mistake => @put(node, :mistake, @rng.below(40))
      :align(boundary) => @put(node, :align, @at.ceil_div(boundary) * boundary - @at)
      :group(times, body) => {
        count = @count_of(times)
        if @folded.has(node.line) {
          @send_folded(node, count, body, within)
        } else {
          @send_written_out(node, count, body, within)
        }

        if times is :worked_out(reckoning) and reckoning.origin is not none { @end_by(reckoning) }
      }
      :whens(field, blocks) => if sketches.block_for(blocks, @value_of(field)) is some(block) {
        @send(block.body, within)
      }
    }
  }
}

fn Sender.put(edit self, node: Node, kind: Kind, bits: Int, name: Str = "") {
  @sent.push(Sent { line: node.line, kind, start: @at, end: @at + bits, name, is_real: @is_real })
  @places[node.line] = (@at, @at + bits)
  @at += bits
}

fn Sender.call_last(edit self, label: Str, number: Int) {
  edit last = @sent[@sent.size - 1]
  (last.label, last.number) = (label, number)
}

// It's small, since it may be a count.
fn Sender.any_value(edit self, bits: Int) -> Int { @rng.below(min(1 << min(bits, 3), 5)) }

// Fills in an entry's own type fields afresh.
fn Sender.any_variant(edit self, group: Node, take values: Values) -> Values {
  loop {
    for line, numbers in @sketch.type_values {
      if group.line < line <= group.last_line() { values[line] = numbers[@rng.below(numbers.size)] }
    }

    if @sketch.describes(values, group.line, group.last_line()) { return values }
  }
}

fn Sender.value_of(self, line: Int) -> Int {
  @values.get(line) else panic("a field comes before the lines that refer to it")
}

fn Sender.number_of(edit self, times: Times) -> Int {
  match times {
    :number(number) => number
    :field(line) => @use(line, @value_of(line))
    :any => @rng.below(4)
    :worked_out(reckoning) => @worked_out(reckoning)
  }
}

fn Sender.count_of(edit self, times: Times) -> Int {
  if times is :worked_out(reckoning) and reckoning.origin is not none { return @rng.below(4) }
  count = @number_of(times)
  if count <= most_entries { return count }
  @is_real = false
  0
}

// A field's value. The first line to use it gets the one that it wants, if that fits.
fn Sender.use(edit self, line: Int, wanted: Int) -> Int {
  if @unused.swap_remove(line) is some((index, bits)) and wanted >> min(bits, 40) == 0 {
    (@values[line], @sent[index].number) = (wanted, wanted)
  }

  @value_of(line)
}

// How many bits have been sent since an `until` began to measure.
fn Sender.covered(self, reckoning: Reckoning) -> Int {
  origin = reckoning.origin else return 0
  if origin.line == 0 { return @at }
  (start, end) = @places.get(origin.line) else panic("a field comes before what's measured from it")
  @at - if origin.is_after { end } else { start }
}

fn Sender.worked_out(edit self, reckoning: Reckoning) -> Int {
  covered = @covered(reckoning)
  value = @use(reckoning.field, reckoning.least_for(covered) + @rng.below(3))
  if reckoning.at(value) < covered { @is_real = false }
  max(reckoning.at(value) - covered, 0)
}

// A group's entries have just been sent, and have to end exactly where its `until` says.
fn Sender.end_by(edit self, reckoning: Reckoning) {
  covered = @covered(reckoning)
  if reckoning.at(@use(reckoning.field, reckoning.least_for(covered))) != covered {
    @is_real = false
    @sent[@sent.size - 1].is_real = false
  }
}

fn Within.entry(self, group: Node, index: Str) -> Within {
  Within { ..self, path: "{@path}G{group.line}[{index}].", indexes: "{@indexes}[{index}]" }
}

// An entry has to be as it's drawn, whichever variants the others take.
fn Sender.send_written_out(edit self, group: Node, count: Int, body: [Node], within: Within) {
  for index in 0..count {
    if @sketch.has_variants(group) and @rng.below(2) == 0 {
      @leave_out(body, within.entry(group, "{index}"))
      @send_undrawn(group, 1, body, within)
    } else {
      @send(body, within.entry(group, "{index}"))
    }
  }
}

fn Sender.send_folded(edit self, group: Node, count: Int, body: [Node], within: Within) {
  letter = "ijk"[within.folds..within.folds + 1]
  inner = Within { ..within.entry(group, letter), folds: within.folds + 1 }
  drawn = if @draws_first or count == 0 { 0 } else { @rng.below(count) }

  @put_others(group, :earlier, drawn, body, within)
  @call_last(letter, drawn)
  @sent[@sent.size - 1].count = count
  if count > 0 { @send(body, inner) } else { @leave_out(body, inner) }
  @put_others(group, :later, max(count - drawn - 1, 0), body, within)
  if count == 0 { @sent[@sent.size - 1].start = none }
}

fn Sender.put_others(edit self, group: Node, kind: Kind, count: Int, body: [Node], within: Within) {
  start = @at
  @send_undrawn(group, count, body, within)
  name = "{within.path}G{group.line}"
  @sent.push(Sent { line: group.line, kind, start, end: @at, name, is_real: @is_real })
}

// An entry that's in the figure, but not in this message.
fn Sender.leave_out(edit self, body: [Node], within: Within) {
  (first, start, was_real) = (@sent.size, @at, @is_real)
  @send(body, within)
  for i in first..@sent.size { (@sent[i].start, @sent[i].end) = (none, none) }
  (@at, @is_real) = (start, was_real)
}

// Entries that are in this message, with variants of their own, but not in the figure.
fn Sender.send_undrawn(edit self, group: Node, count: Int, body: [Node], within: Within) {
  kept = @sent.size
  for _ in 0..count {
    @send(body, Within { ..within, chosen: @any_variant(group, within.chosen) })
  }

  @sent.truncate(kept)
}
