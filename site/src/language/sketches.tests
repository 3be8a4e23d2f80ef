// Makes descriptions for the tests that try many. Each comes as text for the page, and as a tree
// for the models, so that they don't depend on how the page reads it.
import ./variants { Pick }

type Small = Int where 0 <= it <= 9

// Ways to bring two variants to the same end. Alignment only does that from some offsets.
pub type Evening = padding | alignment | later_whens

pub type Stroke =
  | field(Small)
  | varying(Small)
  | pad(Small)
  | align(Small)
  | fixed_group(Bool)
  | counted_group
  | variants
  | even_variants(Evening)
  | end_block

const widths = [1, 2, 3, 4, 8, 12, 16, 24, 32, 200]
const units = [1, 2, 4, 8, 8, 8, 12, 16, 24, 32]
const boundaries = [1, 2, 4, 8, 8, 16, 32, 32, 64, 128]

// A field is called F and a group G, followed by its line. One is referred to by that line.
pub data Node { line: Int, shape: Shape }

pub type Shape =
  | field(bits: Int)
  | varying(times: Times, unit: Int)
  | pad(Int)
  | align(Int)
  | group(times: Times, body: List<Node>)
  | whens(field: Int, blocks: List<Block>)

pub type Times = number(Int) | field(Int)

pub data Block { line: Int, value: Int, body: List<Node> }

// What's in each field, by its line.
pub type Values = Map<Int, Int>

pub data Sketch {
  nodes: List<Node>,
  lines: List<Text>,
  // The values that each type field can have, by its line.
  type_values: Map<Int, List<Int>>,
}

pub fn Sketch.new(strokes: [Stroke]) -> Sketch {
  var writer = Writer { strokes: strokes[..min(strokes.size, 24)] }
  var nodes: List<Node> = [writer.field(8)]
  writer.draw(edit nodes)
  nodes.push(writer.field(8))
  Sketch { nodes, lines: writer.lines, type_values: writer.type_values }
}

pub fn Sketch.text(self) -> Text { @lines.join("\n") }

pub fn text_of(strokes: [Stroke]) -> Text { Sketch(strokes).text() }

// Pins every field, at the offset that's given for its line.
pub fn Sketch.with_pins(self, pin_for: fn(Int) -> Int) -> Text {
  List
    .filled_by(@lines.size, i => {
      if @lines[i].has(':') { "{@lines[i]} @ {pin_for(i + 1)}" } else { @lines[i] }
    })
    .join("\n")
}

// The values that one of the page's variants stands for.
pub fn Sketch.values_in(self, picks: [Pick]) -> Values {
  Map.of(picks, pick => {
    :number(number) = pick.value else panic("a sketch has no other")
    (pick.field.line, Int(number))
  })
}

// Every way to fill in the type fields from one line to another, keeping the rest.
pub fn Sketch.refilled(self, values: Values, from: Int, to: Int) -> List<Values> {
  var all: List<Values> = [values]
  for line, numbers in @type_values {
    if not (from <= line <= to) { continue }
    all = all.flat_map(so_far => numbers.map(number => {
      var filled = so_far
      filled[line] = number
      filled
    }))
  }

  all
}

pub fn block_for(blocks: [Block], value: Int) -> read Block? {
  blocks.first_where(block => block.value == value)
}

pub fn Node.last_line(self) -> Int {
  match @shape {
    :group(_, body) => body[body.size - 1].last_line()
    :whens(_, blocks) => blocks[blocks.size - 1].body.last()?.last_line() else @line
    else => @line
  }
}

// Strokes alone seldom make a group whose entries come out even, so this puts one between them.
pub data GroupSketch { before: List<Stroke>, evening: Evening, inside: Stroke, after: List<Stroke> }

pub fn GroupSketch.sketch(self) -> Sketch {
  group: List<Stroke> = [:fixed_group(true), :even_variants(@evening), @inside, :end_block]
  Sketch(@before[..min(@before.size, 3)] + group + @after)
}

type Writer {
  strokes: List<Stroke>,
  used: Size = 0,
  lines: List<Text> = [],
  type_values: Map<Int, List<Int>> = Map(),
  depth: Int = 0,
  blocks: Int = 0,
}

// Adds to a block, until a stroke ends it.
fn Writer.draw(edit self, edit nodes: List<Node>) {
  while @used < @strokes.size {
    stroke = @strokes[@used]
    @used += 1
    if stroke is :end_block and @depth > 0 { return }
    if stroke is :fixed_group(_) | :counted_group | :variants | :even_variants(_) {
      if @depth == 3 or @blocks == 5 { continue }
      @blocks += 1
    }

    nodes.append(@nodes_for(stroke))
  }
}

fn Writer.nodes_for(edit self, stroke: Stroke) -> List<Node> {
  match stroke {
    :field(n) => [@field(widths[n])]
    :varying(n) => [@node("F{@next_line()}: F1 * {units[n]}", :varying(:field(1), units[n]))]
    :pad(n) => [@node("pad {n}", :pad(n))]
    :align(n) => [@align(boundaries[n])]
    :fixed_group(is_long) => [@group(:number(if is_long { 3 } else { 2 }), 4)]
    :counted_group => [@group(:field(1), 8)]
    :variants => {
      type_field = @field(8)
      [type_field, @whens(type_field.line, [16, 3], is_open: true)]
    }
    :even_variants(evening) => @even_variants(evening)
    :end_block => []
  }
}

fn Writer.even_variants(edit self, evening: Evening) -> List<Node> {
  type_field = @field(8)
  var nodes: List<Node> = [type_field]
  nodes.push(@whens(type_field.line, [16, 3], padding: if evening is :padding { 13 } else { 0 }))
  if evening is :alignment { nodes.push(@align(32)) }
  if evening is :later_whens { nodes.append([@field(8), @whens(type_field.line, [3, 16])]) }
  nodes
}

fn Writer.next_line(self) -> Int { @lines.size + 1 }

fn Writer.write(edit self, code: Str) -> Int {
  @lines.push("{"  ".repeat(@depth)}{code}")
  @lines.size
}

fn Writer.node(edit self, code: Str, take shape: Shape) -> Node {
  Node { line: @write(code), shape }
}

fn Writer.field(edit self, bits: Int) -> Node { @node("F{@next_line()}: {bits}", :field(bits)) }

fn Writer.align(edit self, boundary: Int) -> Node { @node("align {boundary}", :align(boundary)) }

fn Times.text(self) -> Text {
  match self {
    :number(number) => "{number}"
    :field(line) => "F{line}"
  }
}

fn Writer.group(edit self, times: Times, first_bits: Int) -> Node {
  line = @write("repeat G{@next_line()} * {times.text()}")
  Node { line, shape: :group(times, @body(first_bits, is_open: true)) }
}

// A block begins with a field, since a group can't be empty. If it's open, the next strokes go in
// it.
fn Writer.body(edit self, first_bits: Int, is_open: Bool = false, padding: Int = 0) -> List<Node> {
  @depth += 1
  var nodes: List<Node> = [@field(first_bits)]
  if padding > 0 { nodes.push(@node("pad {padding}", :pad(padding))) }
  if is_open { @draw(edit nodes) }
  @depth -= 1
  nodes
}

// The padding and the next strokes go in the last block.
fn Writer.whens(
  edit self,
  field: Int,
  first_bits: [Int],
  is_open: Bool = false,
  padding: Int = 0,
) -> Node {
  @type_values[field] = [1, 2]
  first = Block { line: @write("when F{field} = 1"), value: 1, body: @body(first_bits[0]) }
  line = @write("when F{field} = 2")
  second = Block { line, value: 2, body: @body(first_bits[1], is_open: is_open, padding: padding) }
  Node { line: first.line, shape: :whens(field, [first, second]) }
}
