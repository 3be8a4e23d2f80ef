// Makes descriptions for the tests that try many. Each comes as text for the page, and as a tree
// for the models, so that they don't depend on how the page reads it.
import ./pick { Pick }

type Small = Int where 0 <= it <= 9
type Count = Int where 1 <= it <= 3

// Ways to bring two variants to the same end. Alignment only does that from some offsets. With
// `own_codes`, a second type field has different values in each of the first one's blocks.
pub type Evening = padding | alignment | later_whens | own_codes

// What gives a count. The nearest field is often one of the same entry.
pub type Counter = first_field | nearest_field | unsaid

// The values of a run of `when` blocks, where none is `other`.
pub type Listing = one_and_two | lone | one_and_other | only_other | zero_and_three

fn Listing.values(self) -> List<Int?> {
  match self {
    :one_and_two => [1, 2]
    :lone => [1]
    :one_and_other => [1, none]
    :only_other => [none]
    :zero_and_three => [0, 3]
  }
}

pub type Slip = no_width | unknown_counter | bad_boundary | no_count | unknown_type_field | bad_sum

// With `unsaid`, a sum gets a new field of its own, just above it.
pub data Recipe { counter: Counter, factor: Small, constant: Small }

pub type Filler = field | padding | group

// What an `until` measures from, out of the fields that it may. In a group, the message's start
// gives way to the entry's first field.
pub type Start = message | first_field(is_after: Bool) | nearest_field(is_after: Bool)

pub type Stroke =
  | field(Small)
  | varying(Counter, Small)
  | summed(Recipe)
  | until(Filler, Recipe, Start)
  | pad(Small)
  | pad_to(Small)
  | align(Small)
  | mistake(Slip)
  | fixed_group(Count)
  | counted_group(Counter)
  | summed_group(Recipe)
  | variants(Listing, is_narrow: Bool)
  // More blocks for a type field above, which may be outside the group that they're in.
  | more_whens(Listing, is_outermost: Bool)
  | even_variants(Evening)
  | end_block

const widths = [1, 2, 3, 4, 8, 12, 16, 24, 32, 200]
const units = [1, 2, 4, 8, 8, 8, 12, 16, 24, 32]
const constants = [0, 1, -1, 3, -4, 8, -8, -16, 32, -160]
const count_factors = [1, 1, 1, 1, 1, 2, 2, 2, 3, 4]
const count_constants = [0, 1, 1, 1, 2, -1, -1, -2, -3, -5]
const boundaries = [1, 2, 4, 8, 8, 16, 32, 32, 64, 128]
const targets = [0, 8, 16, 21, 32, 48, 64, 100, 128, 512]

// A group is called G and a field F, followed by its line, unless the sketch is given names for its
// fields. One is referred to by that line.
pub data Node { line: Int, shape: Shape }

pub type Shape =
  | field(bits: Int)
  | varying(times: Times, unit: Int)
  | pad(Int)
  | pad_to(Int)
  | pad_until(Reckoning)
  | align(Int)
  // A line with a mistake, and whatever is indented under it.
  | mistake
  | group(times: Times, body: List<Node>)
  | whens(field: Int, blocks: List<Block>)

pub type Times = number(Int) | field(Int) | any | worked_out(Reckoning)

// A field's value, times the factor, plus the constant. With an origin, that's how many bits past
// it something ends.
pub data Reckoning { field: Int, factor: Int, constant: Int, origin: Origin? = none }

// The message starts at line 0.
pub data Origin { line: Int, is_after: Bool = false }

pub fn Reckoning.at(self, value: Int) -> Int { value * @factor + @constant }

pub fn Reckoning.least_for(self, needed: Int) -> Int {
  var value = 0
  while @at(value) < needed { value += 1 }
  value
}

pub fn Node.reckoning(self) -> Reckoning? {
  match @shape {
    :varying(:worked_out(found), _) | :group(:worked_out(found), _) | :pad_until(found) => found
    else => none
  }
}

// A block with no value is for `other`.
pub data Block { line: Int, value: Int?, body: List<Node> }

// What's in each field, by its line.
pub type Values = Map<Int, Int>

pub data Sketch {
  nodes: List<Node>,
  lines: List<Text>,
  // The values that each type field can have in one variant or another, by its line.
  type_values: Map<Int, List<Int>>,
  // The name of each field that has one length, by its line.
  names: Map<Int, Text>,
}

// Fields of one length take the names in turn, apart from type fields.
pub fn Sketch.new(strokes: [Stroke], names: [Text] = []) -> Sketch {
  var writer = Writer { strokes: strokes[..min(strokes.size, 24)], names_to_give: names }
  var nodes: List<Node> = [writer.field(8)]
  writer.draw(edit nodes)
  nodes.push(writer.field(8))
  type_values = Map.of(writer.type_fields.keys(), line => (line, writer.values_of(line)))
  Sketch { nodes, lines: writer.lines, type_values, names: writer.names }
}

pub fn Sketch.text(self) -> Text { @lines.join("\n") }

pub fn Sketch.name_of(self, line: Int) -> Text { @names.get(line) else "F{line}" }

pub fn text_of(strokes: [Stroke]) -> Text { Sketch(strokes).text() }

// Ways to write one level of indenting. In the editor, each is four columns wide.
pub table Indent | text: Str {
  spaces         | "    "
  tab            | "\t"
  space_and_tab  | " \t"
  spaces_and_tab | "   \t"
  no_break       | "\u{a0}\u{a0}\u{a0}\u{a0}"
  as_in_html     | " \u{a0} \u{a0}"
}

// Takes the indents in turn, for each level of each line.
pub fn with_indents(text: Str, indents: [Indent]) -> Text {
  var lines = List<Text>(), used = 0
  for line in text.lines() {
    var blanks = ""
    for _ in 0..(line.size - line.trim_start().size) / 2 {
      blanks.add(if indents.is_empty() { "  " } else { indents[used % indents.size].text })
      used += 1
    }

    lines.push("{blanks}{line.trim_start()}")
  }

  lines.join("\n")
}

// Pins every field, at the offset that's given for its line.
pub fn Sketch.with_pins(self, pin_for: fn(Int) -> Int) -> Text {
  List
    .filled_by(@lines.size, i => {
      is_field = @lines[i].trim().starts_with("{@name_of(i + 1)}:")
      if is_field { "{@lines[i]} @ {pin_for(i + 1)}" } else { @lines[i] }
    })
    .join("\n")
}

// The values that one of the page's variants stands for.
pub fn Sketch.values_in(self, picks: [Pick]) -> Values {
  picked =
    Map.of(picks, pick => (pick.field.line, if pick.value is :number(n) { Int(n) } else { -1 }))
  Map.of(picked.keys(), line => {
    value = picked.get(line) else -1
    (line, if value >= 0 { value } else { @stand_in(line, picked) else panic("other has a value") })
  })
}

// What a field's `when` lines list, in the runs that a message with these values comes to.
pub fn Sketch.listed_for(self, field: Int, values: Values) -> Set<Int?> {
  Set.of(listed_in(@nodes, field, values, none))
}

// `group` is the line of the outermost group around these nodes that the field is above. Some entry
// of that may take any block of a type field that's inside it.
fn listed_in(nodes: [Node], field: Int, values: Values, group: Int?) -> List<Int?> {
  nodes.flat_map(node => match node.shape {
    :group(_, body) => listed_in(
      body,
      field,
      values,
      if group is none and field < node.line { node.line } else { group },
    )
    :whens(tested, blocks) if group is some(line) and line < tested =>
      listed_anywhere([node], field)
    :whens(tested, blocks) => {
      taken = block_for(blocks, values.get(tested) else panic("every type field has a value"))
      own: List<Int?> = if tested == field { blocks.map(block => block.value) } else { [] }
      own + listed_in(taken?.body else [], field, values, group)
    }
    else => List<Int?>()
  })
}

fn listed_anywhere(nodes: [Node], field: Int) -> List<Int?> {
  flattened(nodes).flat_map(node => match node.shape {
    :whens(tested, blocks) if tested == field => blocks.map(block => block.value)
    else => List<Int?>()
  })
}

// The one value that's tried for all those that a message's runs don't list. It's often one that's
// listed in another block.
fn Sketch.stand_in(self, field: Int, values: Values) -> Int? {
  listed = @listed_for(field, values)
  if listed.size > 1 and not listed.has(none) { return none }
  try @type_values.get(field)?.first_where(value => not listed.has(value))
}

// Whether the text describes a message with these values in the type fields between two lines.
pub fn Sketch.describes(self, values: Values, from: Int, to: Int) -> Bool {
  values.all((line, value) => {
    not (from <= line <= to)
      or @listed_for(line, values).has(value)
      or @stand_in(line, values) == value
  })
}

// Every way to fill in the type fields from one line to another, keeping the rest.
pub fn Sketch.refilled(self, values: Values, from: Int, to: Int) -> List<Values> {
  var all: List<Values> = [values]
  for line, numbers in @type_values {
    if not (from <= line <= to) { continue }
    all = all.flat_map(so_far => numbers.map(number => {
      var filled = so_far
      filled[line] = number
      filled
    }))
  }

  all.filter(filled => @describes(filled, from, to))
}

// Whether each of a group's entries has a type field of its own.
pub fn Sketch.has_variants(self, group: Node) -> Bool {
  @type_values.any((line, _) => group.line < line <= group.last_line())
}

pub fn block_for(blocks: [Block], value: Int) -> read Block? {
  blocks.first_where(block => block.value == value)
    else blocks.first_where(block => block.value is none)
}

pub fn Node.last_line(self) -> Int {
  match @shape {
    :group(_, body) => body[body.size - 1].last_line()
    :whens(_, blocks) => blocks[blocks.size - 1].body.last()?.last_line() else @line
    else => @line
  }
}

// Every node, and then those inside it.
pub fn flattened(nodes: [Node]) -> List<Node> {
  nodes.flat_map(
    node => [node] + match node.shape {
      :group(_, body) => flattened(body)
      :whens(_, blocks) => blocks.flat_map(block => flattened(block.body))
      else => List<Node>()
    }
  )
}

// Strokes alone seldom make a group with variants, or one whose entries come out even, so this puts
// one between them. It has a type field above it too.
pub data GroupSketch {
  before: List<Stroke>,
  outer: Listing?,
  counter: Counter?,
  evening: Evening,
  inside: List<Stroke>,
  after: List<Stroke>,
}

pub fn GroupSketch.sketch(self, names: [Text] = []) -> Sketch {
  var strokes: List<Stroke> = @before[..min(@before.size, 2)]
  if @outer is some(listing) { strokes.append([:variants(listing, false), :end_block]) }
  strokes.push(if @counter is some(counter) { :counted_group(counter) } else { :fixed_group(3) })
  strokes.push(:even_variants(@evening))
  strokes.extend(@inside[..min(@inside.size, 2)])
  strokes.push(:end_block)
  Sketch(strokes + @after, names: names)
}

// What most of the generated tests take, so that each run tries a sketch of either kind.
pub data SketchPair { strokes: List<Stroke>, group: GroupSketch }

pub fn SketchPair.both(self, names: [Text] = []) -> List<Sketch> {
  [Sketch(@strokes, names: names), @group.sketch(names: names)]
}

data TypeField { bits: Int, listed: List<Int?> = [] }

type Writer {
  strokes: List<Stroke>,
  used: Size = 0,
  names_to_give: List<Text>,
  names: Map<Int, Text> = Map(),
  lines: List<Text> = [],
  type_fields: Map<Int, TypeField> = Map(),
  // The fields that the next line can refer to.
  in_scope: List<Int> = [],
  // Those that it can measure from, which may vary in length, but are all in its own entry.
  origins: List<Int> = [],
  depth: Int = 0,
  groups_around: Int = 0,
  blocks: Int = 0,
}

// The values that are listed. If there's only one, or `other` is listed, they end with one that
// isn't, so long as the field has room for it.
fn Writer.values_of(self, line: Int) -> List<Int> {
  TypeField { bits, listed } = @type_fields.get(line) else panic("it's a type field")
  var values = Set.of(listed.filter_map(value => value))
  if values.size == 1 or listed.has(none) {
    unlisted = List.filled_by(1 << bits, n => Int(n)).first_where(n => not values.has(n))
    if unlisted is some(value) { values.add(value) }
  }

  values.map(value => value)
}

// Adds to a block, until a stroke ends it.
fn Writer.draw(edit self, edit nodes: List<Node>) {
  while @used < @strokes.size {
    stroke = @strokes[@used]
    @used += 1
    match stroke {
      :end_block => if @depth > 0 { return }
      :field(_) | :varying(_, _) | :pad(_) | :pad_to(_) | :align(_) | :mistake(_) => {}
      :summed(_) | :until(:field | :padding, _, _) => {}
      else => if @depth == 3 or @blocks >= 5 { continue } else { @blocks += 1 }
    }

    nodes.append(@nodes_for(stroke))
  }
}

fn Writer.nodes_for(edit self, stroke: Stroke) -> List<Node> {
  match stroke {
    :field(n) => [@field(widths[n])]
    :varying(counter, n) => {
      times = @times_for(counter)
      [@varying("{@text_for(times)} * {@with_unit(units[n])}", times, units[n])]
    }
    :summed(recipe) => @worked_out(:field, recipe, none)
    :summed_group(recipe) => @worked_out(:group, recipe, none)
    :until(filler, recipe, start) => @worked_out(filler, recipe, start)
    :pad(n) => [@node("pad {@with_unit(n)}", :pad(n))]
    :pad_to(n) => {
      shape: Shape = if @groups_around > 0 { :mistake } else { :pad_to(targets[n]) }
      [@node("pad to {targets[n]}", shape)]
    }
    :align(n) => [@align(boundaries[n])]
    :mistake(slip) => [@mistake(slip)]
    :fixed_group(count) => [@group(:number(count), 4)]
    :counted_group(counter) => [@group(@times_for(counter), 8)]
    :variants(listing, is_narrow) => {
      // One bit has no room for a 2 or a 3, so that's only for a field that lists neither.
      fits_a_bit = listing is :lone | :one_and_other | :only_other
      type_field = @type_field(if not is_narrow { 8 } else if fits_a_bit { 1 } else { 2 })
      [type_field, @whens(type_field.line, listing, [16, 3], is_open: true)]
    }
    :more_whens(listing, is_outermost) => {
      known = @in_scope.filter(line => (@type_fields.get(line)?.bits else 0) > 1)
      line = (if is_outermost { known.first() } else { known.last() }) else return []
      [@field(8), @whens(line, listing, [3, 16], is_open: true)]
    }
    :even_variants(evening) => @even_variants(evening)
    :end_block => []
  }
}

fn Writer.varying(edit self, width: Str, times: Times, unit: Int) -> Node {
  @origins.push(@next_line())
  @node("F{@next_line()}: {width}", :varying(times, unit))
}

fn Writer.worked_out(edit self, filler: Filler, recipe: Recipe, start: Start?) -> List<Node> {
  var nodes: List<Node> = if recipe.counter is :unsaid { [@field(12)] } else { [] }
  field = if @times_for(recipe.counter) is :field(line) { line } else { nodes[0].line }
  (factor, constant) = if filler is :group and start is none {
    (count_factors[recipe.factor], count_constants[recipe.constant])
  } else {
    (units[recipe.factor], constants[recipe.constant])
  }

  reckoning = Reckoning { field, factor, constant, origin: start.map(it => @origin_for(it)) }
  times: Times = :worked_out(reckoning)
  nodes.push(match filler {
    :field => @varying(@text_for(times), times, 1)
    :padding => @node("pad {@text_for(times)}", :pad_until(reckoning))
    :group => @group(times, 8)
  })

  nodes
}

fn Writer.origin_for(self, start: Start) -> Origin {
  match start {
    :message if @groups_around == 0 => Origin { line: 0 }
    :message => Origin { line: @nearest_namesake(@origins[0]) }
    :first_field(is_after) => Origin { line: @nearest_namesake(@origins[0]), is_after }
    :nearest_field(is_after) => Origin { line: @origins[@origins.size - 1], is_after }
  }
}

fn Writer.even_variants(edit self, evening: Evening) -> List<Node> {
  var nodes: List<Node> = [@type_field(8)]
  line = nodes[0].line
  if evening is :own_codes { return nodes + @own_codes(line) }
  nodes.push(@whens(line, :one_and_two, [16, 3], padding: if evening is :padding { 13 } else { 0 }))
  if evening is :alignment { nodes.push(@align(32)) }
  if evening is :later_whens {
    nodes.append([@field(8), @whens(line, :one_and_two, [3, 16])])
  }

  nodes
}

fn Writer.own_codes(edit self, field: Int) -> List<Node> {
  @blocks += 1
  code = @type_field(8)
  if edit @type_fields.get(field) is some(type_field) { type_field.listed.extend([1, 2]) }

  var blocks = List<Block>()
  for (value, listing) in [(1, Listing.one_and_two), (2, Listing.zero_and_three)] {
    line = @write("when F{field} = {value}")
    @depth += 1
    blocks.push(Block { line, value, body: [@whens(code.line, listing, [12, 12])] })
    @depth -= 1
  }

  [code, Node { line: blocks[0].line, shape: :whens(field, blocks) }]
}

fn Writer.next_line(self) -> Int { @lines.size + 1 }

// Every other line is typed in bytes, if its numbers allow.
fn Writer.types_bytes(self, numbers: [Int]) -> Bool {
  @next_line() % 2 == 0 and numbers.all(bits => bits % 8 == 0)
}

fn Writer.with_unit(self, bits: Int) -> Text {
  if @types_bytes([bits]) { "{bits / 8} bytes" } else { "{bits}" }
}

fn Writer.write(edit self, code: Str) -> Int {
  @lines.push("{"  ".repeat(@depth)}{code}")
  @lines.size
}

fn Writer.node(edit self, code: Str, take shape: Shape) -> Node {
  Node { line: @write(code), shape }
}

fn Writer.field(edit self, bits: Int) -> Node {
  line = @next_line()
  name: Text = if @names_to_give.is_empty() or @type_fields.has(line) {
    "F{line}"
  } else {
    @names_to_give[@names.size % @names_to_give.size]
  }

  @in_scope.push(line)
  @origins.push(line)
  @names[line] = name
  @node("{name}: {@with_unit(bits)}", :field(bits))
}

fn Writer.type_field(edit self, bits: Int) -> Node {
  @type_fields[@next_line()] = TypeField { bits }
  @field(bits)
}

fn Writer.align(edit self, boundary: Int) -> Node { @node("align {boundary}", :align(boundary)) }

table Slip.code(self) -> Str {
  :no_width           => "Body:"
  :unknown_counter    => "Body: Missing bytes"
  :bad_boundary       => "align 24"
  :no_count           => "repeat Cell"
  :unknown_type_field => "when Missing = 1"
  :bad_sum            => "Body: 8 - F1 bytes"
}

fn Writer.mistake(edit self, slip: Slip) -> Node {
  node = @node(slip.code(), :mistake)
  if slip is :no_count | :unknown_type_field { _ = @write("  Inner: 8") }
  node
}

fn Writer.times_for(self, counter: Counter) -> Times {
  match counter {
    :first_field => :field(@nearest_namesake(@in_scope[0]))
    :nearest_field => :field(@in_scope[@in_scope.size - 1])
    :unsaid => :any
  }
}

fn Writer.nearest_namesake(self, line: Int) -> Int {
  @in_scope.last_where(other => @names.get(other) == @names.get(line)) else panic("it's in scope")
}

fn Writer.text_for(self, times: Times) -> Text {
  match times {
    :number(number) => "{number}"
    :field(line) => @names.get(line) else panic("a count is in a field of one length")
    :any => "any"
    :worked_out(Reckoning { field, factor, constant, origin }) => {
      // No count has a factor of 8, so none is given a unit.
      (scale, unit) = if @types_bytes([factor, constant]) { (8, " bytes") } else { (1, "") }
      added = "{if constant < 0 { "-" } else { "+" }} {constant.abs() / scale}"
      sum = "{@text_for(:field(field))} * {factor / scale} {added}{unit}"
      Origin { line, is_after } = origin else return sum
      if line == 0 { return "until {sum}" }
      "until {sum} {if is_after { "after" } else { "from" }} {@names.get(line) else "F{line}"}"
    }
  }
}

fn Writer.group(edit self, times: Times, first_bits: Int) -> Node {
  line = @write("repeat G{@next_line()} * {@text_for(times)}")
  @groups_around += 1
  outer_origins = replace(edit @origins, [])
  body = @body(first_bits, is_open: true)
  @origins = outer_origins
  @groups_around -= 1
  Node { line, shape: :group(times, body) }
}

// A block begins with a field, since a group can't be empty. The next strokes go in an open one.
fn Writer.body(edit self, first_bits: Int, is_open: Bool = false, padding: Int = 0) -> List<Node> {
  (outer_fields, outer_origins) = (@in_scope.size, @origins.size)
  @depth += 1
  var nodes: List<Node> = [@field(first_bits)]
  if padding > 0 { nodes.push(@node("pad {padding}", :pad(padding))) }
  if is_open { @draw(edit nodes) }
  @depth -= 1
  @in_scope.truncate(outer_fields)
  @origins.truncate(outer_origins)
  nodes
}

// The padding and the next strokes go in the last block.
fn Writer.whens(
  edit self,
  field: Int,
  listing: Listing,
  first_bits: [Int],
  is_open: Bool = false,
  padding: Int = 0,
) -> Node {
  values = listing.values()
  if edit @type_fields.get(field) is some(type_field) { type_field.listed.extend(values) }

  var blocks = List<Block>()
  for i, value in values {
    line = @write("when F{field} = {value.map(number => "{number}") else "other"}")
    body = if i < values.size - 1 {
      @body(first_bits[i])
    } else {
      @body(first_bits[i], is_open: is_open, padding: padding)
    }

    blocks.push(Block { line, value, body })
  }

  Node { line: blocks[0].line, shape: :whens(field, blocks) }
}
