// Turns the text into a Message. Indentation makes the blocks.
import ../rules/capacity
import ./lines { Line, keyword_of, lines_of }
import ./message { Case, Choice, Count, Group, Item, Kind, Length, Message, Problem, Source, Value }
import ./mistake { Mistake }
import ./scope { Named, Scope }
import ./slips
import ./statement

const deepest_block = 6

// While a field's own line is being corrected, the lines that refer to it take it to be this wide.
const assumed_bits = 64

type Parser { title: Text = "", problems: List<Problem> = [], scope: Scope = Scope {} }

pub fn parse(text: Str) -> Message {
  var parser = Parser {}
  items = parser.block(lines_of(text), 0)
  Message { title: parser.title, items, problems: parser.problems }
}

fn Parser.block(edit self, lines: [Line], depth: Int) -> List<Item> {
  outer_names = @scope.fields.size
  var items = List<Item>(), at = 0
  while at < lines.size {
    line = lines[at]
    body = body_of(line, lines[at + 1..])
    @add(edit items, line, body, depth) catch mistake { @add_unreadable(edit items, line, mistake) }

    at += 1 + body.size
  }

  @scope.fields.truncate(outer_names)
  items
}

// The lines that are indented under a `repeat` or a `when`. Under any other, indenting is only
// looks.
fn body_of(header: Line, later: [Line]) -> [Line] {
  opens_block = keyword_of(header.code).0 is "repeat" | "when"
  if not opens_block and not slips.may_be_meant_for_a_group(header.code) { return later[..0] }
  later[..later.find_where(line => line.indent <= header.indent) else later.size]
}

fn Parser.add(edit self, edit items: List<Item>, line: Line, body: [Line], depth: Int)
    fails Mistake {
  slips.check_field(line, body)
  if not body.is_empty() and depth == deepest_block {
    fail Mistake("Blocks can only be nested {deepest_block} deep.")
  }

  said = statement.read(line.code, @scope)
  kind: Kind = match said {
    :title(title) => return @set_title(title)
    :when(field, value, name) => {
      source = @scope.source(field)
      check_case(run_so_far(items, source), source, value)
      slips.check_indenting(line, body, run_so_far(items, source))
      case = Case { line: line.number, value, name, body: @block(body, depth + 1) }
      return add_case(edit items, source, case)
    }
    :field(name, length, _, pin) => {
      @declare(name, line.number, length)
      :field(name, length, pin)
    }
    :pad(bits, _) => :pad(bits)
    :pad_to(_) if @scope.group_line is not none =>
      fail Mistake("Only one entry of a group could end there.")
    :pad_to(offset) => :pad_to(offset)
    :pad_until(measure, _) => :pad_until(measure)
    :align(boundary) => :align(boundary)
    :repeat(name, count) => :repeat(@group(line.number, name, count, body, depth + 1))
  }

  items.push(Item { line: line.number, note: line.note, unit: said.unit(), kind })
}

fn Parser.add_unreadable(edit self, edit items: List<Item>, line: Line, mistake: Mistake) {
  @problems.push(Problem { line: line.number, message: mistake.message })
  items.push(Item { line: line.number, kind: :unreadable(line.code) })
  (name, _) = line.code.cut_last(':')
  @scope.fields.push(Named(name.trim(), line.number, assumed_bits))
}

fn Parser.set_title(edit self, title: Str) {
  if not @title.is_empty() { fail Mistake("The message already has a title.") }
  @title = title
}

fn Parser.declare(edit self, name: Str, line: Int, length: Length) {
  @scope.fields.push(Named(name, line, if length is :fixed(bits) { bits } else { none }))
}

fn Parser.group(edit self, line: Int, name: Str, count: Count, body: [Line], depth: Int) -> Group
    fails Mistake {
  outer_line = replace(edit @scope.group_line, line)
  items = @block(body, depth)
  @scope.group_line = outer_line
  if items.is_empty() { fail Mistake("Indent the fields of {name} under this line.") }
  Group { name, count, body: items }
}

fn check_case(earlier: [Case], field: Source, value: Value) {
  if value is :number(number) and number >= capacity.of(field.bits) {
    fail Mistake("{number} doesn't fit in {field.name}, which has {field.bits.with_noun("bit")}.")
  }

  if earlier.first_where(case => case.value == value) is some(same) {
    fail Mistake("Line {same.line} already has this value of {field.name}.")
  }
}

fn run_so_far(items: [Item], field: Source) -> [Case] {
  :choice(choice) = (items.last() else return []).kind else return []
  if choice.field == field { choice.cases } else { [] }
}

// A `when` joins the ones just above it, if they're about the same field.
fn add_case(edit items: List<Item>, field: Source, take case: Case) {
  if edit items.last() is some(last)
      and edit last.kind is :choice(choice)
      and choice.field == field {
    choice.cases.push(case)
    return
  }

  items.push(Item { line: case.line, kind: :choice(Choice { field, cases: [case] }) })
}
