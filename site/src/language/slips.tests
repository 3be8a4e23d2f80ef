// Holds the lines that are taken for slips to README.md's rules.
import ./parser

// A # stands for the line's number, so that no run lists a value twice.
table Form     | code: Str               | is_field: Bool | is_slip: Bool | tests: Str {
  field        | "Addr[15:8]: 8"         | true           | false         | ""
  capital      | "Align: 1"              | true           | false         | ""
  longer       | "align flag: 1"         | true           | false         | ""
  repeated     | "repeated: 1"           | true           | false         | ""
  repeat_count | "repeat count: 8"       | true           | false         | ""
  repeat       | "repeat : 8"            | true           | false         | ""
  two_fields   | "A: 4, B:4"             | true           | true          | ""
  align        | "align : 32"            | true           | true          | ""
  pad          | "pad 8"                 | false          | false         | ""
  on_t         | "when T = #"            | false          | false         | "T"
  named_on_t   | "when T = #: Ratio 1:2" | false          | false         | "T"
  on_u         | "when U = #"            | false          | false         | "U"
  with_a_field | "when T = #: Cell: 16"  | false          | true          | ""
}

type Indent = Int where 0 <= it <= 2

data Typed { form: Form, indent: Indent, gap: Gap }

table Gap | text: Str {
  no_gap  | ""
  blank   | "\n"
  note    | "# Note\n"
}

fn Form.takes_lines_under_it(self) -> Bool {
  @tests != "" or self is :with_a_field | :repeat_count | :repeat
}

// Which of the lines from one index to another are slips. What's under a slip isn't read.
fn slips_in(lines: [Typed], from: Size, to: Size) -> List<Size> {
  var found = List<Size>(), at = from, run_is_bare = true, run_tests = ""
  while at < to {
    Typed { form, indent, gap } = lines[at]
    var end = at + 1
    while form.takes_lines_under_it() and end < to and lines[end].indent > indent { end += 1 }

    has_lines_under_it = end > at + 1
    run_is_bare = not has_lines_under_it and (run_is_bare or form.tests != run_tests)
    run_tests = form.tests
    field_is_next = gap is :no_gap and lines.get(at + 1)?.form.is_field == true
    is_slip = form.is_slip
      or if form.is_field {
        has_lines_under_it
      } else {
        form.tests != "" and run_is_bare and field_is_next
      }

    if is_slip { found.push(at) } else { found.append(slips_in(lines, at + 1, end)) }
    at = end
  }

  found
}

test "the mistakes are just the lines that the rules call slips" (all: List<Typed>) {
  lines = all[..min(all.size, 40)]
  var text = "T: 8\nU: 8\n", numbers = List<Int>()
  for i, line in lines {
    numbers.push(text.count("\n") + 1)
    text.add("{" ".repeat(line.indent)}{line.form.code.replace("#", "{i}")}\n{line.gap.text}")
  }

  expect parser.parse(text).problems.map(problem => problem.line)
    == slips_in(lines, 0, lines.size).map(i => numbers[i])
}
