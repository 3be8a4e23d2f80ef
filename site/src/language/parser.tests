import ../rules/sum { Sum }
import ./message { Measure }
import ./sketches { Indent, SketchPair }

fn problems_in(text: Str) -> List<Text> {
  parse(text).problems.map(problem => "{problem.line}: {problem.message}")
}

// The items' line numbers, with each block in brackets.
fn shape_of(items: [Item]) -> Text {
  items
    .map(item => match item.kind {
      :repeat(group) => "{item.line}[{shape_of(group.body)}]"
      :choice(choice) => choice.cases.map(case => "{case.line}[{shape_of(case.body)}]").join("|")
      :unreadable(_) => "{item.line}?"
      else => "{item.line}"
    })
    .join(" ")
}

test "indenting makes blocks, and a run of whens on one field is one choice" {
  parsed = parse("""
    title Setup
    Type: 2
      Flag: 1
    when Type = 0: Empty
    when Type = 1
      repeat Cell * 2

        ID: 8
      Last: 8
    when Flag = 1
      CRC: 8
    """)
  expect parsed.title == "Setup" and parsed.problems.is_empty()
  expect shape_of(parsed.items) == "2 3 4[]|5[6[8] 9] 10[11]"
}

test "a name means the nearest field above that is sure to be there" {
  parsed = parse("Size: 8\nSize: 4\nrepeat Cell * 2\n  Size: 2\nBody: Size bytes")
  counter = Source { name: "Size", line: 2, bits: 4 }
  expect parsed.items[3].kind
    == :field("Body", :measured(Measure { counter, sum: Sum { factor: 8 } }), none)
  expect problems_in("Type: 1\nwhen Type = 1\n  Size: 8\nBody: Size bytes")
    == ["4: There's no field called Size above this line, in this block or around it."]
  expect problems_in("Size: Size bytes").size == 1
  expect problems_in("Name: any bytes\nBody: Name bytes")
    == ["2: Name varies in length, so it can't be read as a number."]
}

test "a block with a mistake in its first line is unreadable as a whole" {
  expect shape_of(parse("repeat Cell\n  ID: 8\nCRC: 8").items) == "1? 3"
}

test "a field that is being corrected doesn't break the lines that refer to it" {
  expect problems_in("Type:\nwhen Type = 9\n  ID: 8")
    == ["1: Type needs a width, such as 4 or 2 bytes."]
}

test "a type value has to fit its field, and be listed once" {
  expect problems_in("Type: 2\nwhen Type = 3\nwhen Type = 3\nType: 2\nwhen Type = 4")
    == ["3: Line 2 already has this value of Type.", "5: 4 doesn't fit in Type, which has 2 bits."]
}

test "mistakes in blocks" {
  expect problems_in("repeat Cell * 2\nID: 8") == ["1: Indent the fields of Cell under this line."]
  expect problems_in("repeat Cell * 2\n  pad to 8")
    == ["2: Only one entry of a group could end there."]
  deep = List.filled_by(500, depth => "{" ".repeat(depth)}repeat Cell * 1").join("\n")
  expect problems_in(deep) == ["7: Blocks can only be nested 6 deep."]
}

test "blocks go by where lines start, whatever they're indented with" (
  pair: SketchPair,
  indents: List<Indent>,
) {
  for text in pair.both().map(sketch => sketch.text()) {
    expect parse(sketches.with_indents(text, indents)) == parse(text)
  }
}

test "the greatest value that can be typed fits in 57 bits" {
  expect problems_in("T: {each(57, 62, 63, 64)}\nwhen T = 0x100000000000000").is_empty()
  expect problems_in("T: 56\nwhen T = 0xFFFFFFFFFFFFFF\nwhen T = 0x100000000000000")
    == ["3: 72057594037927936 doesn't fit in T, which has 56 bits."]
}
