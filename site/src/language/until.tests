import ./parser
import ./sums { reading }

const header: List<Text> = ["Type", "Length"]

test "until measures from the message's start, or from either end of a field" {
  expect reading("D: until Length bytes", names: header) == "8 [Length] 0 from the start"
  expect reading("D: until Length - 1 bytes from Type @ 16", names: header)
    == "8 [Length] -8 from line 1"
  expect reading("pad until Length * 32 after Type", names: header)
    == "pad: 32 [Length] 0 after line 1"
  expect reading("repeat G × until Length * 4 after Length", names: header)
    == "G: 4 [Length] 0 after line 2"
}

test "a name may have until, from or after in it" {
  names: List<Text> = ["N", "T", "until N", "N from T", "after T"]
  expect reading("D: until N bytes", names: names) == "8 [until N] 0"
  expect reading("repeat G * until N", names: names) == "G: 1 [until N] 0"
  expect reading("D: until N bytes from T", names: names) == "8 [N] 0 from line 2"
  expect reading("D: until 8 * N from T", names: names) == "8 [N from T] 0 from the start"
  expect reading("D: until N from T bytes from after T", names: names)
    == "8 [N from T] 0 from line 5"
}

test "a mistake in an until says what's wrong" {
  needs_a_field = "Follow until with a width that has a field in it, as in “until Length bytes”."
  for code in ["D: until 16 bytes", "D: until any bytes", "pad until", "D: until from Type"] {
    expect reading(code, names: header) == needs_a_field
  }

  expect reading("repeat G * until Length", names: header).ends_with("as in “Length bytes”.")
  expect reading("D: until Length bytes after", names: header) == "Name the field to measure after."
  expect reading("D: until Length bytes from D", names: header)
    == "There's no field called D above this line, in this block or around it."
}

fn lines_with_mistakes(text: Str) -> List<Int> {
  parser.parse(text).problems.map(problem => problem.line)
}

test "the field to measure from may vary in length, but has to be sure to be there" {
  expect lines_with_mistakes("N: 8\nV: any bytes\npad until N bytes after V").is_empty()
  expect lines_with_mistakes("N: 8\nwhen N = 1\n  V: 8\npad until N bytes after V") == [4]
}

test "inside a group, only a field of the same entry can be measured from" {
  expect lines_with_mistakes("""
    N: 8
    repeat G * 2
      T: 8
      repeat H * until N bytes from T
        U: 8
        when T = 1
          pad until N bytes from U
          pad until N bytes from T
      pad until N bytes after T
      pad until N bytes after N
      pad until N bytes
    pad until N bytes
    """)
    == [8, 10, 11]
}
