import ./parser
import ./sums { reading }

test "what can be read as a product or a plain count isn't read as a sum" {
  expect reading("D: N*2 bytes", names: ["N", "N*2"]) == "16 [N] 0"
  expect reading("D: 2 * N + 1", names: ["N", "N + 1"]) == "2 [N + 1] 0"
  expect reading("repeat G × N * 2", names: ["N"]) == "no sum"
  expect reading("repeat 2×2 MIMO * N", names: ["N"]) == "2×2 MIMO: 1 [N] 0"
}

test "a width with no unit is only told to add one if it names a field" {
  expect reading("D: any + 1", names: ["any"]).starts_with("Write a width as a number of bits")
}

table Word | text: Str {
  field    | "Length"
  varying  | "Body"
  unknown  | "u16"
  any      | "any"
  number   | "2"
  large    | "200000"
  capital  | "Bytes"
  joined   | "8bits"
  plus     | "+"
  minus    | "-"
}

fn problems_with(width: Str) -> List<Text> {
  parser.parse("Length: 8\nBody: any bits\nA: {width}").problems.map(problem => problem.message)
}

test "any width that a problem shows is one that works" (first: Word, rest: [Word?; 2]) {
  width = ([first] + rest.filter_map(word => word)).map(word => word.text).join(" ")
  for problem in problems_with(width) {
    for quoted in problem.split_text("“").list()[1..] {
      expect (problem, problems_with(quoted.cut_text("”").0)) == (problem, [])
    }
  }
}
