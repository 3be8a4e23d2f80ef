import ./analysis
import ./variants { variants_of }

test "each listed value is a variant, and so is other if it's listed" {
  expect variants_of("T: 4\nwhen T = 1: Setup\nwhen T = 7") == ["Setup (T = 1)", "T = 7"]
  expect variants_of("T: 4\nwhen T = other: Rest\nwhen T = 7") == ["T = 7", "Rest (T = other)"]
}

test "a lone when is drawn with and without its block" {
  expect variants_of("T: 4\nwhen T = 1") == ["T = 1", "T = other"]
  expect variants_of("T: 1\nwhen T = 1") == ["T = 1", "T = 0"]
}

test "other isn't a variant if every value is listed" {
  expect variants_of("T: 1\nwhen T = 0\nwhen T = 1\nwhen T = other") == ["T = 0", "T = 1"]
}

test "a value that's tested above another field's blocks still goes only with its own block" {
  text = "T: 8\nC: 8\nwhen C = 9: Echo\nwhen T = 1\n  when C = 1: Start\nwhen T = 2\n  when C = 9"
  expect variants_of(text)
    == ["Echo (C = 9), T = 1", "Echo (C = 9), T = 2", "Start (C = 1), T = 1", "C = other, T = 2"]
}

const codes = "  when T = 1\n    when C = 1: Start\n      A: 4\n    when C = 2\n      B: 4\n"
  + "  when T = 2\n    when C = 3: Add\n      D: 4\n    when C = 4\n      E: 4\n"

fn ends_of(text: Str) -> List<Text> {
  analysis.analyze(text).variants.map(variant => variant.layout.end().text())
}

test "a group's length goes by the codes that each type has" {
  expect ends_of("repeat G * 2\n  T: 4\n  C: 8\n{codes}") == ["32", "32", "32", "32"]
  expect ends_of("repeat G * any\n  T: 4\n  C: 8\n{codes}align 16") == ["B", "B", "B", "B"]
}

test "a field above a group has the values of every entry's blocks, but not their names" {
  text = "C: 8\nrepeat G * 2\n  T: 4\n{codes}"
  expect variants_of(text)[..4]
    == ["T = 1, Start (C = 1)", "T = 1, C = 2", "T = 1, C = 3", "T = 1, C = 4"]

  // With C = 3, the entry that's drawn has no block, but one with T = 2 does.
  expect ends_of(text)[2] == "B"
}

test "other can be as great as the values that only another block lists" {
  text = "T: 8\nC: 2\nwhen T = 1\n  when C = 3\nwhen T = 2\n  when C = 0\n  when C = other\n"
  expect analysis.analyze("{text}    D: C - 3 bytes").findings.is_empty()
}

test "a field of any width has a variant for other, which can be as great as it needs to" {
  bits = each(16, 17, 55, 56, 57, 62, 63, 64, 1_048_576)
  text = "T: {bits}\nD: T - 65535 bits\nwhen T = other"
  expect variants_of(text) == ["T = other"] and analysis.analyze(text).findings.is_empty()
}
