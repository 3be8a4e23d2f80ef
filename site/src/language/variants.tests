import ./analysis
import ./parser

pub fn variants_of(text: Str) -> List<Text> {
  items = parser.parse(text).items
  count = of(Options(items), items).size
  names = analysis.analyze(text).variants.map(variant => variant.name())
  expect names.size == count
  names
}

test "a message with no type field has one variant" { expect variants_of("ID: 8") == [""] }

test "a field has one value throughout a variant" {
  expect variants_of("T: 4\nwhen T = 1\n\nID: 8\nwhen T = 2\nwhen T = 1") == ["T = 1", "T = 2"]
}

test "a type field multiplies only the variants that reach it" {
  expect variants_of("T: 4\nF: 1\nwhen T = 1\n  when F = 1\nwhen T = 2")
    == ["T = 1, F = 1", "T = 1, F = 0", "T = 2"]
}

test "seven independent flags are the most" {
  expect variants_of("F: 1\nwhen F = 1\n\n".repeat(7)).size == 128
  expect variants_of("F: 1\nwhen F = 1\n\n".repeat(60)) fails TooManyVariants {}
}
