import ./parser

fn variants_of(text: Str) -> List<Text> {
  items = parser.parse(text).items
  Options(items).variants(items).map(picks => picks.map(pick => pick.text()).join(", "))
}

test "a message with no type field has one variant" { expect variants_of("ID: 8") == [""] }

test "each listed value is a variant, and so is other if it's listed" {
  expect variants_of("T: 4\nwhen T = 1: Setup\nwhen T = 7") == ["Setup (T = 1)", "T = 7"]
  expect variants_of("T: 4\nwhen T = other: Rest\nwhen T = 7") == ["T = 7", "Rest (T = other)"]
}

test "a lone when is drawn with and without its block" {
  expect variants_of("T: 4\nwhen T = 1") == ["T = 1", "T = other"]
  expect variants_of("T: 1\nwhen T = 1") == ["T = 1", "T = 0"]
}

test "other isn't a variant if every value is listed" {
  expect variants_of("T: 1\nwhen T = 0\nwhen T = 1\nwhen T = other") == ["T = 0", "T = 1"]
}

test "a field has one value throughout a variant" {
  expect variants_of("T: 4\nwhen T = 1\nID: 8\nwhen T = 2\nwhen T = 1") == ["T = 1", "T = 2"]
}

test "a type field multiplies only the variants that reach it" {
  expect variants_of("T: 4\nF: 1\nwhen T = 1\n  when F = 1\nwhen T = 2")
    == ["T = 1, F = 1", "T = 1, F = 0", "T = 2"]
}

test "seven independent flags are the most" {
  expect variants_of("F: 1\nwhen F = 1\n".repeat(7)).size == 128
  expect variants_of("F: 1\nwhen F = 1\n".repeat(60)) fails TooManyVariants {}
}

test "a variant keeps its name if an earlier when for its value has none" {
  expect variants_of("T: 4\nwhen T = 1\nID: 8\nwhen T = 1: Setup\nwhen T = 2: Release")
    == ["Setup (T = 1)", "Release (T = 2)"]
}

// Its value is 0, 1 or other.
data When { value: Bool?, is_named: Bool }

fn When.value_text(self) -> Text {
  @value.map(is_one => if is_one { "1" } else { "0" }) else "other"
}

test "a variant has the first name that any when gives its value" (whens: List<When>) {
  blocks = List.filled_by(whens.size, i => {
    "ID: 8\nwhen T = {whens[i].value_text()}{if whens[i].is_named { ": N{i}" } else { "" }}\n"
  })

  items = parser.parse("T: 8\n{blocks.join("")}").items
  for pick in Options(items).variants(items).flat_map(picks => picks) {
    first = whens.find_where(when => when.is_named and when.value_text() == pick.value_text())
    expect pick.name == (first.map(i => "N{i}") else "")
  }
}
