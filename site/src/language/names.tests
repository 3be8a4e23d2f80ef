import ./analysis
import ./variants { variants_of }

test "a variant keeps its name if an earlier when for its value has none" {
  expect variants_of("T: 4\nwhen T = 1\n\nID: 8\nwhen T = 1: Setup\nwhen T = 2: Release")
    == ["Setup (T = 1)", "Release (T = 2)"]
}

// Its value is 0, 1 or other.
data When { value: Bool?, is_named: Bool }

fn When.value_text(self) -> Text {
  @value.map(is_one => if is_one { "1" } else { "0" }) else "other"
}

test "a variant has the first name that any when gives its value" (whens: List<When>) {
  blocks = List.filled_by(whens.size, i => {
    "\nID: 8\nwhen T = {whens[i].value_text()}{if whens[i].is_named { ": N{i}" } else { "" }}\n"
  })

  for variant in analysis.analyze("T: 8\n{blocks.join("")}").variants {
    for pick in variant.picks {
      first = whens.find_where(when => when.is_named and when.value_text() == pick.value_text())
      expect variant.names.of(pick) == (first.map(i => "N{i}") else "")
    }
  }
}
