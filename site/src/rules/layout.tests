import ./span { Span }

fn laid_out(spans: [Span]) -> Layout {
  var layout = Layout()
  for span in spans {
    layout.add(Part { line: 1, role: :field, name: "x", label: "x", span })
  }

  layout
}

fn starts_of(spans: [Span]) -> List<Text> {
  laid_out(spans).pieces.map(piece => piece.start.text())
}

fn last_extent(spans: [Span]) -> Extent? { laid_out(spans).pieces.last()?.extent }

test "parts follow one another, and alignment pads only as far as it has to" {
  expect starts_of([:exactly(3), :up_to(8), :exactly(24), :up_to(32), :exactly(1)])
    == ["0", "3", "8", "32", "32"]
}

test "what follows a variable length is measured from its end" {
  expect starts_of([:exactly(8), :multiple_of(8), :exactly(4), :multiple_of(1), :exactly(4)])
    == ["0", "8", "A", "A+4", "B"]
}

test "padding after whole bytes is known up to a byte, and is a range beyond that" {
  expect last_extent([:exactly(3), :multiple_of(8), :up_to(8)]) == some(:exact(5))
  expect last_extent([:exactly(3), :multiple_of(8), :up_to(32)]) == some(:between(5, 29))
  expect last_extent([:multiple_of(24), :up_to(32)]) == some(:between(0, 24))
  expect last_extent([:multiple_of(1), :up_to(32), :exactly(8), :up_to(32)]) == some(:exact(24))
}
