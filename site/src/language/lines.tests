test "blank lines and comments are skipped, and odd spaces are tidied" {
  expect lines_of("# Heading\n\n\tCell\u{a0} ID:\t28  # From the plan \r\n")
    == [Line { number: 3, indent: 4, code: "Cell ID: 28", note: "From the plan" }]
}

test "no control character or change of direction gets into a figure" {
  odd = each("\u{1}", "\u{7f}", "\u{9b}", "\u{202e}")
  expect lines_of("Cell{odd}ID: 28").map(line => line.code) == ["Cell ID: 28"]
}
