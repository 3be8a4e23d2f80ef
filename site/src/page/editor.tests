import test_tabs { css }
import ./steps { labels, open_with }

with test_tabs

test "a line is in the block that it lines up with in the editor" {
  tab = open_with("T: 8\nwhen T = 1\n    repeat G * 2\n        A: 8\n  \tB: 8\n    C: 4")
  left_of = ["B", "C"].map(name => tab.bounding_box(css(".code-field span", text: name)).x)
  expect (left_of[0] - left_of[1]).abs() < 1.0
  expect labels(tab) == ["T = 1", "A[0]", "A[1]", "B", "C"]
}
