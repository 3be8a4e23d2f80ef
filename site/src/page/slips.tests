// Lines that look like the notation, but would give a wrong figure.
import test_tabs { css }
import ./steps { description, heading, labels, margin, open_with, problems }

with test_tabs

const how_to_write_a_width =
  "Write a width as a number of bits, or with its unit, as in “16”, “2 bytes” or “any bytes”."

const slips = [
  (
    "Version: 4, IHL: 4",
    "A name can't have a colon and a space. Give each field its own line, as in “Version: 4”.",
  ),
  (
    "when T = 1: Cell: 16",
    "A name can't have a colon and a space. Indent a variant's fields on the lines under its when.",
  ),
  ("align: 32", "Write align with no colon, as in “align 32”, or give this field another name."),
  ("repeat Beam: 4\n  Gain: 8", "Write a group with a * and no colon, as in “repeat Antenna * 4”."),
  (
    "when T = 1: Setup\nCell: 16",
    "Indent this variant's fields under it. If it has none, leave a blank line after it.",
  ),
  ("A: 2 Bytes", how_to_write_a_width),
  ("A: 8bits", how_to_write_a_width),
  ("A: u16", how_to_write_a_width),
  ("A: T", "Give a number of bits, or say what's counted, as in “T bytes”."),
]

test "a slip is a mistake that says what to write, and is drawn as a gap" {
  tab = open_with("")
  for (lines, problem) in slips {
    tab.type(description, "T: 8\n{lines}\nEnd: 8")
    expect problems(tab) == ["Line 2 {problem}"]
    expect labels(tab)[1] == "? {lines.cut('\n').0}" and margin(tab) == ["0", "A"]
  }
}

test "lines that are only near to a slip have no problem" {
  tab = open_with("Addr[15:8]: 8\nrepeat count: 8\nAlign: 1\npad: 7")
  expect problems(tab).is_empty() and heading(tab) == "24 bits (3 bytes)"
  expect tab.count(css(".box")) == 4

  tab.type(description, "T: 8\nwhen T = 1: Ping\nwhen T = 2: Pong\n\nCRC: 16")
  for variant in ["Ping (T = 1)", "Pong (T = 2)"] {
    tab.click(variant)
    expect problems(tab).is_empty() and heading(tab) == "{variant}: 24 bits (3 bytes)"
  }

  tab.type(description, "T: 8\nwhen T = 1\n  A: 8\nwhen T = other\nCRC: 16")
  for (variant, length) in [("T = 1", "32 bits (4 bytes)"), ("T = other", "24 bits (3 bytes)")] {
    tab.click(variant)
    expect problems(tab).is_empty() and heading(tab) == "{variant}: {length}"
  }
}
