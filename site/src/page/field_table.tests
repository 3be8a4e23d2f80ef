import test_tabs { css }
import ./steps { control_text, copied_markdown, description, open_with }

with test_tabs

const message = """
  N: 28 # a|b
  Cell: 12
  align 8
  repeat Beam * N
    ID: 4
  CRC: 8
  """

test "the table lists each field, and pressing one goes to its line" {
  tab = open_with(message)
  tab.click("Fields")
  expect tab.texts(css("tbody tr")) == [
    "N 0 28 bits 0xFFFFFFF0 at 0 a|b",
    "Cell 28 12 bits 0x0000000F at 0 0xFF000000 at 32",
    "Beam 40 N entries",
    "Beam[i].ID A 4 bits 0xF0000000 at A",
    "CRC B 8 bits 0xFF000000 at B",
  ]
  expect tab.texts(css(".anchor"))[1] == "B = 40 + 4 * N, the end of the Beam entries"

  tab.click("Beam[i].ID")
  expect tab.texts(css(".readout .note")) == ["Line 5"] and tab.is_focused(description)
}

test "the table is copied as Markdown" {
  tab = open_with("N: 28 # a|b\nKey: 68\nName: N bytes\nCRC: 8")
  expect copied_markdown(tab) == """
    Variable length, ending at A+8

    | Field | Offset | Width | Mask | Note |
    |---|---|---|---|---|
    | N | 0 | 28 bits | 0xFFFFFFF0 at 0 | a\\|b |
    | Key | 28 | 68 bits | 0x0000000F at 0, 2 words from 32 |  |
    | Name | 96 | N bytes |  |  |
    | CRC | A | 8 bits | 0xFF000000 at A |  |

    - A = 96 + 8 * N, the end of Name

    """
}

test "the Markdown says which message and which variant its offsets are for" {
  tab = open_with(control_text)
  for (variant, length, last_row) in [
    ("Setup (Type = 1)", "40 bits (5 bytes)", "| CRC | 24 |"),
    ("Release (Type = 2)", "32 bits (4 bytes)", "| CRC | 16 |"),
  ] {
    tab.click(variant)
    markdown = copied_markdown(tab)
    expect markdown.starts_with("Cell Control\n\n{variant}: {length}\n\n| Field |")
    expect markdown.contains(last_row)
  }
}

test "a moved pin is flagged under the table, and goes along with it" {
  tab = open_with("ID: 4\nCRC: 8 @ 8")
  expect copied_markdown(tab).ends_with("|\n\n! CRC is pinned at 8, but starts at 4\n")

  tab.click("Fields")
  expect tab.texts(css(".sheet .danger")) == ["CRC is pinned at 8, but starts at 4"]
}
