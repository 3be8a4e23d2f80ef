import test_tabs { css }
import ./steps { description, labels, open_with, warnings }

with test_tabs

const two_fields = """
  Type: 8
  Flag: 8
  when Type = 1: Setup
    Cell: 16
  when Type = 2: Release
    Cause: 8
  when Flag = 1
    CRC: 8
  """

test "each type field has its buttons, and changing one leaves the other" {
  tab = open_with(two_fields)
  tab.click("Setup (Type = 1)")
  expect labels(tab) == ["Type = 1", "Flag = 1", "Cell", "CRC"]
  tab.click("Flag = other")
  tab.click("Release (Type = 2)")
  expect labels(tab) == ["Type = 2", "Flag = other", "Cause"]
  expect tab.texts(css(".picker [aria-pressed=true]")) == ["2 Release", "other"]
  expect tab.texts(css(".font-subtitle")) == ["Release (Type = 2), Flag = other: 24 bits (3 bytes)"]
}

test "a type field inside a variant has buttons only there" {
  tab = open_with("T: 8\nwhen T = 1\nwhen T = 2\n  U: 8\n  when U = 5\n  when U = 6")
  tab.click("T = 1")
  expect tab.count(css(".picker")) == 1
  tab.click("T = 2")
  tab.click("U = 6")
  expect labels(tab) == ["T = 2", "U = 6"]
}

test "a pin that moves in a variant that isn't shown is flagged, and leads there" {
  text = "Type: 8\nwhen Type = 1\n  ID: 8\nwhen Type = 2: Long\n  ID: 8\nCRC: 8 @ 16"
  tab = open_with(text)
  expect tab.texts(css(".problems")) == ["Every pin holds in all 2 variants."]

  tab.type(description, text.replace("Long\n  ID: 8", "Long\n  ID: 12"))
  tab.click("Type = 1")
  expect tab.texts(css(".problems .message")) == [
    "CRC is pinned at bit 16, but would start at bit 20, 4 bits later. That's in Long (Type = 2).",
  ]
  expect tab.texts(css(".picker button:has(.flag)")) == ["2 Long"]
  expect tab.count(css(".font-warning")) == 0

  tab.click("Line 6")
  expect warnings(tab) == ["CRC is pinned at 16, but starts at 20"]
}
