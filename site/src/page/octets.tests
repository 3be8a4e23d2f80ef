// What the page shows when its margin counts octets.
import test_tabs { BrowserTab, css }
import ../figure/typed { margin_in }
import ./steps {
  box, copied, copied_markdown, copied_text, description, export, key, margin, open_with, warnings,
}

with test_tabs

const header = "Version: 3\npad 5\nType: 8\nLength: 16\nCell: 36\nFlag: 4\nCRC: 20"
const long_key = "Type: 8\nKey: 100 bytes\nCRC: 16"

fn open_in_octets(text: Str) -> BrowserTab {
  tab = open_with(text)
  tab.type("Margin", "Octets")
  tab
}

fn svg_margin(tab: BrowserTab) -> List<Text> {
  export(tab, "Copy SVG markup")
  copied(tab)
    .lines()
    .filter(line => line.contains(`font-size="11"`))
    .map(line => Text((line.cut('>').1 else "").cut('<').0))
}

// A drawing has a colon for the rows that it leaves out, and the text has nothing.
fn expect_margin(tab: BrowserTab, expected: [Text]) {
  expect margin(tab) == expected and svg_margin(tab) == expected
  expect margin_in(copied_text(tab)) == expected.filter(words => words != ":")
}

test "the margin tells in which octet each row starts" {
  tab = open_in_octets(header)
  expect_margin(tab, ["Octet", "1", "5", "9"])
  tab.type("Bit numbering", "LSB 0")
  expect_margin(tab, ["Octet", "1", "5", "9"])
  tab.type("Bits in a row", "8 bits")
  expect_margin(tab, "Octet 1 2 3 4 5 6 7 8 9 10 11 12".words().list().map(word => Text(word)))
  tab.type("Bits in a row", "64 bits")
  expect_margin(tab, ["Octet", "1", "9"])

  tab.type("Bits in a row", "32 bits")
  tab.type("Margin", "Bits")
  expect_margin(tab, ["0", "32", "64"])
}

test "the margin skips the middle of a long field" {
  tab = open_with(long_key)
  expect_margin(tab, ["0", "32", ":", "768", "800"])
  tab.type("Margin", "Octets")
  expect_margin(tab, ["Octet", "1", "5", ":", "97", "101"])
}

// The cells under a heading, which have to be the same on the page and in the Markdown.
fn column(tab: BrowserTab, heading: Str) -> List<Text> {
  tab.click("Fields")
  index = tab.texts(css("thead th")).find(heading) else panic("there's no {heading} column")
  shown = tab.texts(css("tbody tr :is(td, th):nth-child({index + 1})"))
  tab.click("Drawing")

  lines = copied_markdown(tab).lines().filter(line => line.starts_with("|"))
  expect lines.map(line => Text(line.split('|').list()[index + 1].trim()))
    == [Text(heading), "---"] + shown
  shown
}

test "the table and its Markdown have each field's octets after its offset" {
  tab = open_in_octets(header)
  for numbering in ["MSB 0", "LSB 0"] {
    tab.type("Bit numbering", numbering)
    expect column(tab, "Octets") == ["1", "1", "2", "3-4", "5-9", "9", "10-12"]
    expect column(tab, "Offset") == ["0", "3", "8", "16", "32", "68", "72"]
  }

  tab.click("Fields")
  expect tab.texts(css("thead th")) == ["Field", "Offset", "Octets", "Width", "Mask", "Note"]
  tab.type("Margin", "Bits")
  expect tab.texts(css("thead th")) == ["Field", "Offset", "Width", "Mask", "Note"]
  expect not copied_markdown(tab).contains("Octet")
}

test "a long field has all its octets, and each entry of a group has its own" {
  tab = open_in_octets(long_key)
  expect column(tab, "Octets") == ["1", "2-101", "102-103"]
  tab.type(description, "Flags: 8\nrepeat Beam * 3\n  Gain: 12")
  expect column(tab, "Octets") == ["1", "2-3", "3-4", "5-6"]
}

test "each variant has its own octets" {
  tab = open_in_octets(
    "Type: 8\nwhen Type = 1: Setup\n  Cell: 32\nwhen Type = 2: Release\n  Cause: 4\nCRC: 8"
  )
  tab.click("Setup (Type = 1)")
  expect column(tab, "Octets") == ["1", "2-5", "6"]
  tab.click("Release (Type = 2)")
  expect column(tab, "Octets") == ["1", "2", "2-3"]
}

test "pins still count bits from 0" {
  tab = open_in_octets("Type: 8\nLength: 16")
  tab.click(box("Length"))
  tab.click("Pin at 8")
  expect tab.value(description) == "Type: 8\nLength: 16 @ 8"
  expect tab.texts(css(".problems")) == ["Every pin holds."]

  tab.type(description, "Type: 8\nFlags: 8\nLength: 16 @ 8")
  expect column(tab, "Octets") == ["1", "2", "3-4"]
  for choice in ["Octets", "Bits"] {
    tab.type("Margin", choice)
    expect tab.texts(css(".problems .message"))
      == ["Length is pinned at bit 8, but would start at bit 16, 8 bits later."]
    expect warnings(tab) == ["Length is pinned at 8, but starts at 16"]
  }
}

const beams = "N: 8\nrepeat Beam * N\n  Gain: 16\nCell: 40"

test "after a length that varies, octets are worked out from the key's letters" {
  tab = open_in_octets(beams)
  expect_margin(tab, ["Octet", "1", "A/8+1", ":", "B/8+1", "B/8+5"])
  expect column(tab, "Octets") == ["1", "2 to B/8", "A/8+1 to A/8+2", "B/8+1 to B/8+5"]
  expect column(tab, "Offset") == ["0", "8", "A", "B"]
  expect key(tab)
    == ["= 8 + 16 * i, the start of Beam[i]", "= 8 + 16 * N, the end of the Beam entries"]
}

fn under_offset(tab: BrowserTab, name: Str) -> List<Text> {
  tab.hover(box(name))
  tab.texts(css(".readout .offset small"))
}

test "the readout gives octets in place of a byte and a bit" {
  tab = open_with(header)
  expect under_offset(tab, "Flag") == ["byte 8, bit 4"]
  tab.type("Margin", "Octets")
  for numbering in ["MSB 0", "LSB 0"] {
    tab.type("Bit numbering", numbering)
    expect under_offset(tab, "Flag") == ["octet 9"] and under_offset(tab, "Cell") == ["octets 5-9"]
    expect tab.texts(css(".readout .offset b, .readout .mask small"))
      == ["32", "word at 32", "word at 64, shift 28"]
  }
}

test "the readout has a whole group's octets, and still says what a letter is" {
  tab = open_in_octets(beams)
  expect under_offset(tab, "Beam") == ["octets 2 to B/8"]
  expect under_offset(tab, "Cell")
    == ["octets B/8+1 to B/8+5", "B = 8 + 16 * N, the end of the Beam entries"]
}

test "padding that came to nothing has no octets" {
  tab = open_in_octets("Type: 12\nalign 4")
  tab.press_in(description, "ctrl+end")
  expect tab.texts(css(".readout .offset :is(b, small)")) == ["12", "no octets"]
}

test "the readout has room for octets, a letter and a least value" {
  tab = open_in_octets("Size: 8\nName: Size bytes\nBody: Size - 2 bytes")
  expect under_offset(tab, "Body") == ["octets A/8+1 to B/8", "A = 8 + 8 * Size, the end of Name"]
  (panel, least) = (tab.bounding_box(css(".readout")), tab.bounding_box(css(".bounds small")))
  expect least.y + least.height <= panel.y + panel.height
}

test "if a letter may fall inside an octet, every form of the figure says how to round" {
  remark = "In an octet's number, a letter counts bits and / rounds down."
  tab = open_in_octets("N: 8\nFlags: N bits\nCRC: 8")
  expect column(tab, "Octets") == ["1", "2 to (A+7)/8", "A/8+1 to (A+7)/8+1"]
  expect key(tab) == ["= 8 + N, the end of Flags", remark]
  expect copied_markdown(tab).ends_with("\n\n{remark}\n")
  expect copied_text(tab).ends_with("\n* {remark}\n")
  tab.click("Fields")
  expect tab.texts(css(".remark")) == [remark]

  tab.type("Margin", "Bits")
  expect tab.count(css(".remark")) == 0
}

test "a group that's drawn as one entry has its own place in each entry of one that's written out" {
  tab = open_in_octets("repeat Cell * 2\n  N: 8\n  repeat Beam * N\n    Gain: 16\nCRC: 8")
  columns = ["Field", "Offset", "Octets", "Width"].map(heading => column(tab, heading))
  expect columns.map(cells => cells[1]) == ["Cell[0].Beam", "8", "2 to B/8", "N[0] entries"]
  expect columns.map(cells => cells[4]) == ["Cell[1].Beam", "B+8", "B/8+2 to D/8", "N[1] entries"]
  expect key(tab).last() == "= B+8 + 16 * N[1], the end of the Cell[1].Beam entries"
  expect tab.texts(css(".font-key_marker")).last() == "D"

  expect under_offset(tab, "Cell[1].Beam")[0] == "octets B/8+2 to D/8"
  expect tab.texts(css(".readout :is(.offset, .width) b")) == ["B+8", "N[1] entries"]
}
