// What the page shows when its margin counts octets.
import test_tabs { BrowserTab, becomes_true, css, open_blank_tab }
import ./steps { description, margin, open_with }

with test_tabs

const header = "Version: 3\npad 5\nType: 8\nLength: 16\nCell: 36\nFlag: 4\nCRC: 20"
const long_key = "Type: 8\nKey: 100 bytes\nCRC: 16"

fn open_in_octets(text: Str) -> BrowserTab {
  tab = open_with(text)
  tab.type("Margin", "Octets")
  tab
}

fn export(tab: BrowserTab, choice: Str) -> Text {
  tab.click("More ways to export")
  tab.click(choice)
  tab.copied() else panic("nothing was copied")
}

fn typed_margin(tab: BrowserTab) -> List<Text> {
  tab.click("Copy text")
  grid = (tab.copied() else "").split_text("\n\n").list()[1].lines()
  width = grid.first_where(line => line.has('-'))?.find('+') else panic("a grid has a top")
  grid.map(line => Text(line.first_bytes(width).trim())).filter(words => words != "")
}

fn svg_margin(tab: BrowserTab) -> List<Text> {
  export(tab, "Copy SVG markup")
    .lines()
    .filter(line => line.contains(`font-size="11"`))
    .map(line => Text((line.cut('>').1 else "").cut('<').0))
}

// A drawing has a colon for the rows that it leaves out, and the text has nothing.
fn expect_margin(tab: BrowserTab, expected: [Text]) {
  expect margin(tab) == expected and svg_margin(tab) == expected
  expect typed_margin(tab) == expected.filter(words => words != ":")
}

test "the margin tells in which octet each row starts" {
  tab = open_in_octets(header)
  expect_margin(tab, ["Octet", "1", "5", "9"])
  tab.type("Bit numbering", "LSB 0")
  expect_margin(tab, ["Octet", "1", "5", "9"])
  tab.type("Bits in a row", "8 bits")
  expect_margin(tab, "Octet 1 2 3 4 5 6 7 8 9 10 11 12".words().list().map(word => Text(word)))
  tab.type("Bits in a row", "64 bits")
  expect_margin(tab, ["Octet", "1", "9"])

  tab.type("Bits in a row", "32 bits")
  tab.type("Margin", "Bits")
  expect_margin(tab, ["0", "32", "64"])
}

test "the margin skips the middle of a long field" {
  tab = open_with(long_key)
  expect_margin(tab, ["0", "32", ":", "768", "800"])
  tab.type("Margin", "Octets")
  expect_margin(tab, ["Octet", "1", "5", ":", "97", "101"])
}

test "Octets is kept after a reload, and when an example is opened" {
  tab = open_in_octets("")
  tab.reload()
  expect tab.value("Margin") == "octets"
  tab.click("New")
  tab.click("NR MAC subPDU")
  expect margin(tab) == ["Octet", "1", "2", "3"]
}

test "a draft from before there was a Margin opens as it was, with Bits" {
  tab = open_blank_tab()
  tab.store(
    :local,
    "draft",
    `{"text":"Cell: 32","format":{"row_bits":16,"numbering":"lsb_first","has_color":false}}`,
  )
  tab.visit("/")
  expect [description, "Bits in a row", "Bit numbering", "Margin"].map(name => tab.value(name))
    == ["Cell: 32", "16", "lsb_first", "bits"]
  expect not tab.is_checked("Color") and margin(tab) == ["0", "16"]
}

test "Row, Ruler, Margin and Color can all be seen and used on a phone" {
  tab = open_with("Cell: 16")
  tab.resize(390, 800)
  expect becomes_true(1s, () => tab.count(css(".stacked")) == 1)
  bar = tab.bounding_box(css(".toolbar"))
  controls = tab.bounding_boxes(css(".format label"))
  expect controls.size == 4
  for control in controls {
    expect 0.0 <= control.x and control.x + control.width <= 390.0
    expect bar.y <= control.y and control.y + control.height <= bar.y + bar.height
  }

  tab.type("Bits in a row", "8 bits")
  tab.type("Bit numbering", "LSB 0")
  tab.type("Margin", "Octets")
  tab.click("Color")
  expect margin(tab) == ["Octet", "1", "2"] and tab.texts(css(".font-ruler"))[0] == "7"
  expect tab.attribute(css(".box path"), "fill") == "#ffffff"
}
