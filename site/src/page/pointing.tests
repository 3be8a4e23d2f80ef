import test_tabs { BrowserTab, css }
import ../language/sketches { Indent }
import ./steps { box, description, labels, open_with }

with test_tabs

fn readout(tab: BrowserTab) -> List<Text> { tab.texts(css(".readout :is(h2, .note, dd)")) }

test "pointing at a box gives its offset and its mask" {
  tab = open_with("Head: 35\nGain: 6 # In dB\nTail: 7")
  tab.hover(box("Gain"))
  expect readout(tab)
    == ["Gain", "Line 2 · In dB", "35 byte 4, bit 3", "6 bits", "0x1F800000 word at 32, shift 23"]
  expect tab.count(css(".mask .set")) == 6
  expect tab.attribute(css(".mask :not(.set) + .set"), "x") == "3"

  tab.type("Bits in a row", "16 bits")
  tab.type("Bit numbering", "LSB 0")
  tab.hover(box("Gain"))
  expect readout(tab)[2..] == ["35 byte 4, bit 4", "6 bits", "0x1F80 word at 32, shift 7"]

  tab.hover(css("h1"))
  expect tab.texts(css(".readout h2")) != ["Gain"]
}

test "a field over several rows has a mask for each" {
  tab = open_with("Head: 28\nKey: 74")
  tab.hover(box("Key"))
  expect readout(tab)[4..]
    == ["0x0000000F word at 0", "0xFFFFFFFF 2 words from 32", "0xFC000000 word at 96, shift 26"]
}

test "after a varying length, the offset and the mask's word are given from its end" {
  tab = open_with("Size: 32\nName: Size bytes\npad 36\nCRC: 8")
  tab.hover(box("CRC"))
  expect readout(tab)[2..]
    == ["A+36 A = 32 + 8 * Size, the end of Name", "8 bits", "0x0FF00000 word at A+32, shift 20"]
  tab.hover(box("Name"))
  expect readout(tab)[2..] == ["32 byte 4, bit 0", "Size bytes", "None, since its length varies"]
}

test "each entry of a group has its own offset, and they share a line" {
  tab = open_with("repeat Port * 3\n  Gain: 8\nN: 8\nrepeat Cell * N\n  ID: 8")
  tab.click(box("Port[2].Gain"))
  expect readout(tab)[..3] == ["Port[2].Gain", "Line 2", "16 byte 2, bit 0"]
  expect tab.count(css(".glow")) == 3 and tab.count(css(".ring")) == 1
  tab.hover(box("Cell"))
  expect readout(tab)[..4] == ["Cell", "Line 4", "32 byte 4, bit 0", "N entries"]
}

test "pointing at the key is pointing at the box" {
  tab = open_with("Urgent: 1\nCell: 31")
  tab.hover(css(".font-key"))
  expect readout(tab)[0] == "Urgent"
}

test "pointing marks the line and brings it into view, but leaves the caret alone" {
  tab = open_with("First: 16\n{"\n".repeat(98)}Last: 16")
  tab.hover(box("First"))
  top = tab.bounding_box(css("textarea")).y
  expect tab.bounding_box(css("#current-line")).y == top + 8.0 and top > 0.0

  tab.hover(box("Last"))
  (band, field) = (tab.bounding_box(css("#current-line")), tab.bounding_box(css("textarea")))
  expect band.y + band.height + 8.0 == field.y + field.height and band.y < 780.0

  tab.press("0")
  expect tab.value(description).ends_with("Last: 160")
}

test "clicking a box selects its line, even after text that isn't ASCII" {
  tab = open_with("Größe 📡: 16\n  Cell: 16\nCRC: 8")
  tab.click(box("Cell"))
  tab.press("x")
  expect tab.value(description) == "Größe 📡: 16\n  x\nCRC: 8"
}

test "clicking a box selects just what's on its line, however the text is spaced" {
  set_time_limit(120s)
  start = each("", "\u{feff}")
  tab = open_with("")
  for indent in Indent.all {
    above = "{start}repeat Port * 1\n{indent.text}"
    tab.type(description, "{above}Cell: 16\nCRC: 8")
    tab.click(box("Port[0].Cell"))
    tab.press("x")
    expect tab.value(description) == "{above}x\nCRC: 8"
  }
}

test "a tap shows the readout without bringing up the keyboard" {
  tab = open_with("Cell: 16\nCRC: 16")
  tab.focus("Color")
  tab.tap(box("Cell"))
  expect readout(tab)[0] == "Cell" and not tab.is_focused(description)
}

test "the caret chooses its line's box, and a variant that has it" {
  tab = open_with("T: 8\nwhen T = 1\n  Cell: 8\nwhen T = 2\n  Cause: 8")
  expect readout(tab)[0] == "Cause"
  tab.press("up")
  tab.press("up")
  expect labels(tab) == ["T = 1", "Cell"] and readout(tab)[0] == "Cell"
}

test "the arrow keys go from box to box, and Enter goes to the line" {
  tab = open_with("Cell: 8\nalign 8\nCRC: 8")
  tab.press_in("Bit diagram", "left")
  expect readout(tab)[0] == "Cell"
  tab.press("left")
  tab.press("right")
  expect readout(tab)[0] == "CRC"
  tab.press("enter")
  expect tab.is_focused(description)
}

test "the figure scrolls to the box that the caret is on" {
  tab = open_with("repeat Word * 40\n  Sample: 32\nCRC: 8")
  expect tab.bounding_box(box("CRC")).y < tab.bounding_box(css(".readout")).y
  tab.press("up")
  expect tab.bounding_box(box("Word[0].Sample")).y > 100.0
}
