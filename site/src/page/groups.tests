// What the page says of a group, of the pins in it and of what follows it.
import test_tabs { BrowserTab, css }
import ./steps {
  box, copied_markdown, copied_text, description, heading, key, open_with, problems, warnings,
}

with test_tabs

const ports = """
  Opcode: 8
  Flags: 8
  repeat Port * 4
    Mode: 1
    when Mode = 0: FDD
      Band: 7
      Duplex gap: 8
    when Mode = 1: TDD
      Band: 7
      Pattern: 4
      pad 4
  CRC: 16 @ 80
  """

const modes = ["FDD (Mode = 0)", "TDD (Mode = 1)"]

fn offset_of(tab: BrowserTab, name: Str) -> Text {
  tab.hover(box(name))
  tab.texts(css(".readout .offset b"))[0]
}

test "a group that is as long in every mode is followed by fixed offsets" {
  tab = open_with(ports)
  expect tab.texts(css(".problems")) == ["Every pin holds in all 2 variants."]
  for mode in modes {
    tab.click(mode)
    expect heading(tab) == "{mode}: 96 bits (12 bytes)" and warnings(tab).is_empty()
    tab.hover(box("CRC"))
    expect tab.texts(css(".readout dd"))
      == ["80 byte 10, bit 0", "16 bits", "0x0000FFFF word at 64"]
  }
}

test "every form of the figure says that each entry has its own mode" {
  remark = "Each Port entry has its own Mode. All are shown with Mode = 1, but they may differ."
  tab = open_with(ports)
  tab.click(modes[1])
  expect key(tab) == [
    "Mode[0] = 1: 1 bit at 16",
    "Mode[1] = 1: 1 bit at 32",
    "Mode[2] = 1: 1 bit at 48",
    "Mode[3] = 1: 1 bit at 64",
    remark,
  ]

  expect copied_text(tab).replace("\n  ", " ").ends_with("\n* {remark}\n")

  tab.click("Fields")
  expect tab.texts(css(".remark")) == [remark]
  expect copied_markdown(tab).ends_with("|\n\n{remark}\n")
}

test "alignment can even out a group's entries, and pad to works after it" {
  tab = open_with(ports.replace("pad 4", "align 16") + "\npad to 128")
  expect problems(tab).is_empty()
  for mode in modes {
    tab.click(mode)
    expect heading(tab) == "{mode}: 128 bits (16 bytes)"
    tab.click("Fields")
    expect tab.texts(css("tbody tr")).last() == "Padding 96 32 bits 0xFFFFFFFF at 96"
    tab.click("Drawing")
  }
}

test "a pin after such a group says how far it has moved" {
  tab = open_with(ports.replace("Flags: 8", "Flags: 16"))
  expect problems(tab) == [
    "Line 12 CRC is pinned at bit 80, but would start at bit 88, 8 bits later. Move the pin to 88",
  ]
  for mode in modes {
    tab.click(mode)
    expect warnings(tab) == ["CRC is pinned at 80, but starts at 88"]
  }
}

test "a group whose entries can differ in length varies in every variant" {
  tab = open_with(ports.replace("    pad 4\n", ""))
  expect problems(tab) == [
    "Line 11 CRC is pinned at bit 80, but has no fixed offset, since the length of Port varies.",
  ]
  for mode in modes {
    tab.click(mode)
    expect heading(tab) == "{mode}: Variable length, ending at B+16"
    expect offset_of(tab, "CRC") == "B"
    expect warnings(tab) == ["CRC is pinned at 80, but starts at B"]
  }
}

test "a group that is as long in every mode adds no letter to those before it" {
  tab = open_with(
    ports.replace("Opcode: 8\nFlags: 8", "Size: 8\nName: Size bytes").replace(" @ 80", "")
  )
  for mode in modes {
    tab.click(mode)
    tab.hover(box("CRC"))
    expect tab.texts(css(".readout .offset dd")) == ["A+64 A = 8 + 8 * Size, the end of Name"]
  }
}

const neighbors = """
  Type: 8
  Count: 8
  repeat Neighbor * Count
    PCI: 10 @ 16
    Offset: 6
  CRC: 16
  """

// How many corners, fills and walls of the drawing are red.
fn red_marks(tab: BrowserTab) -> Int {
  tab.count(css(".diagram path:is([fill='#c02a1d'], [fill='#fde0dd'], [stroke='#c02a1d'])"))
}

test "a pin holds in a counted group, whose drawn entry keeps its letters" {
  tab = open_with(neighbors)
  expect tab.texts(css(".problems")) == ["Every pin holds."]
  expect warnings(tab).is_empty() and red_marks(tab) == 0
  expect offset_of(tab, "Neighbor[i].PCI") == "A" and offset_of(tab, "CRC") == "B"
}

test "a pin in a counted group says where the first entry has its field, and can be moved there" {
  tab = open_with(neighbors.replace("Count: 8", "Count: 12"))
  expect problems(tab) == [
    "Line 4 Neighbor[0].PCI is pinned at bit 16, but would start at bit 20, 4 bits later. "
      + "Move the pin to 20",
  ]
  expect warnings(tab) == ["Neighbor[0].PCI is pinned at 16, but starts at 20"]
  expect red_marks(tab) == 3

  tab.click("Move the pin to 20")
  expect tab.texts(css(".problems")) == ["Every pin holds."]
}

test "a pin in a counted group is flagged if a length before it varies in the first entry" {
  pinned = neighbors.replace("Offset: 6", "Offset: 6 @ 26")
  tab = open_with(pinned)
  expect tab.texts(css(".problems")) == ["Every pin holds."]

  tab.type(description, pinned.replace("  Offset", "  Name: any bytes\n  Offset"))
  expect problems(tab) == [
    "Line 6 Neighbor[0].Offset is pinned at bit 26, but has no fixed offset, "
      + "since the length of Neighbor[0].Name varies.",
  ]
  expect warnings(tab) == ["Neighbor[i].Offset is pinned at 26, but starts at B"]
  expect red_marks(tab) == 3
}
