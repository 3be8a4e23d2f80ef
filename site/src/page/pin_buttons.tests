import test_tabs { BrowserTab, css }
import ./steps { box, control_text, description, labels, open_with, warnings }

with test_tabs

test "a field is pinned where it is, flagged when an edit moves it, and unpinned" {
  tab = open_with("Type: 8\nCRC: 16     # Last")
  tab.click(box("CRC"))
  tab.click("Pin at 8")
  expect tab.value(description) == "Type: 8\nCRC: 16 @ 8 # Last"
  expect tab.texts(css(".problems")) == ["Every pin holds."]

  tab.type(description, "Type: 12\nCRC: 16 @ 8")
  expect tab.texts(css(".problems .message"))
    == ["CRC is pinned at bit 8, but would start at bit 12, 4 bits later."]
  expect tab.count(css(".frame path[stroke='#c02a1d']")) == 1

  tab.click("Unpin from 8")
  expect tab.value(description) == "Type: 12\nCRC: 16"
  expect tab.count(css(".frame path[stroke='#c02a1d']")) == 0
}

test "padding puts a field back at its pin, and Undo takes that back" {
  tab = open_with("T: 8\nwhen T = 1\n  ID: 4\n  CRC: 8 @ 24")
  tab.click("Pad to 24")
  expect tab.value(description) == "T: 8\nwhen T = 1\n  ID: 4\n  pad to 24\n  CRC: 8 @ 24"
  expect labels(tab) == ["T = 1", "ID", "pad", "CRC"] and tab.count(css(".problems li")) == 0

  tab.press("ctrl+z")
  expect tab.value(description) == "T: 8\nwhen T = 1\n  ID: 4\n  CRC: 8 @ 24"
  expect tab.count(css(".problems li")) == 1
}

test "a field that was pushed on can only have its pin moved" {
  tab = open_with("Type: 12\nCRC: 8 @ 8")
  expect tab.texts(css(".fixes button")) == ["Move the pin to 12"]
  tab.click("Move the pin to 12")
  expect tab.value(description) == "Type: 12\nCRC: 8 @ 12"
}

test "only what has a fixed offset of its own can be pinned" {
  tab = open_with("repeat Port * 2\n  Gain: 8\npad 16\nName: any bytes\nCRC: 8")
  for (name, buttons) in [
    ("Port[0].Gain", 1), ("Port[1].Gain", 0), ("Padding", 0), ("Name", 1), ("CRC", 0),
  ] {
    tab.click(box(name))
    expect (name, tab.count(css(".readout button"))) == (name, buttons)
  }
}

test "padding stays in its field's block, when that's indented with no-break spaces" {
  tab = open_with("T: 8\nwhen T = 1\n\u{a0}ID: 4\n\u{a0}CRC: 8 @ 24")
  tab.click("Pad to 24")
  expect tab.value(description)
    == "T: 8\nwhen T = 1\n\u{a0}ID: 4\n\u{a0}pad to 24\n\u{a0}CRC: 8 @ 24"
}

test "a field is pinned on its own line, when the text begins with a byte order mark" {
  tab = open_with("\u{feff}Type: 8\nCRC: 16\nEnd: 8")
  tab.click(box("CRC"))
  expect tab.texts(css(".readout h2")) == ["CRC"]
  tab.click("Pin at 8")
  expect tab.value(description) == "\u{feff}Type: 8\nCRC: 16 @ 8\nEnd: 8"
}

test "a field can be pinned however far in it is, and is only padded as far as the text allows" {
  tab = open_with("Samples: 131072 bytes\nEnd: 8\nCRC: 8")
  tab.click("Pin at 1048584")
  expect tab.texts(css(".problems")) == ["Every pin holds."]

  tab.type(description, "Samples: 131072 bytes\nCRC: 8 @ 1048584")
  expect tab.texts(css(".fixes button")) == ["Move the pin to 1048576"]
}

fn buttons_for(tab: BrowserTab, name: Str) -> List<Text> {
  tab.click(box(name))
  expect tab.texts(css(".readout h2")) == [name]
  tab.texts(css(".readout button"))
}

test "a list's field is pinned where the first entry has it, and keeps its letter" {
  list = "Type: 8\nCount: 8\nrepeat Neighbor * Count\n  PCI: 10\n  Offset: 6"
  tab = open_with(list)
  expect buttons_for(tab, "Neighbor[i].PCI") == ["Pin the first at 16"]
  expect buttons_for(tab, "Neighbor[i].Offset") == ["Pin the first at 26"]

  tab.click("Pin the first at 26")
  expect tab.value(description) == "{list} @ 26"
  expect tab.texts(css(".problems")) == ["Every pin holds."]
  expect tab.texts(css(".readout .offset b")) == ["A+10"]

  tab.click("Unpin from 26")
  expect tab.value(description) == list
}

test "a list in a list is pinned in the first entry of both, and what follows it can't be" {
  tab = open_with(
    "N: 8\nrepeat Cell * N\n  M: 8\n  repeat Beam * M\n    Gain: 4\n    Tilt: 4\n  Power: 8"
  )
  expect buttons_for(tab, "Cell[i].M") == ["Pin the first at 8"]
  expect buttons_for(tab, "Cell[i].Beam[j].Gain") == ["Pin the first at 16"]
  expect buttons_for(tab, "Cell[i].Beam[j].Tilt") == ["Pin the first at 20"]
  expect buttons_for(tab, "Cell[i].Power").is_empty()
}

test "the first entry is that of the variant that's shown, and only its box has the button" {
  tab = open_with(
    "T: 8\nwhen T = 1\n  ID: 12\nrepeat Cell * any\n  align 8\n  repeat Port * 2\n    Gain: 3"
  )
  for (variant, offset) in [("T = 1", 24), ("T = other", 8)] {
    tab.click(variant)
    expect buttons_for(tab, "Cell[i].Port[0].Gain") == ["Pin the first at {offset}"]
    expect buttons_for(tab, "Cell[i].Port[1].Gain").is_empty()
  }
}

test "moving a pin for another variant shows that variant" {
  tab = open_with("{control_text} @ 24")
  tab.click("Setup (Type = 1)")
  tab.click("Move the pin to 16")
  expect tab.value(description) == "{control_text} @ 16"
  expect warnings(tab).is_empty()
  expect tab.texts(css(".font-subtitle")) == ["Release (Type = 2): 32 bits (4 bytes)"]
}

// A field that's added to T's block is at one offset in two variants, and isn't in T = other.
const four_variants = """
  T: 8
  when T = 1
    U: 8
    when U = 1
      ID: 8
    when U = 2
      ID: 16
    when U = 3
      Cell: 16

  """

test "whichever button writes a pin, it holds in the variant that's then shown" {
  set_time_limit(120s)
  text = four_variants + each("  CRC: 8", "  repeat G * any\n    CRC: 8") + each("", " @ 99")
  buttons = css(".readout button, .fixes button")
  tab = open_with(text)
  var presses = 0
  for (choice, own) in [("U = 1", "24"), ("U = 2", "32"), ("U = 3", "32"), ("T = other", "")] {
    tab.click(choice)
    for button in tab.texts(buttons).filter(label => label.cut(' ').0 is "Pin" | "Move") {
      tab.click(choice)
      heading = tab.texts(css(".font-subtitle"))
      offset = button.cut_last(' ').1 else panic("a button ends with its offset")
      tab.click(button)
      expect tab.is_visible("Unpin from {offset}") and warnings(tab).is_empty()
      expect (tab.texts(css(".font-subtitle")) == heading) == (offset == own)
      tab.press("ctrl+z")
      presses += 1
    }
  }

  expect presses == if text.has('@') { 8 } else { 3 }
}
