import test_tabs { BrowserTab, becomes_true, css, open_tab }
import ./page/steps { box, description, labels, margin, open_with, set_width }

with test_tabs

test "the page opens on an example" {
  tab = open_tab("/")
  expect tab.texts(css(".font-title")) == ["Cell Control Message"]
  expect margin(tab) == ["0", "32", "64", "96", "128", ":", "A", "B"]
}

test "the drawing follows the text, and a label that doesn't fit goes into the key" {
  tab = open_with("Version: 4\nUrgent: 1\nalign 8\nCell: 36")
  expect labels(tab) == ["Version", "a", "pad", "Cell"]
  expect tab.texts(css(".font-key")) == ["Urgent: 1 bit at 4"]
  expect tab.texts(css(".font-subtitle")) == ["44 bits, not a whole number of bytes"]
}

test "the rows and the ruler can be changed" {
  tab = open_with("Urgent: 1\nCell: 23")
  tab.type("Bits in a row", "8 bits")
  tab.type("Bit numbering", "LSB 0")
  expect labels(tab) == ["Urgent", "Cell"] and margin(tab) == ["0", "8", "16"]
  expect tab.texts(css(".font-ruler")).join("") == "76543210"
}

test "color can be turned off" {
  tab = open_with("Cell: 8")
  expect tab.attribute(css(".box path"), "fill") == "#eef2f7"
  tab.click("Color")
  expect tab.attribute(css(".box path"), "fill") == "#ffffff"
}

test "the text and the format are kept, and a second tab follows them" {
  tab = open_with("Cell: 16")
  tab.type("Bits in a row", "8 bits")
  tab.reload()
  expect tab.value(description) == "Cell: 16" and margin(tab) == ["0", "8"]

  other = open_tab("/")
  other.type(description, "Beam: 8")
  expect tab.value(description) == "Beam: 8" and labels(tab) == ["Beam"]
}

test "the page goes on working when nothing can be saved" {
  tab = open_tab("/")
  tab.set_storage_full(true)
  tab.type(description, "Cell: 16")
  tab.type("Bits in a row", "8 bits")
  expect tab.value(description) == "Cell: 16" and margin(tab) == ["0", "8"]
  expect tab.is_visible("Your changes couldn't be saved on this device.")
}

test "with nothing to draw, the page says why" {
  tab = open_with("# To do")
  expect tab.is_visible("No fields yet")
  tab.type(description, "repeat Sample * 5000\n  I: 9")
  expect tab.is_visible("This message is too large to draw")
}

test "the page fits a phone, with the figure above the text" {
  tab = open_tab("/")
  set_width(tab, 390)
  expect not tab.overflows_horizontally(css("html"))
  expect tab.bounding_box(css(".readout")).y < tab.bounding_box(css(".editor")).y
}

test "the Color switch and its label show on a phone" {
  tab = open_tab("/")
  set_width(tab, 390)
  label = tab.bounding_box(css(".format label", text: "Color"))
  expect 0.0 <= label.x and label.x + label.width <= 390.0
}

// A bar that scrolls by itself hides its controls, though the page as a whole fits.
test "no bar of controls has to be scrolled, in a window of any width" {
  set_time_limit(120s)
  tab = open_tab("/")
  for width in [360, 390, 430, 520, 521, 700, 860, 861, 1280] {
    set_width(tab, width)
    for bar in ["html", ".top-bar", ".toolbar", ".format", ".pickers", ".file-bar"] {
      expect (width, bar, tab.overflows_horizontally(css(bar))) == (width, bar, false)
    }
  }
}

test "random use doesn't break the page" {
  set_time_limit(120s)
  open_tab("/").run_random_steps(80)
}

test "a line is in the block that it lines up with in the editor" {
  tab = open_with("T: 8\nwhen T = 1\n    repeat G * 2\n        A: 8\n  \tB: 8\n    C: 4")
  left_of = ["B", "C"].map(name => tab.bounding_box(css(".code-field span", text: name)).x)
  expect (left_of[0] - left_of[1]).abs() < 1.0
  expect labels(tab) == ["T = 1", "A[0]", "A[1]", "B", "C"]
}

test "a pin is undone in a narrow window, and redone in a wide one" {
  tab = open_with("ID: 8\nCRC: 16")
  set_width(tab, 1400)
  tab.click(box("CRC"))
  tab.click("Pin at 8")

  set_width(tab, 700)
  tab.press_in(description, "ctrl+z")
  expect tab.value(description) == "ID: 8\nCRC: 16"
  expect tab.texts(css(".problems")) == ["No problems."]

  set_width(tab, 1400)
  tab.press_in(description, "ctrl+shift+z")
  expect tab.value(description) == "ID: 8\nCRC: 16 @ 8"
  expect tab.texts(css(".problems")) == ["Every pin holds."]
}

// Each key goes wherever the focus and the caret are, so those have to last too.
test "editing goes on as if the window had never been resized" {
  set_time_limit(120s)
  widths = each([1400, 390], [390, 1400], [861, 860], [860, 861], [700, 390], [900, 1400])
  tab = open_with("ID: 8\nCRC: 16")
  set_width(tab, widths[0])
  tab.click(box("ID"))
  tab.click("Pin at 0")
  for i, (key, line) in [
    ("8", "ID: 8 @ 08"), ("left", "ID: 8 @ 08"), ("backspace", "ID: 8 @ 8"),
    ("ctrl+z", "ID: 8 @ 08"), ("ctrl+shift+z", "ID: 8 @ 8"), ("ctrl+z", "ID: 8 @ 08"),
    ("ctrl+z", "ID: 8 @ 0"), ("ctrl+shift+z", "ID: 8 @ 08"),
  ] {
    set_width(tab, widths[(i + 1) % 2])
    tab.press(key)
    expect (key, tab.value(description)) == (key, "{line}\nCRC: 16")
  }
}
