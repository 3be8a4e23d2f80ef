import test_tabs { css, open_tab }
import ./steps { description, labels, margin, open_with, set_width }

with test_tabs

test "the rows and the ruler can be changed" {
  tab = open_with("Urgent: 1\nCell: 23")
  tab.type("Bits in a row", "8 bits")
  tab.type("Bit numbering", "LSB 0")
  expect labels(tab) == ["Urgent", "Cell"] and margin(tab) == ["0", "8", "16"]
  expect tab.texts(css(".font-ruler")).join("") == "76543210"
}

test "color can be turned off" {
  tab = open_with("Cell: 8")
  expect tab.attribute(css(".box path"), "fill") == "#eef2f7"
  tab.click("Color")
  expect tab.attribute(css(".box path"), "fill") == "#ffffff"
}

test "with nothing to draw, the page says why" {
  tab = open_with("# To do")
  expect tab.is_visible("No fields yet")
  tab.type(description, "repeat Sample * 5000\n  I: 9")
  expect tab.is_visible("This message is too large to draw")
}

test "the Color switch and its label show on a phone" {
  tab = open_tab("/")
  set_width(tab, 390)
  label = tab.bounding_box(css(".format label", text: "Color"))
  expect 0.0 <= label.x and label.x + label.width <= 390.0
}

test "Row, Ruler, Margin and Color can all be seen and used on a phone" {
  tab = open_with("Cell: 16")
  set_width(tab, 390)
  bar = tab.bounding_box(css(".toolbar"))
  controls = tab.bounding_boxes(css(".format label"))
  expect controls.size == 4
  for control in controls {
    expect 0.0 <= control.x and control.x + control.width <= 390.0
    expect bar.y <= control.y and control.y + control.height <= bar.y + bar.height
  }

  tab.type("Bits in a row", "8 bits")
  tab.type("Bit numbering", "LSB 0")
  tab.type("Margin", "Octets")
  tab.click("Color")
  expect margin(tab) == ["Octet", "1", "2"] and tab.texts(css(".font-ruler"))[0] == "7"
  expect tab.attribute(css(".box path"), "fill") == "#ffffff"
}
