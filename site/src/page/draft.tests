import test_tabs { open_blank_tab, open_tab }
import ./steps { description, labels, margin, open_with, start_new }

with test_tabs

test "the text and the format are kept, and a second tab follows them" {
  tab = open_with("Cell: 16")
  tab.type("Bits in a row", "8 bits")
  tab.reload()
  expect tab.value(description) == "Cell: 16" and margin(tab) == ["0", "8"]

  other = open_tab("/")
  other.type(description, "Beam: 8")
  expect tab.value(description) == "Beam: 8" and labels(tab) == ["Beam"]
}

test "the page goes on working when nothing can be saved" {
  tab = open_tab("/")
  tab.set_storage_full(true)
  tab.type(description, "Cell: 16")
  tab.type("Bits in a row", "8 bits")
  expect tab.value(description) == "Cell: 16" and margin(tab) == ["0", "8"]
  expect tab.is_visible("Your changes couldn't be saved on this device.")
}

test "Octets is kept after a reload, and when an example is opened" {
  tab = open_with("")
  tab.type("Margin", "Octets")
  tab.reload()
  expect tab.value("Margin") == "octets"
  start_new(tab, "NR MAC subPDU")
  expect margin(tab) == ["Octet", "1", "2", "3"]
}

test "a draft from before there was a Margin opens as it was, with Bits" {
  tab = open_blank_tab()
  tab.store(
    :local,
    "draft",
    `{"text":"Cell: 32","format":{"row_bits":16,"numbering":"lsb_first","has_color":false}}`,
  )
  tab.visit("/")
  expect [description, "Bits in a row", "Bit numbering", "Margin"].map(name => tab.value(name))
    == ["Cell: 32", "16", "lsb_first", "bits"]
  expect not tab.is_checked("Color") and margin(tab) == ["0", "16"]
}
