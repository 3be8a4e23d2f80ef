import test_tabs { becomes_true, css }
import ./steps { copied, copied_text, description, export, open_with }

with test_tabs

const two_variants =
  "title Cell Control\nT: 8\nwhen T = 1: Setup\n  ID: 8\nwhen T = 2: Release\n  Cause: 4"

const release_text = """
  Cell Control
  Release (T = 2): 12 bits, not a whole number of bytes

     0                   1                   2                   3
     0 1 2 3 4 5 6 7 8 9 0 1 2 3 4 5 6 7 8 9 0 1 2 3 4 5 6 7 8 9 0 1
    +-+-+-+-+-+-+-+-+-+-+-+-+
  0 |     T = 2     | Cause |
    +-+-+-+-+-+-+-+-+-+-+-+-+

  """

test "the text that's copied is of the variant that's shown" {
  tab = open_with(two_variants)
  expect copied_text(tab) == release_text and tab.is_visible("Copied the figure as text.")

  tab.click("Setup (T = 1)")
  tab.click("Text")
  expect tab.has_text(css(".typed"), "0 |     T = 1     |      ID       |")

  export(tab, "Copy every variant as text")
  all = copied(tab)
  expect all.starts_with("Cell Control\nSetup (T = 1)") and all.ends_with(release_text)
}

test "the SVG that's downloaded or copied has the drawing" {
  tab = open_with(two_variants)
  export(tab, "Download SVG")
  file = tab.downloads()[0]
  expect file.name == "cell-control-release.svg" and file.text().contains(">Cause</text>")
  export(tab, "Copy SVG markup")
  expect tab.copied() == file.text()
}

test "the PNG is twice the drawing's size" {
  tab = open_with(two_variants)
  export(tab, "Download PNG")
  expect becomes_true(5s, () => tab.downloads().size == 1)
  file = tab.downloads()[0]
  expect file.name == "cell-control-release.png" and file.body[1..].starts_with("PNG")

  (width, height) = (file.body.be32(16) else 0, file.body.be32(20) else 0)
  expect tab.attribute(css(".diagram"), "viewBox") == "0 0 {width / 2} {height / 2}"
}

test "the drawing is copied as a picture, unless it's too large for one" {
  tab = open_with("Cell: 32")
  tab.click("Copy drawing")
  expect becomes_true(5s, () => tab.is_visible("Copied the drawing."))

  tab.type(description, "repeat Word * 900\n  Sample: 32")
  tab.click("Copy drawing")
  expect becomes_true(5s, () => tab.has_text(css(".toasts"), "too large for a PNG"))
}

test "a moved pin goes along with the figure, and the page says so" {
  tab = open_with("ID: 4\nCRC: 8 @ 8")
  expect copied_text(tab).ends_with("! CRC is pinned at 8, but starts at 4\n")
  expect tab.is_visible("Copied the figure as text, but the message has 1 problem.")
}

test "with no figure there's nothing to copy" {
  tab = open_with(each("", "repeat Sample * 5000\n  I: 9"))
  expect ["Copy text", "Copy drawing", "More ways to export"].all(name => tab.is_disabled(name))
}

test "a file is named for each of its variant's values, by the name that it has if any" {
  tab = open_with("""
    title Cell Control
    T: 8
    F: 8
    when T = 1: Setup
      when F = 1
        A: 8
    when T = 2
      B: 8
    """)
  for buttons in [["T = 2"][..], ["Setup (T = 1)", "F = other"]] {
    for button in buttons { tab.click(button) }
    export(tab, "Download SVG")
  }

  expect tab.downloads().map(file => file.name)
    == ["cell-control-t-2.svg", "cell-control-setup-f-other.svg"]
}
