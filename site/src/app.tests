import test_tabs { css, open_tab }
import ./page/steps { copied_text, labels, margin, open_with, problems, set_width }

with test_tabs

test "the page opens on an example" {
  tab = open_tab("/")
  expect tab.texts(css(".font-title")) == ["Cell Control Message"]
  expect margin(tab) == ["0", "32", "64", "96", "128", ":", "A", "B"]
}

test "the drawing follows the text, and a label that doesn't fit goes into the key" {
  tab = open_with("Version: 4\nUrgent: 1\nalign 8\nCell: 36")
  expect labels(tab) == ["Version", "a", "pad", "Cell"]
  expect tab.texts(css(".font-key")) == ["Urgent: 1 bit at 4"]
  expect tab.texts(css(".font-subtitle")) == ["44 bits, not a whole number of bytes"]
}

test "the page fits a phone, with the figure above the text" {
  tab = open_tab("/")
  set_width(tab, 390)
  expect not tab.overflows_horizontally(css("html"))
  expect tab.bounding_box(css(".readout")).y < tab.bounding_box(css(".editor")).y
}

// A bar that scrolls by itself hides its controls, though the page as a whole fits.
test "no bar of controls has to be scrolled, in a window of any width" {
  set_time_limit(120s)
  tab = open_tab("/")
  for width in [360, 390, 430, 520, 521, 700, 860, 861, 1280] {
    set_width(tab, width)
    for bar in ["html", ".top-bar", ".toolbar", ".format", ".pickers", ".file-bar"] {
      expect (width, bar, tab.overflows_horizontally(css(bar))) == (width, bar, false)
    }
  }
}

test "random use doesn't break the page" {
  set_time_limit(120s)
  open_tab("/").run_random_steps(80)
}

const readme: Str = embed "../../README.md"

test "README.md's first description is copied as the figure that it shows" {
  blocks = readme.split_text("```\n").list()
  tab = open_with(blocks[1])
  tab.click(css(".picker button", text: "1 Setup"))
  expect copied_text(tab) == blocks[3] and problems(tab) == []
}
