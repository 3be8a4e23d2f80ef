import test_tabs { BrowserTab, becomes_true, css, open_tab }
import ../examples
import ./steps { box, description, open_with }

with test_tabs

const release = "title Release\nCause: 8\nTimer: 8\n"

fn after(tab: BrowserTab, key: Str) -> Text {
  tab.press_in(description, key)
  tab.value(description)
}

type Replacement = open | new | other_tab

fn replace(tab: BrowserTab, how: Replacement) -> Text {
  text: Text = if how is :new { examples.all[3].text } else { release }
  match how {
    :open => {
      tab.add_file("release.txt", "text/plain", text)
      tab.type(css("input[type=file]"), "release.txt")
    }
    :new => {
      tab.click("New")
      tab.click("TCP header")
    }
    :other_tab => {
      other = open_tab("/")
      other.type(description, text)
      other.close()
    }
  }

  if becomes_true(200ms, () => tab.is_visible("Replace")) { tab.click("Replace") }
  expect becomes_true(2s, () => tab.value(description) == text)
  text
}

test "Undo and Redo change nothing once another message has taken this one's place" {
  tab = open_with("Type: 8\nCRC: 16")
  tab.click(box("CRC"))
  tab.click("Pin at 8")
  text = replace(tab, each(Replacement.open, Replacement.new, Replacement.other_tab))
  expect after(tab, "ctrl+z") == text
  expect after(tab, "ctrl+shift+z") == text
  tab.reload()
  expect tab.value(description) == text
}

// Types a last line, and then a line break that it takes away again.
fn open_without_last_break(text: Str) -> BrowserTab {
  tab = open_with(text)
  tab.press("enter")
  tab.press("backspace")
  expect tab.value(description) == text
  tab
}

test "Redo brings back what a pin button wrote on the last line" {
  (text, button, edited) = each(
    ("Type: 8\nCRC: 16", "Pin at 8", "Type: 8\nCRC: 16 @ 8"),
    ("Type: 8\nCRC: 16 @ 8", "Unpin from 8", "Type: 8\nCRC: 16"),
    ("Type: 4\nCRC: 16 @ 8", "Move the pin to 4", "Type: 4\nCRC: 16 @ 4"),
    ("Type: 4\nCRC: 16 @ 8", "Pad to 8", "Type: 4\npad to 8\nCRC: 16 @ 8"),
  )
  tab = open_without_last_break(text)
  tab.click(box("CRC"))
  tab.click(button)
  expect after(tab, "ctrl+z") == text
  expect after(tab, "ctrl+shift+z") == edited
}
