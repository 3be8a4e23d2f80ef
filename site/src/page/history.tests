import random
import test_tabs { BrowserTab, becomes_true, css, open_tab }
import ../examples
import ./steps { box, description, open_file, open_with, set_width, start_new }

with test_tabs

const release = "title Release\nCause: 8\nTimer: 8\n"

fn after(tab: BrowserTab, key: Str) -> Text {
  tab.press_in(description, key)
  tab.value(description)
}

type Replacement = open | new | other_tab

fn replace(tab: BrowserTab, how: Replacement) -> Text {
  text: Text = if how is :new { examples.all[3].text } else { release }
  match how {
    :open => open_file(tab, "release.txt", text)
    :new => start_new(tab, "TCP header")
    :other_tab => {
      other = open_tab("/")
      other.type(description, text)
      other.close()
    }
  }

  if becomes_true(200ms, () => tab.is_visible("Replace")) { tab.click("Replace") }
  expect becomes_true(2s, () => tab.value(description) == text)
  text
}

test "Undo and Redo change nothing once another message has taken this one's place" {
  tab = open_with("Type: 8\nCRC: 16")
  tab.click(box("CRC"))
  tab.click("Pin at 8")
  text = replace(tab, each(Replacement.open, Replacement.new, Replacement.other_tab))
  expect after(tab, "ctrl+z") == text
  expect after(tab, "ctrl+shift+z") == text
  tab.reload()
  expect tab.value(description) == text
}

// Types a last line, and then a line break that it takes away again.
fn open_without_last_break(text: Str) -> BrowserTab {
  tab = open_with(text)
  tab.press("enter")
  tab.press("backspace")
  expect tab.value(description) == text
  tab
}

test "Redo brings back what a pin button wrote on the last line" {
  (text, button, edited) = each(
    ("Type: 8\nCRC: 16", "Pin at 8", "Type: 8\nCRC: 16 @ 8"),
    ("Type: 8\nCRC: 16 @ 8", "Unpin from 8", "Type: 8\nCRC: 16"),
    ("Type: 4\nCRC: 16 @ 8", "Move the pin to 4", "Type: 4\nCRC: 16 @ 4"),
    ("Type: 4\nCRC: 16 @ 8", "Pad to 8", "Type: 4\npad to 8\nCRC: 16 @ 8"),
  )
  tab = open_without_last_break(text)
  tab.click(box("CRC"))
  tab.click(button)
  expect after(tab, "ctrl+z") == text
  expect after(tab, "ctrl+shift+z") == edited
}

type Step = letter | enter | backspace | indent | retype | paste | pin | replace | undo | redo

const steps_to_draw: List<Step> = Step.all[..] + [Step.pin, Step.undo, Step.undo, Step.redo]

fn take_step(tab: BrowserTab, step: Step, edit dice: random.Rng) {
  match step {
    :letter => tab.press_in(description, "8")
    :enter => tab.press_in(description, "enter")
    :backspace => tab.press_in(description, "backspace")
    :indent => tab.press_in(description, "tab")
    :paste => tab.paste(description, "\nID: 4\n")
    :retype => {
      for key in ["ctrl+end", "shift+home", "4"] { tab.press_in(description, key) }
    }
    :pin => {
      for key in ["ctrl+end", ["home", "up"][dice.below(2)]] { tab.press_in(description, key) }
      if tab.count(css(".readout button")) == 1 { tab.click(css(".readout button")) }
    }
    :replace => _ = replace(tab, Replacement.all[dice.below(3)])
    :undo | :redo => {}
  }
}

// The edits are at the end of the text, where a browser's own history goes wrong.
test "Undo only gives an earlier text of this message, and Redo just what Undo took away" {
  set_time_limit(120s)
  var dice = random.new(each(1, 2, 3, 4))
  tab = open_tab("/")
  var text = replace(tab, :open)
  var texts: List<Text> = [text], undone = List<Text>(), taken = List<Step>()
  for _ in 0..60 {
    step = steps_to_draw[dice.below(steps_to_draw.size)]
    taken.push(step)
    match step {
      :undo => {
        earlier = after(tab, "ctrl+z")
        expect (taken, texts.has(earlier)) == (taken, true)
        expect earlier != text or text == texts[0]
        if earlier != text { undone.push(text) }
      }
      :redo => expect (taken, after(tab, "ctrl+shift+z")) == (taken, undone.pop() else text)
      else => {
        take_step(tab, step, edit dice)
        if step is :replace { texts.clear() }
        if step is :replace or tab.value(description) != text { undone.clear() }
        texts.push(tab.value(description))
      }
    }

    text = tab.value(description)
  }

  tab.reload()
  expect tab.value(description) == text
}

test "a run of typing is one step, which a move of the caret ends, and the caret follows Undo" {
  tab = open_tab("/")
  _ = replace(tab, :open)
  for key in ["ctrl+end", "up", "end", "0", "0", "up", "end", "1", "6", "backspace", "backspace"] {
    tab.press_in(description, key)
  }

  expect after(tab, "ctrl+z") == "title Release\nCause: 816\nTimer: 800\n"
  expect after(tab, "ctrl+z") == "title Release\nCause: 8\nTimer: 800\n"
  expect after(tab, "ctrl+z") == release
  expect after(tab, "ctrl+y") == "title Release\nCause: 8\nTimer: 800\n"
  expect after(tab, "4") == "title Release\nCause: 8\nTimer: 8004\n"
}

test "Undo works from outside the editor, and after another tab has changed only the format" {
  tab = open_with("Type: 8\nCRC: 16")
  tab.click(box("CRC"))
  tab.click("Pin at 8")
  open_tab("/").type("Bits in a row", "8 bits")
  tab.click("Fields")
  tab.press("ctrl+z")
  expect tab.value(description) == "Type: 8\nCRC: 16" and tab.is_focused(description)
}

test "Undo and Redo still work after New has been canceled" {
  tab = open_with("Type: 8\nCRC: 16")
  tab.click(box("CRC"))
  tab.click("Pin at 8")
  start_new(tab, "TCP header")
  tab.click("Cancel")
  expect after(tab, "ctrl+z") == "Type: 8\nCRC: 16"
  expect after(tab, "ctrl+y") == "Type: 8\nCRC: 16 @ 8"
}

test "a pin is undone in a narrow window, and redone in a wide one" {
  tab = open_with("ID: 8\nCRC: 16")
  set_width(tab, 1400)
  tab.click(box("CRC"))
  tab.click("Pin at 8")

  set_width(tab, 700)
  tab.press_in(description, "ctrl+z")
  expect tab.value(description) == "ID: 8\nCRC: 16"
  expect tab.texts(css(".problems")) == ["No problems."]

  set_width(tab, 1400)
  tab.press_in(description, "ctrl+shift+z")
  expect tab.value(description) == "ID: 8\nCRC: 16 @ 8"
  expect tab.texts(css(".problems")) == ["Every pin holds."]
}

// Each key goes wherever the focus and the caret are, so those have to last too.
test "editing goes on as if the window had never been resized" {
  set_time_limit(120s)
  widths = each([1400, 390], [390, 1400], [861, 860], [860, 861], [700, 390], [900, 1400])
  tab = open_with("ID: 8\nCRC: 16")
  set_width(tab, widths[0])
  tab.click(box("ID"))
  tab.click("Pin at 0")
  for i, (key, line) in [
    ("8", "ID: 8 @ 08"), ("left", "ID: 8 @ 08"), ("backspace", "ID: 8 @ 8"),
    ("ctrl+z", "ID: 8 @ 08"), ("ctrl+shift+z", "ID: 8 @ 8"), ("ctrl+z", "ID: 8 @ 08"),
    ("ctrl+z", "ID: 8 @ 0"), ("ctrl+shift+z", "ID: 8 @ 08"),
  ] {
    set_width(tab, widths[(i + 1) % 2])
    tab.press(key)
    expect (key, tab.value(description)) == (key, "{line}\nCRC: 16")
  }
}
