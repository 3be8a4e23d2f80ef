import random
import test_tabs { becomes_true, css, open_tab }
import ../examples
import ./steps { control_text, description, labels, open_file, open_with, start_new }

with test_tabs

const question = "Replace this message?"

test "one example replaces another without a question, and brings its format" {
  tab = open_tab("/")
  start_new(tab, "NR MAC subPDU")
  expect labels(tab) == ["R", "F = 0", "LCID", "L", "MAC SDU (L bytes)"]
  expect tab.value("Bits in a row") == "8"
  start_new(tab, "Blank message")
  expect tab.value(description) == ""
}

test "work isn't replaced without asking, even if it has been saved" {
  tab = open_with("title Cell Setup\nID: 8")
  start_new(tab, "TCP header")
  tab.click("Cancel")
  expect tab.value(description) == "title Cell Setup\nID: 8"

  tab.click("Save")
  expect tab.downloads().map(file => (file.name, file.text()))
    == [("cell-setup.txt", "title Cell Setup\nID: 8")]
  start_new(tab, "Blank message")
  tab.click("Replace")
  expect tab.value(description) == ""

  tab.type(description, "ID: 9")
  start_new(tab, "TCP header")
  tab.click("Replace")
  expect tab.texts(css(".font-title")) == ["TCP Header"]
}

test "New and Open ask after a Save, which may have been cancelled" {
  tab = open_with(control_text)
  tab.click("Save")
  start_new(tab, "Blank message")
  expect tab.has_text(css("dialog"), "can't tell whether a Save went through")
  tab.click("Cancel")
  expect tab.value(description) == control_text

  open_file(tab, "other.txt", "ID: 8")
  expect becomes_true(2s, () => tab.is_visible(question))
  tab.click("Cancel")
  expect tab.value(description) == control_text
}

test "neither asks about a text that's just as it was opened" {
  tab = open_tab("/")
  for text in [control_text, "ID: 8", control_text] {
    open_file(tab, "message.txt", text)
    expect becomes_true(2s, () => tab.value(description) == text)
  }

  start_new(tab, "Blank message")
  expect tab.value(description) == ""
}

type Step = write | erase | save | new_blank | new_example | open

// There are only two texts, so that what's typed is often what an earlier file had.
test "whatever came before, New and Open ask just if the text was typed" {
  set_time_limit(120s)
  tab = open_with("")
  var dice = random.new(each(1, 2, 3))
  var text = "", as_it_began = "", taken = List<Step>()
  for _ in 0..50 {
    step = Step.all[dice.below(Step.all.size)]
    taken.push(step)
    next: Text = match step {
      :write | :open => "ID: {1 + dice.below(2)}"
      :erase | :new_blank => ""
      :save => text
      :new_example => examples.all[0].text
    }

    match step {
      :write | :erase => tab.type(description, next)
      :save => tab.click("Save")
      :new_blank => start_new(tab, "Blank message")
      :new_example => start_new(tab, examples.all[0].name)
      :open => open_file(tab, "message.txt", next)
    }

    if step is :write | :erase | :save {
      text = next
      continue
    }

    asks = becomes_true(200ms, () => tab.is_visible(question))
    expect (taken, asks) == (taken, text != "" and text != as_it_began)
    goes_ahead = not asks or dice.below(3) > 0
    if asks {
      tab.click(if goes_ahead { "Replace" } else { "Cancel" })
    }

    if goes_ahead { (text, as_it_began) = (next, next) }
    expect tab.value(description) == text
  }
}

test "another message is shown from its first line" {
  tab = open_with("\n".repeat(80))
  start_new(tab, "Cell control message")
  expect tab.bounding_box(css("textarea")).y == tab.bounding_box(css("#lines")).y
}

test "a file is opened, whatever its line breaks" {
  tab = open_tab("/")
  open_file(tab, "setup.txt", "Cell: 8\r\nBeam: 8\rCRC: 8")
  expect becomes_true(2s, () => labels(tab) == ["Cell", "Beam", "CRC"])
}

test "a file that isn't a description leaves the text alone" {
  tab = open_with("ID: 8")
  open_file(tab, "dump.bin", [0xFF, 0xFE])
  expect becomes_true(2s, () => tab.is_visible("dump.bin isn't UTF-8 text."))
  open_file(tab, "log.txt", "x".repeat(500_001))
  expect becomes_true(
    2s,
    () => tab.is_visible("log.txt is too large to be a message's description."),
  )
  expect tab.value(description) == "ID: 8"
}

test "a saved file has a name, even if the title has no words" {
  tab = open_with("title ???\nID: 8")
  tab.click("Save")
  expect tab.downloads().map(file => file.name) == ["message.txt"]
}

const too_large_to_open =
  "message.txt has the whole text, but Open won't take it, since it's over 500,000 bytes."

// One field, and then notes that bring the text to this many bytes.
fn text_of_size(bytes: Size, letter: Str) -> Text {
  note = "# {letter.repeat(200)}\n"
  text = "ID: 8\n{note.repeat(bytes / note.size - 1)}# "
  text + "x".repeat(bytes - text.size)
}

test "Save writes a text that's too large for Open, and warns of that" {
  set_time_limit(120s)
  text = text_of_size(500_000, "x")
  tab = open_tab("/")
  open_file(tab, "large.txt", text)
  expect becomes_true(10s, () => labels(tab) == ["ID"])
  tab.click("Save")
  expect not tab.is_visible(too_large_to_open)

  tab.press_in(description, "ctrl+end")
  tab.press("y")
  tab.click("Save")
  expect tab.is_visible(too_large_to_open)
  expect tab.downloads().map(file => file.text()) == [text, "{text}y"]
}

test "what Save writes can be opened again, unless it warned" {
  set_time_limit(120s)
  text = text_of_size(each(500_000, 500_001), each("x", "é", "€"))
  tab = open_with("")
  tab.paste(description, text)
  tab.click("Save")
  has_warned = tab.is_visible(too_large_to_open)

  other = open_tab("/", browser: "other")
  open_file(other, "message.txt", tab.downloads()[0].body)
  if has_warned {
    refusal = "message.txt is too large to be a message's description."
    expect becomes_true(10s, () => other.is_visible(refusal))
  } else {
    expect becomes_true(10s, () => other.value(description) == text)
  }
}
