// Ties the text field's caret to the selection, in both directions.
import browser
import ../language/lines { indentation_of }
import ./selection

fn field() -> HTMLTextAreaElement? {
  document.get_element_by_id("description")?.as<HTMLTextAreaElement>()
}

// Chooses the line that the caret is on.
pub fn follow() {
  area = field() else return
  if document.active_element?.id != area.id { return }
  before = String.slice(area.value, 0, area.selection_start)
  selection.choose_line(before.bytes.count(byte => byte == '\n') + 1)
}

// Selects what's on a line, ready to be typed over.
pub fn select_line(number: Int) {
  select(number, with_indent: false)
  selection.choose_line(number)
  show_line()
}

// This types the new line into the field, so that it's an edit like any other.
pub fn replace_line(number: Int, text: Str) {
  select(number, with_indent: true)
  _ = document.exec_command(:insert_text, text)
  show_line()
}

pub fn range() -> (Int, Int) {
  area = field() else panic("the editor is always on the page")
  (area.selection_start, area.selection_end)
}

// Puts a text in the field, with the caret just after where it differs from the one before.
pub fn go_to_change(before: Str, text: Str) {
  area = field() else panic("the editor is always on the page")
  shorter = min(before.size, text.size)
  var head = 0, tail = 0
  while head < shorter and before[head] == text[head] { head += 1 }
  while head + tail < shorter and before[before.size - 1 - tail] == text[text.size - 1 - tail] {
    tail += 1
  }

  end = text.first_bytes(text.size - tail).utf16_size()
  area.value = text
  area.set_selection_range(end, end)
  area.focus(prevent_scroll: true)
  show_edit()
}

// An edit can push its box out of sight, and the list of problems can grow over its line.
pub fn show_edit() {
  follow()
  show_line()
  selection.show_box()
}

// The browser counts positions in UTF-16 units. A byte order mark is one of them, and `lines` would
// drop it.
fn select(number: Int, with_indent: Bool = false) {
  area = field() else panic("the editor is always on the page")
  lines = area.value.split('\n').list()
  line = lines[number - 1]
  start = lines[..number - 1].sum(earlier => earlier.utf16_size() + 1)
  indent = if with_indent { 0 } else { indentation_of(line).utf16_size() }
  area.set_selection_range(start + indent, start + line.utf16_size(), direction: :backward)
  area.focus(prevent_scroll: true)
}

pub fn show_line() { Window.scroll_into_view("current-line") }
