// Ties the text field's caret to the selection, in both directions.
import browser
import ./selection

fn field() -> HTMLTextAreaElement? {
  document.get_element_by_id("description")?.as<HTMLTextAreaElement>()
}

// Chooses the line that the caret is on.
pub fn follow() {
  area = field() else return
  if document.active_element?.id != area.id { return }
  before = String.slice(area.value, 0, area.selection_start)
  selection.choose_line(before.bytes.count(byte => byte == '\n') + 1)
}

// Selects what's on a line, ready to be typed over.
pub fn select_line(number: Int) {
  area = field() else return
  lines = area.value.lines()
  line = lines.get(number - 1) else return
  start = lines[..number - 1].sum(earlier => earlier.utf16_size() + 1)
  indent = line.size - line.trim_start().size
  area.set_selection_range(start + indent, start + line.utf16_size(), direction: :backward)
  area.focus(prevent_scroll: true)
  selection.choose_line(number)
  show_line()
}

pub fn show_line() { Window.scroll_into_view("current-line") }
